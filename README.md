# Common Pages

A page planner for a newspaper that prints five town editions. Every page that differs between towns
needs its own plates, so it shows which pages can still be printed in common, and how to have more
of them. It runs in the browser with no server, and opens on a sample issue with three mistakes to
mend and 17 plates to save.

It's written in Stet, whose pages are experimental. It has only been tried in Chromium.

    stet run --watch    # serves it at http://127.0.0.1:8080
    sh .ci/run          # proves the claims and runs the tests
    stet release        # writes the site to site/dist

## Using it

- **Add** stories and ads with New, and say which towns each is for. They wait under To place.
- **Place** one by dragging it to a slot, or by clicking it and then the slot. Or click any slot to
  choose its contents town by town. You see the plates and any new flags before you commit.
- **Swap** two slots by dragging one onto the other. While a single edition is shown, placing and
  swapping change that edition alone.
- **Compare** a page's versions with the button above it, which also sets its layout and color.
- **Gather** local items by applying a suggestion. Pin the slots that mustn't move.
- **Check** where everything runs under Checklist, and download the order under Plates.

The plan is kept in the browser. The Issue menu saves a copy, renames the towns and starts a new
issue. Press ? for the keys.

## Open questions

The brief doesn't settle these, so they were decided here.

- **Is "Turn to page 6" part of a slot?** Yes, since it's on the plate. Two towns that start a story
  in the same slot, and end it on different pages, don't share the page that it starts on.
- **Does a town's name on the masthead make a page local?** No. Only slots count. To have it count,
  give each town an item of its own on that page.
- **What's a plate?** One ink for one version of one page: four in color, and one in black. Presses
  that put two or four pages on a plate aren't modeled.
- **May a suggestion take an ad out of color?** Yes, and it says so, though Gather all only tells
  you afterward. Pin an ad that was sold in color.

## The rules that it keeps

Mistakes are flagged and not refused, since a plan is unfinished for most of its life.

**Proved, for every plan:**

- Two editions share a page when every slot on it matches, and only then. No town is given a version
  that has another's story or ad.
- An ad is flagged in an edition unless it's there exactly once and was sold for it, or is absent
  and wasn't. An ad that's right is never flagged.
- Unless a story is flagged in an edition, each part of it runs there once if it's meant to, and not
  at all if it isn't, and a continued part has its next part on a later page of that edition.
- The plate list has exactly one set for each page of each edition, and adds up to the plan's total.
- A suggestion changes only where things run, and not what any edition prints. It leaves pinned
  slots alone, and so does Gather all.
- A suggestion raises no new flag, costs what it says, and takes fewer plates or fewer local pages
  with no more of the other. This is checked on every suggestion before it's offered, and what's
  proved is that none gets past the check.
- Assigning a slot changes that slot for the chosen towns, and no other slot. No slot ever holds a
  deleted item, and a file in which one does is refused.

**Only tested:**

- Finding the page numbers in "Turn to" and "From" lines, which the matching of slots then uses.
- Which fault a flag names, its wording, and the notes on empty slots.
- That a version takes four plates or one, and the CSV.
- Finding suggestions, and keeping them to slots of one size. The search is greedy, so it may miss
  the cheapest plan.
- All that's drawn, and the dialogs, dragging by mouse, keys, Undo, saving and a second tab. The
  tests go up to 48 pages, where Gather all took about 0.6 seconds.

Printing, dragging by touch and screen readers haven't been tried.

**Other things that you'd notice:**

- There are always five towns. No two towns, and no two items, can be given the same name.
- A story has up to three parts. Making it shorter takes its last part off the pages.
- A filler may run in any edition or none, and is only flagged if it's repeated.
- Items have no size, so anything can be put in any slot by hand.
- A new layout keeps a page's slots in order, and drops those that it has no room for.
- Up to five suggestions show at once. They're alternatives, worked out again after each change.
- Undo goes back 200 steps. It's cleared by a reload or by a change in another tab, which also
  closes any dialog that's editing the plan.

## The code

It's all in site/src. The rules have no vars or views: plan.stet has the plan and its changes,
versions.stet the sharing, flags.stet the flags, and plates.stet the plates. search.stet proposes
swaps, swaps.stet checks them, and gathering.stet joins the two. desk.stet keeps the plan and its
history, and session.stet what's being looked at.

It uses Stet's look, icons, dialogs, toasts, tabs, menus, tooltips, shortcuts, combobox, file button,
data table, sortable list, dragging and undo. These parts were left:

- **MultiSelect,** since five checkboxes show all the towns at once, and take one click each.
- **Sortable's board** for slots, since a drop there swaps or replaces, and doesn't insert.
- **Panes,** since the three columns have to restack on a tablet and a phone.
- **Zoomable,** since the sharing map is a strip that only needs to scroll sideways.
