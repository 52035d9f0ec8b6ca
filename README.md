# Common Pages

A page planner for a newspaper that prints five town editions. Every page that differs between towns
needs its own plates, so it shows which pages can still be printed in common, and how to have more
of them. It runs in the browser with no server, and opens on a sample issue with three mistakes to
mend and 17 plates to save.

It's written in Stet, whose pages are experimental. It has only been tried in Chromium.

    stet run --watch    # serves it at http://127.0.0.1:8080
    sh .ci/run          # proves the claims and runs the tests
    stet release        # writes the site to site/dist

## Using it

- **Add** stories and ads with New. Say which towns each is for, any section that it must run in,
  and an ad's size and whether it was sold in color. They wait under To place.
- **Import bookings** from the sales sheet, as a CSV file with the columns Advertiser and Towns, and
  any of Size, Section and Color. An advertiser may have several rows. You see what would change
  before you agree.
- **Place all ads** finds each waiting ad a slot as it was sold, and shows you where first.
- **Place** an item by dragging it to a slot, or by clicking it and then the slot. Or click any slot
  to choose its contents town by town. You see the plates and any new flags before you commit,
  unless you tap the slot with a finger.
- **Swap** two slots by dragging one onto the other. While a single edition is shown, placing,
  swapping and Take off change that edition alone.
- **Compare** a page's versions with the button above it, which also sets its layout and color.
- **Gather** local items by applying a suggestion. Pin the slots that mustn't move.
- **Check** where everything runs under Checklist, and download the order under Plates.

The plan is kept in the browser. The Issue menu saves a copy, renames the towns and starts a new
issue. Press ? for the keys.

## The rules that it keeps

Mistakes are flagged and not refused, since a plan is unfinished for most of its life.

- **Turn lines are part of a slot,** since they're on the plate. Two towns that start a story in the
  same slot, and end it on different pages, don't share the page that it starts on.
- **A masthead makes no page local.** Only slots count. To have it count, give each town an item of
  its own on that page.
- **A plate is one ink of one version of one page:** four in color, and one in black.
- **Names, towns and sections are compared by one rule.** Case and outer spaces don't count, but
  accents do. The quotes ‘ and ’ count as ', and “ and ” as ". U+200B, U+2060, U+FEFF and U+00AD are
  ignored, and then any run of white space is one space, including tabs and no-break spaces. A name
  with nothing else in it is blank. Names keep their spelling.
- **An ad that's sold in color** is flagged in each edition that it was sold for where it runs on a
  black page, even if it's also on a color one. No suggestion, nor Gather all, takes it out of color
  in any edition, even if it's already flagged. Any other ad may be moved to black, with a warning.
  The mark is off for new ads, the sample's, and those in older plans and copies. An ad loses it on
  becoming a story or a filler.
- **An ad may have a size, and an ad or a story a section.** It's flagged in each edition that it's
  for where it runs in a slot of another size, and separately where it runs in another section, even
  if a repeat of it is right. Sections are compared as names are, and a story's binds only its
  start. No suggestion, nor Gather all, takes an item out of its section in any edition, even if
  it's already flagged. One that's outside its section may be moved anywhere. Fillers, the sample,
  and older plans and copies have neither, and an item loses what its new kind can't have.
- **An import takes the whole sheet or none of it,** moves nothing, and deletes only the ads that
  you tick among those that it leaves out. Importing it again changes nothing. An advertiser's
  rows update the ad of that name, which keeps its spelling and its slots, or else add one. A blank
  cell in the first of them means no size, no section or no color, and a missing column leaves that
  detail alone. A section that no page has is accepted, and one that's only spelled differently is
  no change.
- **Rows with the same advertiser make one ad,** wherever they are on the sheet. It's sold for all
  the towns on those rows, in place of any that it had. Its size, section and color are its first
  row's, and later rows may repeat them or leave them blank. A new ad also takes its spelling, and
  its place in the order that ads were added, from its first row.
- **A sheet is UTF-8, with commas between its cells.** Its first row that isn't blank names the
  columns, in any order, and is row 1. Blank rows are skipped, but counted. Other columns are
  ignored, as are cells with no heading, and a short row ends in blank cells. Towns is "All", or
  names between semicolons. Size is large, column, box, strip or full page, and Color is yes or no.
  Cells are compared as names are, and a new name is stored with single spaces.
- **A sheet is refused** if it's unreadable, lacks Advertiser or Towns, has one of its five columns
  twice, or has bad rows, which are listed with every reason. A row is bad if its name is blank or
  is a story's or a filler's, if it has no town, or if a town, size or color is unknown.
- **An advertiser's later row is also bad** if it has a town that an earlier one had, even a bad
  one, since that may be a second ad. "All" counts as all five, and the reason names each town and
  the first row that had it. It's bad too if it fills in a size, section or color that isn't the
  first row's, even where that row's cell is blank. A size or color that's unknown, in either row,
  isn't compared.
- **Place all ads fills only empty, unpinned space, and never raises a flag.** It takes the waiting
  ads one at a time: those with a section first, within each group those sold in color first, and
  otherwise in the order that they were added. Each takes one slot for all the towns that lack it,
  right in size, section and any color sold. It takes the one that leaves the fewest plates, and a
  tie goes to the last page, and then to that page's first such slot. An ad with no size, or no such
  slot, keeps waiting. No ad is moved to make room for a later one.
- **An import, or Place all ads, is one Undo,** and covers all editions whichever is shown.
- **A new layout resizes nothing.** A slot's contents, for all towns, and its pin go to the slot of
  the same name. The others each take the first free slot of their size: pinned ones first, then the
  rest, each in the layout's order. A slot that's unpinned and empty takes no place. Whatever finds
  no slot comes off, and the dialog names it first, even if a repeat of it stays.
- **A tab never replaces another's saved work without asking,** unless the two saves are within a
  few milliseconds. A change is unsaved until it has been worked out and drawn, however long that
  takes, or for as long as the browser has no room for it. If another tab saves meanwhile, this one
  says so, and stores nothing until you keep its plan or take the other's. You can go on working, or
  save a copy, before you choose. Undo doesn't bring back the plan that you drop.
- **Placing or swapping by hand changes only slots that you chose.** While something is held, a bar
  shows the preview, and no click, tap or drop on it changes the plan. It never shrinks, and Cancel
  stays at its foot. It lies over a side column, except on a phone. There a longer preview can make
  it grow over the slot that you're pointing at, which you then scroll clear.
- **A press isn't a drag until it has moved more than 16 pixels,** however long it lasts. Short of
  that, it leaves a waiting item picked up, and swaps no slot.
- **A badly named file is refused** with the reason, even one that was saved here. That's one with a
  blank or repeated name, a blank section, or a story or an ad for no town. If the browser already
  holds such a plan, it's kept, with a warning until it's mended in the dialogs. That includes an
  older plan whose names differ only in their quotes or invisible characters.
- **An unreadable stored plan gets no download.** The sample opens, with a warning. The text stays
  in the browser's storage after the next change.
- **The search may miss a saving.** It's greedy, so it may miss the cheapest plan. Where stories are
  continued it can also miss a single swap that saves plates, most often while they're flagged.

## Its limits

- **Other look-alikes are different names,** such as ʼ or ′ for an apostrophe, a dash for a hyphen,
  or a Cyrillic letter for a Latin one. They make two items, and aren't flagged as a repeat.
  Checklist's search box is the data table's own, and doesn't skip every invisible character.
- **An import ignores some cells with no warning:** those with no heading, or an unknown one such as
  "Colour".
- **A suggestion can use up the only empty slot** that suits a waiting ad or story, with no warning.
- **A preview doesn't show a fault that gets worse,** such as a third run of a repeated story.
- **Older releases lose work with no warning.** One from before ads could be sold in color loses
  those marks if it saves the plan, and one from before sizes and sections loses those. A plan from
  a release that used the browser's ordinary storage still opens. But once this release has saved,
  neither sees the other's changes, so close its tabs, and save a copy before going back to it.
- **An empty issue has no pins,** though it keeps the pages.

## What's proved and what's tested

**Proved, for every plan:**

- **Sharing.** Two editions share a page when every slot on it matches, and only then. "Pages in
  common" counts the pages that all five share.
- **Turn lines.** A "Turn to" or "From" line has the page on which that same edition first prints
  the part, and has none if the edition lacks it. That holds for every town that shares the plate.
- **Ads.** An ad is flagged in an edition unless it's there exactly once and was sold for it, or is
  absent and wasn't. One that's sold in color is on a color page, and no black one, in each edition
  that it was sold for, or is flagged there. An ad that's right is never flagged.
- **Sizes and sections.** In each edition, an ad runs only in the size that it was sold, and an ad
  or a story's start only in the section that it was given, or else it's flagged there.
- **A sheet** is accepted if none of its rows is bad, and is otherwise refused whole. Every bad row
  is listed, and no good one.
- **An advertiser's rows** make one booking, with the first row's size, section and color. If a
  later row fills in any of those three, the booking has that too. After the import, the ad is sold
  for every town on its rows, and for no other.
- **An import** gives each ad on the sheet its booked details. A new ad is spelled as on its first
  row. One that's already in the plan keeps its spelling, and any detail that has no column. Only
  the ticked ads that the sheet leaves out are deleted, no other item changes, and nothing moves.
  Nothing is added that isn't on the sheet, no new ad has another item's name, and importing it
  again changes nothing. Adding new ads in the sheet's order is only tested.
- **Place all ads** fills only the empty, unpinned space that it lists, and raises no flag. Each
  waiting ad gets one slot for just the towns that lack it, unless it has no size, or no right slot
  is free in all of those towns. Which ad goes first, and which right slot it takes, are only
  tested.
- **Stories.** Unless a story is flagged in an edition, each part of it runs there once if it's
  meant to, and not at all if it isn't, and a continued part has its next part on a later page of
  that edition.
- **The list of flags** has each fault of each edition, of the right kind, and none that isn't
  there. A change's preview has just the faults that are new to an edition. The notes on empty space
  have just the towns with an empty slot on that page.
- **Plates.** The plate list has exactly one set for each page of each edition. Each set is for the
  towns of one version, and has four plates in color or one in black. They add up to the plan's
  total.
- **A suggestion** makes the swaps that it lists, and no other change. Each is between two slots of
  one size, and no slot is listed twice.
- **A suggestion and Gather all** change only where things run. Each edition prints what it did, a
  slot's contents stay together in a slot of their size, and pinned slots are left alone. So are the
  items, the names, and each page's place, section, layout and color. The color warning has just the
  ads that would be in fewer color slots in some edition.
- **Assigning or swapping** changes those slots for the chosen towns, and nothing else.
- **Deleting or shortening an item** takes off the parts that it loses, and leaves all else in
  place, even what other towns have in the same slot. No slot ever holds a deleted item, and a file
  in which one does is refused.
- **Adding, moving, setting up or deleting a page** leaves the other pages' contents and order
  alone.
- **A new layout** holds only what has come whole, with its pin, from a slot of the same size. A
  slot whose name and size are in both layouts keeps its contents, and nothing leaves the page while
  a slot of its size is empty and unpinned. The list of what comes off has just the pieces that some
  edition would print fewer times on that page. Keeping the layout moves nothing.
- **To place.** A part of a story, or an ad, is waiting for just the towns that should have it and
  don't. While all editions are shown, it's offered to just those towns, or if there are none, only
  to towns that it's for. That doesn't hold while one edition is shown, when a slot's dialog offers
  that town anything.
- **Names.** A file opens only if no name in it is blank, no two towns or items have the same name,
  and each story and ad has a town. A saved copy that keeps those rules opens as it was saved. The
  checks in the dialogs for items and for towns refuse just what breaks them.

**Checked as it runs:**

- A suggestion raises no new flag, costs what it says, and takes fewer plates or fewer local pages
  with no more of the other. Each is checked before it's offered, and what's proved is that none
  gets past the check. Gather all takes only those, so it raises no flag and costs no more.
- The same check leaves an ad that's sold in color with at least as many color slots as it had, in
  every edition, after a suggestion or Gather all.
- It also leaves an item's start in its section at least as often as it was, in every edition.
- A story that could be finished in order still can after a suggestion or Gather all, since the same
  check leaves pages for its unplaced parts. It counts pages, and not their free slots, and goes by
  a repeated part's first page.
- No two towns have the same badge. If their initials would clash, they all get numbers.
- The open plan's names are checked after every change, and a warning shows while they're wrong.

**Where the proofs stop:**

- They cover what the rules work out, and not what the page draws or stores, or which rule a click
  calls and with which towns.
- Those about sheets and imports start from the cells as they were read. Reading the file, and a
  cell as towns, a size or a color, is only tested.
- Whether two names or sections are the same is only tested, with their quotes and invisible
  characters drawn at random.
- It isn't proved that the search finds any suggestion, or that Gather all finishes.
- A suggestion can move a repeat, or a story that's already out of order, anywhere that raises no
  new flag.

**Only tested:**

- That the page shows what the rules work out. For random plans, the tests compare each edition's
  pages and turn lines, the versions, the figures, the list of flags, the checklist and the CSV with
  a plain model of the brief.
- That Apply takes its own suggestion, and that placing, swapping and Take off go by the edition
  that's shown.
- Reading CSV, the numbers of its rows, and the reasons given for a bad one, with the town and the
  earlier row that they name. That an import leaves the plan's names in order, and what its preview
  shows. Random sheets with several rows for an advertiser are compared with ones merged by hand.
- The order of Place all ads, and that it leaves the fewest plates and breaks ties as it should. For
  random plans, it's compared with a model that tries every slot.
- Which slot has first pick in a new layout, and that none is copied, for every pair of layouts.
- That a tab asks before replacing another's work, with three tabs taking random turns, and in
  test/busy_tab.py with one tab saving while another is busy. It's proved only that nothing is
  stored without a wait for news of other tabs, and not that the wait is long enough. A browser has
  no lock on its storage, so one of two saves within a few milliseconds can still be lost.
- That the dialogs and Open use the checks of names, and that a page's section can't be left blank.
- The wording of flags, warnings and suggestions.
- Finding suggestions.
- That what's picked up is still in the plan, and that the focused slot is in view and is the one
  that's previewed.
- That the bar takes every press and drop on it, keeps Cancel still, and lets each slot be reached.
  That a press which only rests or wobbles places nothing.
- That Checklist cuts off no page number, on a screen or with the styles for print.
- That a change outlasts a killed browser, which test/killed_browser.py tries.
- All else that's drawn, and the dialogs, dragging, keys, Undo, saving and a second tab. The tests
  go up to 96 pages. Gather all took about 0.6 seconds at 48, and 3 to 6 at 96. Importing 400 ads
  into 96 pages, and placing them, took under half a second a step, and a sheet of 2,000 rows
  under 2.

Printing and touch have only been tried in headless Chromium, with no real printer or phone. Screen
readers haven't been tried.

**Other things that you'd notice:**

- There are always five towns. No two towns, and no two items, can be given the same name, in a
  dialog or by a file.
- A story has up to three parts. Making it shorter takes its last part off the pages.
- A filler may run in any edition or none, and is only flagged if it's repeated.
- Anything can be put in any slot by hand. The wrong size or section is flagged, and not refused.
- Up to five suggestions show at once. They're alternatives, worked out again after each change.
- All tabs show the same plan. A change in another one closes a slot's dialog, and any other dialog
  whose item, page or names it changed. It always closes the preview of Place all ads, and that of
  an import if it changed any item or a town's name.
- Undo goes back 200 steps. It's cleared by a reload or by a change in another tab.
- If the browser can't store a change, the page says so, and asks before it's left. That tab keeps
  its own plan meanwhile, and tries again at its next change. It also asks if it's left in the
  moment between a change and its save.

## The code

It's all in site/src. The rules have no vars or views: plan.stet has the plan and its changes,
pages.stet the change of layout, versions.stet the sharing, flags.stet the flags, and plates.stet
the plates. search.stet proposes swaps, swaps.stet checks them, and gathering.stet joins the two.
room.stet has the pages that an unfinished story needs, color.stet finds the ads that would lose
their color, and sections.stet whether an item would leave its section. problems.stet makes the list
of flags, names.stet checks names, and copies.stet reads and writes files. sheet.stet reads the
sales sheet, bookings.stet checks its rows, and importing.stet applies them. ad_placing.stet is
Place all ads, and as_sold.stet proves that it raises no flag. desk.stet keeps the plan and its
history, and session.stet what's being looked at. model.tests has the plain model, and
read_back.tests compares the page with it.

It uses Stet's look, icons, dialogs, toasts, tabs, menus, tooltips, shortcuts, combobox, file
button, data table, sortable list, dragging and undo. These parts were left:

- **MultiSelect,** since five checkboxes show all the towns at once, and take one click each.
- **Sortable's board** for slots, since a drop there swaps or replaces, and doesn't insert.
- **Diff view** for an import's changes, since it compares lines of text, and an ad's old and new
  details fit a row of the data table.
- **Panes,** since the three columns have to restack on a tablet and a phone.
- **Zoomable,** since the sharing map is a strip that only needs to scroll sideways.
