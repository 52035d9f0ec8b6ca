# Common Pages

Common Pages plans one issue of a newspaper that's printed for five towns. You put stories and ads
on its pages, for all the towns or for a few. It flags your mistakes, shows which pages the towns
can still print in common, suggests how to have more of them, and lists the plates to make. It runs
in the browser, with no server.

- An **edition** is the paper that one town gets.
- A **slot** is a named space on a page, such as Lead or Foot left. Its size is large, column, box,
  strip or full page, and it can hold something different in each edition.
- An **item** is a story, an ad, or a filler that plugs a hole. A story may be continued in another
  slot, and a **turn line**, such as "Turn to page 6", leads the reader there.
- A **version** is one way that a page is printed. A page that all five editions share has one.
- A **plate** prints one ink of one version, so a version takes four in color and one in black.

## Starting it

It's written in Stet, whose pages are experimental.

    stet run --watch    # serves it at http://127.0.0.1:8080
    sh .ci/run          # proves the claims and runs the tests
    stet release        # writes the site to site/dist

### From the sample to a plate order

It opens on a sample issue with 46 plates, 2 of 8 pages in common and 3 flags. If you've changed
that, choose Load the sample from the Issue menu.

1. Under To place, click Dray's Garage, and then click the slot Middle right on page 7.
2. Click Mill flats approved (ending), and then Foot left on page 6.
3. Click Middle right on page 7 to open it, and click Take off beside Fun run record. Under Put in
   this slot, type Crossword and press Enter, and then click Place. There are now 43 plates, 1 of 8
   pages in common and no flags.
4. Under Suggestions, click Gather all. That leaves 30 plates, 5 of 8 pages in common and no flags.
5. Open Plates, which says "30 plates in 15 sets". Download CSV gives the order, with a row for each
   plate.

### Importing bookings

Save this sheet as bookings.csv.

    Advertiser,Towns,Size,Section,Color
    Big Sofa Sale,Ashby,large,Front,yes
    Oak Vets,Ashby;Colne,box,,
    Oak Vets,Dunmore,,,
    Valley Buses,All,strip,,

Choose Start an empty issue from the Issue menu, and click Start. Click Import bookings, choose the
file, and click Import. Three ads now wait under To place. Place all ads shows where each would go,
and says "Plates go from 20 to 25." Click Place to agree.

### What else you can do

New adds an item. You can drag an item to a slot, or drag one slot onto another to swap them. The
button above a page compares its versions, and sets its section, layout and color. A slot's dialog
can pin it, so that suggestions and Place all ads leave it alone. Checklist shows where everything
runs, and the Issue menu saves a copy and renames the towns. Press ? for the keys.

## Rules that must always hold

The first three are the brief's, from SPEC.md. A plan is unfinished for most of its life, so you can
put anything in any slot by hand, and a mistake is flagged and not refused.

1. **Two editions share a page only when every slot on it matches.** Turn lines count, since they're
   on the plate. So two towns that end a story on different pages don't share the page that it
   starts on. Only slots count, so to make a masthead local, give each town an item on that page.
2. **A continued story has its ending in the same edition,** or is flagged. Each of its parts runs
   once in each edition that it's meant for, on a later page than the part before, and in no other.
3. **Each ad appears exactly once in every edition that it was sold for,** and in no other, or is
   flagged.
4. **An item runs in the color, size and section that it was given,** or is flagged. Each of those
   has its own flag in each edition that the item is for, even if a repeat of it is right. A story's
   section binds only its start.
5. **A suggestion, or Gather all, does no harm.** It swaps unpinned slots of one size, raises no new
   flag, and leaves a story that could be finished the pages for that. In no edition does it take an
   item out of its section, or out of color that was sold, even if that item is already flagged.
6. **An import takes the whole sheet or none of it.** It moves nothing, deletes only the ads that
   you tick among those that the sheet leaves out, and changes nothing the second time.
7. **Place all ads fills only empty, unpinned space,** and never raises a flag.
8. **Placing or swapping by hand changes only the slots that you chose.** While one edition is
   shown, those and Take off change that edition alone.
9. **Everything can be told apart by name.** There are always five towns. No dialog or file can give
   two towns or two items one name, leave a name or a section blank, or make a story or an ad for no
   town.
10. **A tab never replaces another's saved work without asking,** unless the two saves are within a
    few milliseconds.

## Other rules

### Items and names

- **Only an ad has a size or is sold in color,** and a filler has no section. A new item starts with
  none of these, and an item loses whatever its new kind can't have.
- **A story has up to three parts.** The parts that it loses, by being shortened or changing its
  kind, come off the pages.
- **A filler may run in any edition or none,** and is flagged only if it's repeated.
- **Names, towns, sections and a sheet's cells are compared by one rule.** Case and outer spaces
  don't count, but accents do. The quotes ‘ and ’ count as ', and “ and ” as ". U+200B, U+2060,
  U+FEFF and U+00AD are ignored, and then any run of white space is one space, including tabs and
  no-break spaces. A name with nothing else in it is blank.
- **A name is stored as it's spelled,** without its outer spaces. One from a sheet also gets single
  spaces between its words.

### Placing and gathering

- **A placement shows its plates and any new flags first,** unless you tap the slot with a finger.
  While something is held, that's in a bar, and no click, tap or drop on the bar changes the plan.
  It never shrinks, and Cancel stays at its foot. It lies over a side column, except on a phone.
  There it can grow over the slot that you're pointing at, which you then scroll clear.
- **A press isn't a drag until it has moved more than 16 pixels,** however long it lasts. Short of
  that, it leaves a waiting item picked up, and swaps no slot.
- **Place all ads takes the waiting ads one at a time.** Those with a section go first, within each
  group those sold in color go first, and otherwise they go in the order that they were added. Each
  takes one right slot for all the towns that lack it, and picks the one that leaves the fewest
  plates. A tie goes to the last page, and then to that page's first such slot. An ad with no size,
  or no such slot, keeps waiting, and none is moved to make room for a later one.
- **Up to five suggestions show at once.** They're alternatives, worked out again after each change.
  One may move an ad that wasn't sold in color to a black page, with a warning, and may move an item
  that's outside its section anywhere.
- **A new layout resizes nothing.** A slot's contents, for all towns, and its pin go to the slot of
  the same name. The others each take the first free slot of their size: pinned ones first, then the
  rest, each in the layout's order. A slot that's unpinned and empty takes no place. Whatever finds
  no slot comes off, and the dialog names it first, even if a repeat of it stays.

### Sheets

- **A sheet is UTF-8, with commas between its cells.** Its first row that isn't blank is row 1, and
  names the columns in any order. It needs Advertiser and Towns, and may have Size, Section and
  Color. Towns is "All" or names between semicolons, and Color is yes or no. Other columns are
  ignored, blank rows are skipped but counted, and a short row ends in blank cells.
- **An advertiser's rows make one ad,** wherever they are on the sheet, and you see the changes
  before you agree. The ad is sold for all the towns on those rows, in place of any that it had. It
  has the first row's size, section and color, where a blank cell means none and a missing column
  leaves that detail alone. An ad that's already in the plan keeps its spelling and its slots, and a
  new one takes its spelling and its place in the order from its first row. A section that no page
  has is accepted, and one that's only spelled differently is no change.
- **A sheet is refused** if it's unreadable, lacks a column that it needs, has one of the five
  twice, or has bad rows, which are listed with every reason. A row is bad if:
  - Its name is blank, or is a story's or a filler's.
  - It has no town, or a town, size or color that's unknown.
  - It has a town that one of the advertiser's earlier rows had, even a bad one, since that may be a
    second ad. "All" counts as all five. The reason names each town and the first row that had it.
  - It fills in a size, section or color that isn't the advertiser's first row's, even where that
    row's cell is blank. A size or color that's unknown, in either row, isn't compared.

### Undo, saving and tabs

- **Undo goes back 200 steps,** and is cleared by a reload or by a change in another tab. An import,
  or Place all ads, is one step, and covers all editions whichever is shown.
- **The plan is kept in the browser.** A change is unsaved until it has been worked out and drawn,
  however long that takes. If the browser then can't store it, the page says so, keeps the change,
  and tries again at the next one. The page asks before it's left with anything unsaved.
- **All tabs show the same plan.** A change in another tab closes a slot's dialog, the preview of
  Place all ads, and any other dialog whose item, page or names it changed. It closes an import's
  preview if it changed any item or a town's name.
- **If another tab saves while this one has unsaved changes,** this one says so, and stores nothing
  until you keep its plan or take the other's. You can go on working, or save a copy, before you
  choose. Undo doesn't bring back the plan that you drop.
- **A file that breaks rule 9 is refused** with the reason, even one that was saved here. If the
  browser already holds such a plan, it's kept, with a warning until it's mended in the dialogs.
  That can be an older plan whose names differ only in their quotes or invisible characters.
- **If the stored plan can't be read,** the sample opens with a warning. The text gets no download,
  but stays in the browser's storage after the next change.

## Its limits

- **The search may miss a saving.** It's greedy, so it may miss the cheapest plan. Where stories are
  continued it can also miss a single swap that saves plates, most often while they're flagged.
- **Other look-alikes are different names,** such as ʼ or ′ for an apostrophe, a dash for a hyphen,
  or a Cyrillic letter for a Latin one. They make two items, and aren't flagged as a repeat.
  Checklist's search box is the data table's own, and doesn't skip every invisible character.
- **An import ignores some cells with no warning:** those with no heading, or an unknown one such as
  "Colour".
- **A suggestion can use up the only empty slot** that suits a waiting ad or story, with no warning.
- **A preview doesn't show a fault that gets worse,** such as a third run of a repeated story.
- **Older releases lose work with no warning.** Their plans and copies open here, but one that
  predates color, sizes or sections loses those if it saves the plan. Once this release has saved,
  it and one that used the browser's ordinary storage don't see each other's changes. So close an
  older release's tabs, and save a copy before going back to it.
- **An empty issue has no pins,** though it keeps the pages.
- **It has only been tried in Chromium.** Printing and touch were emulated there, with no real
  printer or phone, and screen readers haven't been tried.

## What's proved and what's tested

### Proved, for every plan

- **Sharing and plates.** Editions share a page just when every slot matches, and each turn line has
  the page on which that edition first prints the part, or none if it lacks the part. "Pages in
  common" counts the pages that all five share. The plate list has one set for each version, with
  the right towns and number of plates, and adds up to the total.
- **Flags.** Rules 2, 3 and 4 hold. The list has each fault of each edition, of the right kind, and
  none that isn't there. A preview has just the faults that are new to an edition, and a note on
  empty space has just the towns that have some.
- **Sheets.** A sheet is refused just when it has a bad row, and just the bad rows are listed.
  Otherwise each advertiser gets one ad, with its first row's spelling and details, any that a later
  row fills in, and just the towns on its rows.
- **Imports.** Rule 6 holds. Each ad on the sheet gets its booked details, and an old one keeps its
  spelling and any detail that has no column. No other item changes, nothing else is added, and no
  new ad has another item's name.
- **Place all ads.** Rule 7 holds, and it fills only the slots that it lists. Each waiting ad gets
  one slot for just the towns that lack it, unless it has no size, or no right slot is free in all
  of them.
- **Suggestions.** One makes just the swaps that it lists, each between slots of one size, and lists
  no slot twice. It and Gather all keep what each edition prints, keep a slot's contents together,
  and leave pinned slots, items, names and the pages' setup alone. The color warning has just the
  ads that would have fewer color slots in some edition.
- **Edits.** Assigning or swapping changes just those slots for those towns. Deleting or shortening
  an item takes off just the parts that it loses, and no slot holds a deleted item, even in a file.
  Adding, moving, setting up or deleting a page leaves the other pages' contents and order alone.
- **A new layout** holds only what came whole, with its pin, from a slot of the same size. A slot
  with the same name and size keeps its contents, nothing leaves while a slot of its size is empty
  and unpinned, and the list of what comes off is exact. Keeping the layout moves nothing.
- **To place** has just the towns that should have a part and don't. While all editions are shown, a
  story or an ad is offered to just those, or if there are none, only to towns that it's for. While
  one edition is shown, a slot's dialog offers that town anything.
- **Names.** A file opens only if it keeps rule 9, and a saved copy that keeps it opens as it was
  saved. The checks for the dialogs of items and of towns refuse just what breaks it.

The proofs cover what the rules work out. They don't cover what the page draws or stores, or which
rule a click calls and with which towns. Those about sheets start from the cells' text, and take on
trust which towns a cell names. All of them take on trust whether two names are the same.

### Checked as it runs

- Each suggestion is checked before it's offered, and what's proved is that none gets past the
  check. It has to cost what it says, and take fewer plates or fewer unshared pages with no more of
  the other. It also has to keep rule 5's promises about flags, color, sections and unfinished
  stories. Gather all takes only suggestions that pass.
- That check counts the pages left for a story, and not their free slots, and goes by a repeated
  part's first page. It lets a repeat, or a story that's already out of order, move anywhere that
  raises no new flag.
- No two towns have the same badge. If their initials would clash, they all get numbers.
- The open plan's names are checked after every change.

### Only tested

- **What the page shows.** For random plans, its pages, turn lines, versions, figures, flags,
  checklist and CSV are compared with a plain model of the brief.
- **Names.** The tests cover whether two are the same, with quotes and invisible characters drawn at
  random, and how they're stored. They also check that the dialogs and Open use the proved checks,
  and that a page's section can't be left blank.
- **Sheets.** The tests cover reading CSV, the rows' numbers, the towns in a cell, the names of the
  sizes, the reasons given for a bad row, and the preview. They check that new ads come in the
  sheet's order, and that the plan's names stay in order. Random sheets are compared with ones
  merged by hand.
- **Choices.** Place all ads' order and its pick of slot are compared with a model that tries every
  slot. For every pair of layouts, the tests check which slot has first pick, and that none is
  copied. That the search finds suggestions, and that Gather all finishes, is only tested too.
- **Rule 10.** Three tabs take random turns, and in test/busy_tab.py one saves while another is
  busy. It's proved only that nothing is stored without a wait for news of other tabs, and not that
  the wait is long enough. test/killed_browser.py checks that a change outlasts a killed browser.
- **Everything else on the page.** That includes the wording, the dialogs, presses and drags, the
  bar, the focus, keys, Undo and printing. It also includes that Apply takes its own suggestion,
  that changes go by the edition that's shown, and that what's held is still in the plan.

The tests go up to 96 pages. Gather all took about 0.6 seconds at 48 pages, and 3 to 6 at 96.
Importing 400 ads into 96 pages, and placing them, took under half a second a step, and a sheet of
2,000 rows took under 2.

## The code

It's all in site/src. These files have the rules, with no vars or views.

| For | Read |
|-|-|
| The plan and its changes | plan.stet, with pages.stet, layouts.stet, items.stet and towns.stet |
| Sharing and plates | versions.stet and plates.stet |
| Flags | needs.stet tests color, size and section, flags.stet finds faults, and problems.stet lists them |
| Names | names.stet compares and stores them, objections.stet has rule 9, and copies.stet reads files |
| Imports | sheet.stet reads the CSV, entries.stet says what its cells mean, bad_rows.stet checks the rows, bookings.stet merges them, and importing.stet applies them |
| Placing | placing.stet finds what's waiting, ad_placing.stet is Place all ads, and as_sold.stet proves that it raises no flag |
| Suggestions | search.stet proposes swaps, swaps.stet checks them with room.stet and losses.stet, and gathering.stet joins the two |

desk.stet holds the open plan and its Undo, and session.stet what's being looked at. saving.stet
decides when a change is stored and deals with other tabs, and plan_storage.stet reads and writes
the browser's storage. dragged.stet follows a press, and hand.stet puts down what's held. The page
starts in app.stet, and most of the other files are its views.

A file's tests are beside it. helpers.tests builds plans, tab_helpers.tests has the steps that page
tests share, model.tests has the plain model, and read_back.tests compares the page with it. The
model and the spec functions are kept apart from the code that they check, however alike they look.

It uses Stet's look, icons, dialogs, toasts, tabs, menus, tooltips, shortcuts, combobox, file
button, data table, sortable list, dragging and undo. These parts were left:

- **MultiSelect,** since five checkboxes show all the towns at once, and take one click each.
- **Sortable's board** for slots, since a drop there swaps or replaces, and doesn't insert.
- **Diff view** for an import's changes, since it compares lines of text, and an ad's old and new
  details fit a row of the data table.
- **Panes,** since the three columns have to restack on a tablet and a phone.
- **Zoomable,** since the sharing map is a strip that only needs to scroll sideways.
