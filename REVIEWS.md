# Reviews

## 2027-01-09, at 02ec6a9

One bug was found. Everything below was tried on the built page, in headless Chromium.

### Bug: Gather all wipes out what another tab saves while it runs

**Input.** Open a plan of 96 black pages, all in News and laid out as Four boxes. On each page, Top
left has one story for Ashby and one for the other four towns, Top right has one for Brackwell and
one for the other four, and each other slot has a story for all. That's 288 plates and no flags.

1. Open the page in a second tab. There, press New and type the headline "Late news".
2. In the first tab, press Gather all. It's busy for about 6 seconds.
3. Two seconds later, go to the second tab and press Add. The story is listed, and is in the
   browser's storage.

**The right answer.** The story is kept, or the first tab asks which plan to keep. README.md says "A
tab with unsaved changes never replaces another's saved work without asking", and excused only two
saves "within a few milliseconds". These were over 3 seconds apart.

**What it did.** When Gather all ended, both tabs showed 144 plates and no "Late news". Neither
asked or warned, and the only message was "Gathered: 144 plates fewer and 48 more pages in common."
The story can't be got back: the second tab's Undo is off, the first tab's Undo gives the plan
without it, and so does a reload.

It happened in all five tries: three at 96 pages, one at 64, where Gather all takes 2 seconds, and
one at 48, where it takes 1. If Add is pressed after Gather all has ended, both changes are kept.

### For the owner to decide

Each of these follows README.md as it's written, but could hurt a user.

1. **A name that only looks the same makes a second ad.** On the sample, add a page, and import
   `Pike’s Bakery,Ashby,box` with the curly apostrophe that a spreadsheet may put in. The preview
   adds it, and lists Pike's Bakery as left out. After Place all ads, Ashby has the bakery on pages
   3 and 9, with no flag. A zero-width space after the name does the same, and can't be seen at all.
   Should such names count as one?
2. **Ignored cells aren't mentioned.** Under the headings `Advertiser,Towns,,,Size,Colour`, the row
   `Oak Vets,Ashby,Colne,Dunmore,box,yes` is an ad for Ashby alone, with no color. Place all ads
   then put it on a black page, with no flag. The preview shows the ad as it will be, but not that
   anything was skipped. Should it name the columns and the filled cells that it ignores?
3. **A suggestion can use up the only slot for something that's waiting.** On the sample, delete
   Panto review, and import Oak Vets as a box in What's on, for all towns. Place all ads would put
   it on page 7. Apply suggestion 3, which gives no warning, and there's no slot for it. The last
   empty slot for a story's ending can go in the same way. Both stay flagged. Should it warn?
4. **A preview doesn't show a fault getting worse.** Putting Fun run record into Elstow a third time
   shows only "Plates go from 46 to 47", since it's already flagged as repeated there.

### What else was tried, with nothing found

- 150 random plans, each put through six of: an import with several rows for an advertiser and some
  ads ticked, Place all ads, a suggestion, Gather all and a swap. The stored plan, plates, pages in
  common and number of flags were checked against a model written for this review. Each import was
  repeated, and each step undone and redone.
- 26 odd sheets: other encodings, separators and line endings, stray quotes, two sheets joined,
  accents typed both ways, markup in names, and bad first rows with repeated towns.
- Copies that were cut short, or had a deleted item, repeated or huge ids, a sixth town or no pages.
- Double clicks, keys in dialogs, Undo during a drag, 205 Undos, really full storage with two tabs,
  an unreadable stored plan, and killing the browser half a second after an import.
- Printing Plates and Checklist at up to 96 pages. Every row was there.
- 2,000 ads on about 6,000 rows, in 96 pages. Importing and placing took under 3 seconds each, and
  Gather all then took 11.

Touch, screen readers and going back to an older release weren't tried.

### What was called proved

In a scratch copy, two planted slips left all 199 claims proved: an import that adds each new ad
twice, and one that skips towns with short names. README.md now says that both jobs are only tested.

## 2027-01-09, second review, at 0187842

This one looked where the first didn't, above all at touch, the mouse's path and small windows. It
found three bugs, on the released page in headless Chromium, with mouse and touch input sent through
DevTools. No real phone was used. The code hasn't changed since the first review, so its bug stands.

### Bug 1: going to click Cancel places the item

**Input.** Open the sample in a window with 1366 by 768 pixels for the page.

1. Under To place, click Dray's Garage. A bar appears at the bottom, with a Cancel button.
2. Move the mouse in a straight line to the middle of that button, and click.

**The right answer.** The ad is put back and the plan doesn't change, as with Escape. At the least, a
click on the bar shouldn't fill a slot that the bar hides.

**What it did.** As the mouse came near, Cancel jumped up by 17 pixels. The click landed on the bar
just below it, and put the ad in Page 3, Foot right, which is behind the bar. That replaced Subscribe
and save in Dunmore, and plates went from 46 to 50. The bar closed just as it does on Cancel, and the
flags fell from 3 to 2. Undo brings it back, if the designer notices.

- Following the button up makes it jump down again, and a click there placed the ad too.
- After Swap with another slot on Page 2, Side, the same click swapped it with Page 3, Foot right.
- It happened in 9 of 18 tries, over six window sizes and three scroll positions: all six at 1366 by
  768 and 1280 by 720, three of six at 1440 by 900 and 1536 by 730, and none at 1920 wide.
- On a phone or a tablet, a tap on the bar's words also fills the slot behind them.

### Bug 2: on a phone, a slow tap on a waiting item puts it in a slot that wasn't chosen

**Input.** Open the sample on a touch screen of 390 by 800.

1. Tap the link Stories and ads.
2. Under To place, touch Dray's Garage for a third of a second, and lift the finger without moving it.

**The right answer.** The ad is picked up, or nothing happens. README.md says that an item is placed
"by dragging it to a slot, or by clicking it and then the slot", and no slot was on the screen when
the finger came down. The same touch on a tablet just picks it up.

**What it did.** The pages jumped under the finger, and lifting it put the ad in Page 1, Lead, which
is pinned. Dunmore lost the start of its lead story. Plates went from 46 to 51, and pages in common
from 2 to 0. No message followed, and there were still 3 flags. Undo brings it back.

It happened with the item at 11 of 13 heights on the screen, in whichever slot came under the finger.
Touches of 0.3 to 0.7 seconds did it, and those of 0.2 or less didn't.

### Bug 3: Checklist cuts off the page on which a three-part story ends

**Input.** On the sample, at 1920 by 1080, edit "Valley line to reopen after 58 years", and set its
Length to Continued twice. Put its ending in Page 8, Side, and open Checklist.

**The right answer.** Each town has "1 → 6 → 8". Checklist says that it has "the pages on which each
item runs in each edition", and SPEC.md has the page follow continuations.

**What it did.** Each town has "1 → 6 …", though more than half of the row is blank. A story on pages
12, 24 and 36 has "12 → 2…". Hovering shows no more. Stories in two parts were shown whole.

### For the owner to decide

1. **Start an empty issue drops every pin,** though it keeps the pages, and its question doesn't say
   so. With five large ads waiting, Place all ads then offers one the front page's Lead, which was
   pinned in the sample. Should pins carry over?
2. **Older releases lose work with no warning,** as README.md partly says. After going back to
   0746901, one change there removed an imported ad's size and section for good. And a tab that's
   still open on 7504dbd goes on saving as if all were well, but once the new release has saved, it
   never shows that tab's later changes. Does this matter for how the site is published?

### What else was tried, with nothing found

- About 7,000 random clicks, double clicks, drags, touches and keys, in one tab and in two. Nothing
  panicked, and at every fifth step the plates and pages in common matched a model of the stored plan.
  Two of the three runs had deleted every page by the end.
- Swapping slots by touch. Moving pages by mouse, clicks and keys, and Undo while one is lifted.
- A tab that was frozen, or left and reached again by Back, while another saved. A change in another
  tab while Start an empty issue is asking. Killing the browser with two tabs open.
- Blocked storage, a site on plain HTTP, and opening plans that two older releases had stored.
- The order of Place all ads after deleting ads, importing more and reloading.
- Row numbers after cells with line breaks, an empty file, and a plan and a sheet given for each other.
- Printing Plates in dark mode, and the print layout with long names for towns and sections.
- Gather all with many continued stories, which took 1.4 seconds at 48 pages and 7.5 at 96.
- That the buttons and fields of the three views, and a slot's dialog, have accessible names. No
  screen reader was used.
