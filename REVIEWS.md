# Reviews

## 2027-01-09, at 02ec6a9

One bug was found. Everything below was tried on the built page, in headless Chromium.

### Bug: Gather all wipes out what another tab saves while it runs

**Input.** Open a plan of 96 black pages, all in News and laid out as Four boxes. On each page, Top
left has one story for Ashby and one for the other four towns, Top right has one for Brackwell and
one for the other four, and each other slot has a story for all. That's 288 plates and no flags.

1. Open the page in a second tab. There, press New and type the headline "Late news".
2. In the first tab, press Gather all. It's busy for about 6 seconds.
3. Two seconds later, go to the second tab and press Add. The story is listed, and is in the
   browser's storage.

**The right answer.** The story is kept, or the first tab asks which plan to keep. README.md says "A
tab with unsaved changes never replaces another's saved work without asking", and excused only two
saves "within a few milliseconds". These were over 3 seconds apart.

**What it did.** When Gather all ended, both tabs showed 144 plates and no "Late news". Neither
asked or warned, and the only message was "Gathered: 144 plates fewer and 48 more pages in common."
The story can't be got back: the second tab's Undo is off, the first tab's Undo gives the plan
without it, and so does a reload.

It happened in all five tries: three at 96 pages, one at 64, where Gather all takes 2 seconds, and
one at 48, where it takes 1. If Add is pressed after Gather all has ended, both changes are kept.

### For the owner to decide

Each of these follows README.md as it's written, but could hurt a user.

1. **A name that only looks the same makes a second ad.** On the sample, add a page, and import
   `Pike’s Bakery,Ashby,box` with the curly apostrophe that a spreadsheet may put in. The preview
   adds it, and lists Pike's Bakery as left out. After Place all ads, Ashby has the bakery on pages
   3 and 9, with no flag. A zero-width space after the name does the same, and can't be seen at all.
   Should such names count as one?
2. **Ignored cells aren't mentioned.** Under the headings `Advertiser,Towns,,,Size,Colour`, the row
   `Oak Vets,Ashby,Colne,Dunmore,box,yes` is an ad for Ashby alone, with no color. Place all ads
   then put it on a black page, with no flag. The preview shows the ad as it will be, but not that
   anything was skipped. Should it name the columns and the filled cells that it ignores?
3. **A suggestion can use up the only slot for something that's waiting.** On the sample, delete
   Panto review, and import Oak Vets as a box in What's on, for all towns. Place all ads would put
   it on page 7. Apply suggestion 3, which gives no warning, and there's no slot for it. The last
   empty slot for a story's ending can go in the same way. Both stay flagged. Should it warn?
4. **A preview doesn't show a fault getting worse.** Putting Fun run record into Elstow a third time
   shows only "Plates go from 46 to 47", since it's already flagged as repeated there.

### What else was tried, with nothing found

- 150 random plans, each put through six of: an import with several rows for an advertiser and some
  ads ticked, Place all ads, a suggestion, Gather all and a swap. The stored plan, plates, pages in
  common and number of flags were checked against a model written for this review. Each import was
  repeated, and each step undone and redone.
- 26 odd sheets: other encodings, separators and line endings, stray quotes, two sheets joined,
  accents typed both ways, markup in names, and bad first rows with repeated towns.
- Copies that were cut short, or had a deleted item, repeated or huge ids, a sixth town or no pages.
- Double clicks, keys in dialogs, Undo during a drag, 205 Undos, really full storage with two tabs,
  an unreadable stored plan, and killing the browser half a second after an import.
- Printing Plates and Checklist at up to 96 pages. Every row was there.
- 2,000 ads on about 6,000 rows, in 96 pages. Importing and placing took under 3 seconds each, and
  Gather all then took 11.

Touch, screen readers and going back to an older release weren't tried.

### What was called proved

In a scratch copy, two planted slips left all 199 claims proved: an import that adds each new ad
twice, and one that skips towns with short names. README.md now says that both jobs are only tested.
