import test_tabs { css, open_tab }
import ./tab_helpers { figures }

with test_tabs

test "the sample's three mistakes are listed" {
  tab = open_tab("/")
  expect tab.texts(css("#flags-figure dd")) == ["3", "In Colne, Dunmore and Elstow"]
  expect tab.texts(css(".problem h3")) == ["Mill flats approved", "Dray's Garage", "Fun run record"]
  expect tab.texts(css(".note.problem p, .note.hole p")) == [
    "It has no ending in Colne.",
    "Sold for Dunmore, but not placed there.",
    "It is repeated in Elstow, on pages 7 and 8.",
  ]
}

test "Show marks each place where the item runs, even from another edition" {
  tab = open_tab("/")
  tab.click("Ashby")
  tab.click("Show Fun run record")
  expect tab.texts(css(".traced .headline")) == ["Fun run record", "Fun run record"]
  tab.press("escape")
  expect tab.count(css(".traced")) == 0
}

test "an ad that's wrong in four ways has four flags, each with only the pages at fault" {
  set_time_limit(2m)
  tab = open_tab("/")
  tab.click("Edit Wend Water")
  tab.type("Size", "strip")
  tab.type("Section", "Sport")
  tab.click("Sold in color")
  tab.click("Save")
  tab.click("Ashby")
  tab.click(css("#slot-6-4"))
  tab.type("Put in this slot", "Wend Water")
  tab.press("enter")
  tab.click("Place")
  expect figures(tab) == ["50", "2 of 8", "8"]
  expect tab.texts(css(".problem:has(.color-mark) p")) == [
    "It is repeated in Ashby, on pages 2 and 7.",
    "Sold in color, but runs in black in all towns, on page 2.",
    "Sold as a strip ad, but runs in another size in all towns, on page 2.",
    "Sold for Sport, but runs in another section in all towns, on pages 2 and 7.",
  ]
}
