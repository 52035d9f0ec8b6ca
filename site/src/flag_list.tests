import test_tabs { css, open_tab }

with test_tabs

test "the sample's three mistakes are listed" {
  tab = open_tab("/")
  expect tab.texts(css("#flags-figure dd")) == ["3", "In Colne, Dunmore and Elstow"]
  expect tab.texts(css(".problem h3")) == ["Mill flats approved", "Dray's Garage", "Fun run record"]
  expect tab.texts(css(".note.problem p, .note.hole p")) == [
    "It has no ending in Colne.",
    "Sold for Dunmore, but not placed there.",
    "It is repeated in Elstow, on pages 7 and 8.",
  ]
}

test "Show marks each place where the item runs, even from another edition" {
  tab = open_tab("/")
  tab.click("Ashby")
  tab.click("Show Fun run record")
  expect tab.texts(css(".traced .headline")) == ["Fun run record", "Fun run record"]
  tab.press("escape")
  expect tab.count(css(".traced")) == 0
}
