import test_tabs { css, open_tab }
import ./sample { sample_plan }
import ./tab_helpers { figures, saved_in }

with test_tabs

test "a missing ad is placed for just the town that lacks it" {
  tab = open_tab("/")
  tab.click(css("#slot-6-3"))
  expect tab.texts(css(".occupants strong")) == ["Crossword", "Dray's Garage", "Fun run record"]
  tab.type("Put in this slot", "dray")
  tab.press("enter")
  expect tab.count(css("dialog .choices :checked")) == 1
    and tab.is_checked(css("dialog .choices label:has(.town-3) input"))
  expect tab.texts(css(".effects p")) == ["Plates stay at 46."]
  tab.click("Place")
  expect tab.count(css("dialog")) == 0
  expect tab.count(css(`#slot-6-3 .band.ad [aria-label="Colne and Dunmore"]`)) == 1
  expect tab.texts(css(".problem h3")) == ["Mill flats approved", "Fun run record"]
}

test "the cost and the new flags are shown first, and Escape changes nothing" {
  tab = open_tab("/")
  tab.click("Ashby")
  tab.click(css("#slot-0-3"))
  tab.type("Put in this slot", "cross")
  tab.press("enter")
  expect tab.texts(css(".effects p")) == [
    "Plates go from 46 to 50.",
    "New flag on “Harlow Savings”: Sold for Ashby, but not placed there.",
    "New flag on “Crossword”: It is repeated in Ashby, on pages 1 and 7.",
  ]
  tab.press("escape")
  expect tab.count(css("dialog")) == 0 and tab.is_disabled("Undo")
}

test "nothing can be placed without a piece and a town" {
  tab = open_tab("/")
  tab.click(css("#slot-1-0"))
  expect tab.is_disabled("Place")
  tab.type("Put in this slot", "cross")
  tab.press("enter")
  expect not tab.is_disabled("Place")
  tab.click("None")
  expect tab.is_disabled("Place")
  tab.click("All")
  tab.type("Put in this slot", "no such story")
  tab.press("enter")
  expect tab.is_disabled("Place") and tab.is_disabled("Undo")
}

test "taking off a repeat clears its flag, and leaves a hole" {
  tab = open_tab("/")
  tab.click(css("#slot-6-3"))
  tab.click("Take off Fun run record")
  tab.click("Close")
  expect tab.texts(css(".problem h3")) == ["Mill flats approved", "Dray's Garage"]
  expect tab.texts(css(".hole p")) == ["Page 7 has empty space in Elstow."]
}

test "a pinned slot drops out of the suggestions" {
  tab = open_tab("/")
  expect tab.has_text(css("#suggestions"), "Pike's Bakery")
  tab.click(css("#slot-2-3"))
  tab.click("Pin it, so that suggestions and Place all ads leave it alone")
  expect not tab.has_text(css("#suggestions"), "Pike's Bakery")
}

test "a change in another tab closes the dialog, whose slot may have changed" {
  (one, two) = (open_tab("/"), open_tab("/"))
  one.click(css("#slot-6-3"))
  two.click("Gather all")
  expect one.count(css("dialog")) == 0 and one.is_visible("The plan was changed in another tab.")
}

test "Take off empties the slot for every town that has the item" {
  tab = open_tab("/")
  tab.click(css("#slot-1-1"))
  tab.click("Take off Ferry fares frozen")
  expect tab.texts(css(".hole p")) == ["Page 2 has empty space in Colne, Dunmore and Elstow."]
}

test "while one edition is shown, Take off leaves the other towns their ad" {
  tab = open_tab("/")
  tab.click("Ashby")
  tab.click(css("#slot-1-3"))
  tab.click(css(".occupants button"))
  expect tab.texts(css(".problem:first-child :is(h3, p)"))
    == ["Wend Water", "Sold for Ashby, but not placed there."]
  expect figures(tab) == ["47", "2 of 8", "4"]
  expect tab.texts(css(".occupants strong")) == ["Wend Water"]
  expect tab.count(css(".occupants button")) == 0
}

test "a double click on Take off takes off one item" {
  set_time_limit(2m)
  tab = open_tab("/")
  tab.resize(1400, 900)
  tab.click(css("#slot-6-3"))
  tab.double_click("Take off Crossword")
  expect tab.texts(css(".occupants strong")) == ["Dray's Garage", "Fun run record"]
  tab.click("Close")
  tab.click("Undo")
  expect saved_in(tab) == sample_plan() and tab.is_disabled("Undo")
}
