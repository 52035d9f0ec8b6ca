import csv
import test_tabs { BrowserTab, css, open_tab }
import ./tab_helpers { figures }

with test_tabs

data Line { set: Text, page: Int, ink: Text, editions: Text }

Line is csv.Csv {
  set as "Set"
  page as "Page"
  ink as "Ink"
  editions as "Editions"
}

test "the list has a set for each version, and warns while there are flags" {
  tab = open_tab("/")
  tab.resize(1400, 1500)
  tab.click("Plates")
  expect tab.texts(css("#plate-total"))
    == ["46 plates in 19 sets, one for each version of each page."]
  expect tab.is_visible("The plan still has 3 flags, so these plates would print mistakes.")
  expect tab.texts(css("tr:has(.names) > :nth-child(-n + 3)")).last_items(6)
    == ["P8-2", "8", "Sport", "P8-3", "8", "Sport"]
  expect tab.texts(css(".names")).last_items(6) == [
    "Ashby, Brackwell and Dunmore", "Colne", "Elstow",
    "Ashby, Brackwell and Colne", "Dunmore", "Elstow",
  ]
  expect tab.texts(css(".plates-cell")).join("")
    == "4" + "11" + "44" + "11111" + "11" + "1" + "444" + "444"

  tab.click("Gather all")
  expect tab.texts(css("#plate-total strong")) == ["29 plates"]
}

test "the download has a row for each plate" {
  tab = open_tab("/")
  tab.click("Plates")
  tab.click("Download CSV")
  lines = csv.decode<Line>(tab.downloads()[0].text(), ',')
  expect lines.size == 46
  expect lines.filter(line => line.set == "P3-1").map(line => line.ink)
    == ["Cyan", "Magenta", "Yellow", "Black"]
  expect lines.filter(line => line.page == 5).map(line => "{line.set} {line.ink}: {line.editions}")
    == ["P5-1 Black: Ashby, Brackwell", "P5-2 Black: Colne, Dunmore, Elstow"]
}

test "showing or placing something goes back to the pages" {
  tab = open_tab("/")
  for button in ["Show Fun run record", "Show suggestion 1", "Place Dray's Garage"] {
    tab.click("Plates")
    expect tab.count(css(".page")) == 0
    tab.click(button)
    expect tab.count(css(".page")) == 8
  }
}

// Taking off the repeat leaves a hole in Elstow.
fn with_flags_mended() -> BrowserTab {
  tab = open_tab("/")
  tab.click("Place Dray's Garage")
  tab.click(css("#slot-6-3"))
  tab.click("Place Mill flats approved (ending)")
  tab.click(css("#slot-5-2"))
  tab.click(css("#slot-6-3"))
  tab.click("Take off Fun run record")
  tab
}

fn put_in_crossword(tab: BrowserTab) {
  tab.type("Put in this slot", "Crossword")
  tab.press("enter")
  tab.click("Place")
}

test "with no flags left, it warns of empty slots until they're filled" {
  set_time_limit(2m)
  tab = with_flags_mended()
  tab.click("Close")
  tab.click("Plates")
  expect tab.texts(css("#flags-figure dd")) == ["0", "No mistakes found"]
  expect tab.texts(css("main .alert")) == ["Some slots are still empty, and would print blank."]

  tab.click("Pages")
  tab.click(css("#slot-6-3"))
  put_in_crossword(tab)
  tab.click("Plates")
  expect tab.count(css("main .alert")) == 0
  expect tab.texts(css("#plate-total strong")) == ["43 plates"]
}

// This is the example in README.md.
test "the sample is mended and gathered, and its order has 30 plates" {
  set_time_limit(2m)
  tab = with_flags_mended()
  put_in_crossword(tab)
  expect figures(tab) == ["43", "1 of 8", "0"]
  tab.click("Gather all")
  expect figures(tab) == ["30", "5 of 8", "0"]

  tab.click("Plates")
  expect tab.texts(css("#plate-total"))
    == ["30 plates in 15 sets, one for each version of each page."]
  expect tab.count(css("main .alert")) == 0
  tab.click("Download CSV")
  expect csv.decode<Line>(tab.downloads()[0].text(), ',').size == 30
}
