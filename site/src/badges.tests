import test_tabs { BrowserTab, css, open_tab }

with test_tabs

// Dray's Garage is placed in one of its towns, and waiting and flagged in the other.
fn with_garage_marked() -> BrowserTab {
  tab = open_tab("/")
  expect tab.count(css(".color-mark")) == 0
  tab.click("Edit Dray's Garage")
  tab.click("Sold in color")
  tab.click("Save")
  tab
}

fn marks_only_the_garage(tab: BrowserTab, rows: Str) -> Bool {
  tab.texts(css("{rows}:has(.color-mark)")) is [row]
    and row.contains("Dray's Garage")
    and row.contains("Sold in color")
}

test "an ad sold in color is marked wherever it's listed or placed, and nothing else is" {
  tab = with_garage_marked()
  for rows in [".items li", ".slip", ".band", ".problem"] {
    expect marks_only_the_garage(tab, rows)
  }

  expect tab.has_text(css("#suggestions"), "Crossword / Dray's Garage (sold in color) / Fun run")
  tab.click("Versions and setup of page 7")
  expect marks_only_the_garage(tab, ".proof .band")
  tab.click("Close")

  tab.click(css("#slot-6-3"))
  expect marks_only_the_garage(tab, ".occupants li")
  tab.type("Put in this slot", "'s")
  expect marks_only_the_garage(tab, "[role=option]")
  tab.click("Close")

  tab.click("Checklist")
  expect marks_only_the_garage(tab, ".checklist tr")
}

test "a size and a section show wherever an item is listed or waiting" {
  tab = open_tab("/")
  expect tab.count(css(".place-mark")) == 0
  tab.click("Edit Dray's Garage")
  tab.type("Size", "box")
  tab.type("Section", " What's on ")
  tab.click("Save")
  tab.click("Edit Mill flats approved")
  tab.type("Section", "Your town")
  tab.click("Save")

  expected: List<Text> = ["starts in Your town", "box · What's on"]
  for rows in [".items li", ".slip", ".problem"] {
    expect tab.texts(css("{rows} .place-mark")) == expected
  }

  tab.click(css("#slot-6-3"))
  expect tab.texts(css(".occupants .place-mark")) == expected[1..]
  tab.type("Put in this slot", "'s")
  expect tab.texts(css("[role=option] .place-mark")) == expected[1..]
  tab.click("Close")

  tab.click("Checklist")
  tab.type(css("main input"), "Dray")
  expect tab.texts(css(".checklist .place-mark")) == expected[1..]
}
