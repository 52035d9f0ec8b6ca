import test_tabs { BrowserTab, css, open_tab }

with test_tabs

// Dray's Garage is placed in one of its towns, and waiting and flagged in the other.
fn with_garage_marked() -> BrowserTab {
  tab = open_tab("/")
  expect tab.count(css(".color-mark")) == 0
  tab.click("Edit Dray's Garage")
  tab.click("Sold in color")
  tab.click("Save")
  tab
}

fn marks_only_the_garage(tab: BrowserTab, rows: Str) -> Bool {
  tab.texts(css("{rows}:has(.color-mark)")) is [row]
    and row.contains("Dray's Garage")
    and row.contains("Sold in color")
}

test "an ad sold in color is marked wherever it's listed or placed, and nothing else is" {
  tab = with_garage_marked()
  for rows in [".items li", ".slip", ".band", ".problem"] {
    expect marks_only_the_garage(tab, rows)
  }

  expect tab.has_text(css("#suggestions"), "Crossword / Dray's Garage (sold in color) / Fun run")
  tab.click("Versions and setup of page 7")
  expect marks_only_the_garage(tab, ".proof .band")
  tab.click("Close")

  tab.click(css("#slot-6-3"))
  expect marks_only_the_garage(tab, ".occupants li")
  tab.type("Put in this slot", "'s")
  expect marks_only_the_garage(tab, "[role=option]")
  tab.click("Close")

  tab.click("Checklist")
  expect marks_only_the_garage(tab, ".checklist tr")
}
