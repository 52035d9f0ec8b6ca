import test_tabs { css, open_tab }
import ./tab_helpers { figures }

with test_tabs

test "a new ad is flagged until it's placed" {
  tab = open_tab("/")
  tab.click("New item")
  expect tab.is_disabled("Add")
  tab.type("Length", "2")
  tab.click("Advertisement")
  tab.type("Advertiser", "  Quill Books ")
  tab.click("None")
  expect tab.is_visible("Choose at least one town.") and tab.is_disabled("Add")
  tab.click(css("dialog label:has(.town-4)"))
  tab.click(css("dialog label:has(.town-1)"))
  tab.click("Add")
  expect tab.texts(css(".problem:nth-child(4) :is(h3, p)"))
    == ["Quill Books", "Sold for Brackwell and Elstow, but not placed there."]
}

test "a name that's taken is refused, even by Enter" {
  tab = open_tab("/")
  tab.click("New item")
  tab.type("Headline", "crossword")
  tab.press("enter")
  expect tab.is_visible("Another item already has that name.") and tab.is_disabled("Undo")
}

test "a name that's taken is refused however it's spaced, though one with no space is another" {
  tab = open_tab("/")
  tab.click("New item")
  tab.click("Advertisement")
  for title in ["Wend  Water", "Wend\u{a0}Water"] {
    tab.type("Advertiser", title)
    expect tab.is_visible("Another item already has that name.") and tab.is_disabled("Add")
  }

  tab.type("Advertiser", "WendWater")
  tab.click("Add")
  expect tab.texts(css(".slip-name")).has("WendWater")
}

test "shortening a story takes its ending off the page" {
  tab = open_tab("/")
  tab.click("Edit Valley line to reopen after 58 years")
  tab.type("Length", "1")
  tab.click("Save")
  expect tab.texts(css("#slot-5-0 .headline")) == ["Empty"]
  expect tab.texts(css(".turn")) == ["Turns nowhere"]
  expect tab.texts(css(".hole p")) == ["Page 6 has empty space in all towns."]
}

test "a deleted item leaves the pages, and Undo brings it back" {
  tab = open_tab("/")
  tab.click("Edit Pike's Bakery")
  tab.click("Delete")
  expect tab.texts(css("#slot-2-3 .headline")) == ["Empty", "Subscribe and save"]
  tab.press("control+z")
  expect tab.texts(css("#slot-2-3 .headline")) == ["Pike's Bakery", "Subscribe and save"]
}

test "a new item that's half entered outlasts a change in another tab" {
  (one, two) = (open_tab("/"), open_tab("/"))
  one.click("New item")
  one.type("Headline", "Bridge to close for a year")
  two.click("Gather all")
  one.click("Add")
  expect two.texts(css(".slip-name")).has("Bridge to close for a year")
  expect figures(two)[0] == "29"
}

test "only an ad can be sold in color, and a new one isn't until that's chosen" {
  tab = open_tab("/")
  tab.click("New item")
  expect not tab.is_visible("Sold in color")
  tab.click("Advertisement")
  tab.type("Advertiser", "Quill Books")
  expect not tab.is_checked("Sold in color")
  tab.click("Sold in color")
  tab.click("Add")
  expect tab.count(css(".items .color-mark")) == 1

  tab.click("Edit Quill Books")
  expect tab.is_checked("Sold in color")
  tab.click("Filler")
  tab.click("Save")
  expect tab.count(css(".color-mark")) == 0
}

test "marking an ad that's on a black page flags it, which is shown first" {
  flag = "Sold in color, but runs in black in all towns, on page 2."
  tab = open_tab("/")
  tab.click("Edit Wend Water")
  tab.click("Sold in color")
  expect tab.texts(css(".effects p")) == ["Plates stay at 46.", "New flag on “Wend Water”: {flag}"]
  tab.click("Save")
  expect tab.texts(css(".problem:first-child :is(h3, p)")) == ["Wend Water", flag]
  expect figures(tab) == ["46", "2 of 8", "4"]
  tab.click("Undo")
  expect figures(tab) == ["46", "2 of 8", "3"]
}

test "only an ad has a size, a filler has no section, and either can be taken away" {
  marks = css(".items .place-mark")
  tab = open_tab("/")
  tab.click("New item")
  expect not tab.is_visible("Size")
  tab.click("Advertisement")
  expect tab.is_visible("Size") and tab.value("Size") == "" and tab.value("Section") == ""
  tab.type("Advertiser", "Quill Books")
  tab.type("Size", "full page")
  tab.type("Section", "Books")
  tab.click("Add")
  expect tab.texts(marks) == ["full page · Books"]

  tab.click("Edit Quill Books")
  expect tab.value("Size") == "full" and tab.value("Section") == "Books"
  expected: List<Text> = match each("Story", "Filler", "Size", "Section") {
    "Story" => {
      tab.click("Story")
      ["Books"]
    }
    "Filler" => {
      tab.click("Filler")
      []
    }
    "Size" => {
      tab.type("Size", "No size")
      ["Books"]
    }
    else => {
      tab.type("Section", "  ")
      ["full page"]
    }
  }

  tab.click("Save")
  expect tab.texts(marks) == expected
}

test "a continued story that becomes an ad keeps its slot, and loses its ending" {
  title = "Valley line to reopen after 58 years"
  tab = open_tab("/")
  tab.click("Edit {title}")
  tab.click("Advertisement")
  tab.click("Save")
  expect tab.texts(css("#slot-0-0 .ad :is(.headline, .turn)")) == [title]
  expect tab.texts(css(".hole p")) == ["Page 6 has empty space in all towns."]
  expect figures(tab) == ["46", "2 of 8", "3"]
}
