import test_tabs { BrowserTab, css, open_tab }
import ./helpers { add, at, blank_plan, large_plan, put }
import ./tab_helpers { figures, tab_with }

with test_tabs

test "a suggestion says what moves, and saves what it said" {
  tab = open_tab("/")
  first = ".suggestion:first-child"
  expect tab.texts(css("{first} h3")) == ["8 plates fewer and 1 more page in common"]
  expect tab.texts(css("{first} small")) == ["Page 7, Middle right", "Page 4, Middle right"]
  expect tab.has_text(
    css("{first} .swap p:first-child"),
    "Crossword / Dray's Garage / Fun run record",
  )
  expect tab.has_text(css("{first} .swap p:last-child"), "Lowe Opticians")
  expect tab.has_text(css(first), "This takes Dray's Garage from color to black only.")
  tab.click("Show suggestion 1")
  expect tab.count(css(".pointed-out")) == 2
  expect tab.count(css("#slot-6-3.pointed-out, #slot-3-3.pointed-out")) == 2

  tab.click("Apply suggestion 1")
  expect figures(tab) == ["38", "3 of 8", "3"]
  expect tab.texts(css("#slot-6-3 .headline")) == ["Lowe Opticians"]
  expect tab.texts(css("#slot-3-3 .headline")) == ["Crossword", "Dray's Garage", "Fun run record"]
  expect tab.count(css(".pointed-out")) == 0
}

test "a double click applies one suggestion" {
  tab = open_tab("/")
  tab.double_click("Apply suggestion 1")
  expect figures(tab)[0] == "38"
}

test "Gather all is one step to undo and redo, and outlasts a reload" {
  tab = open_tab("/")
  expect tab.is_disabled("Undo") and tab.is_disabled("Redo")
  tab.click("Gather all")
  expect tab.is_visible("Gathered: 17 plates fewer and 3 more pages in common.")
  expect tab.is_visible("This takes Pike's Bakery and Dray's Garage from color to black only.")
  expect tab.count(css(".suggestion")) == 0
  tab.click("Undo")
  expect figures(tab) == ["46", "2 of 8", "3"]
  tab.press("control+shift+z")
  tab.reload()
  expect figures(tab) == ["29", "5 of 8", "3"]
}

test "two tabs show the same plan, and neither can undo the other's work" {
  (one, two) = (open_tab("/"), open_tab("/"))
  one.click("Apply suggestion 1")
  expect figures(two)[0] == "38"
  two.click("Gather all")
  expect figures(one)[0] == "29" and one.is_disabled("Undo")
}

test "it warns of an ad that leaves color, even if that ad is repeated on an earlier black page" {
  var plan = blank_plan(2)
  plan.set_up_page(1, "Color", :boxes, true)
  ad = add(edit plan, :ad, [3])
  put(edit plan, at(0, 0), [3], ad)
  put(edit plan, at(1, 0), [3], ad)

  tab = tab_with(plan)
  expect tab.texts(css(".suggestion:first-child small"))
    == ["Page 2, Top left", "Page 1, Top right"]
  expect tab.texts(css(".suggestion:first-child .caution"))
    == ["This takes Item 1 from color to black only."]
}

test "ads sold in color keep it through any suggestion and Gather all, which still saves plates" {
  tab = open_tab("/")
  for title in ["Pike's Bakery", "Dray's Garage"] {
    tab.click("Edit {title}")
    tab.click("Sold in color")
    tab.click("Save")
  }

  expect figures(tab) == ["46", "2 of 8", "3"]
  flagged = tab.texts(css(".problem h3"))
  buttons = List.filled_by(tab.count(css(".suggestion")), index => "Apply suggestion {index + 1}")
  for button in buttons + ["Gather all"] {
    tab.click(button)
    expect tab.texts(css(".page:has(.inks.color) .band:has(.color-mark) .headline")).sorted()
      == ["Dray's Garage", "Pike's Bakery"]
    expect tab.texts(css(".problem h3")) == flagged
    tab.click("Undo")
  }

  tab.click("Redo")
  expect figures(tab)[0].to_int() is some(plates) and plates < 46
}

fn sections_with(tab: BrowserTab, title: Str) -> List<Text> {
  List
    .filled_by(8, page => page)
    .filter(page => tab.texts(css("#page-{page} .headline")).has(title))
    .map(page => tab.texts(css("#page-{page} h3"))[0])
}

test "suggestions leave items in their sections, and renaming a section shows the flag first" {
  set_time_limit(2m)
  tab = open_tab("/")
  for (title, section) in [("Darts final", "Sport"), ("Planning notices", "Your town")] {
    tab.click("Edit {title}")
    tab.type("Section", section)
    tab.click("Save")
  }

  flags = tab.texts(css(".problem h3"))
  buttons = List.filled_by(tab.count(css(".suggestion")), index => "Apply suggestion {index + 1}")
  for button in buttons + ["Gather all"] {
    tab.click(button)
    expect sections_with(tab, "Darts final") == ["8 Sport"]
    expect sections_with(tab, "Planning notices") == ["4 Your town"]
    expect tab.texts(css(".problem h3")) == flags
    expect figures(tab)[0].to_int() is some(plates) and plates < 46
    tab.click("Undo")
  }

  tab.click("Versions and setup of page 8")
  tab.type("Section", "Back")
  expect tab.texts(css(".effects .caution")) == [
    "New flag on “Darts final”: Meant for Sport, but runs in another section in Ashby, Brackwell, Colne and Dunmore, on page 8.",
  ]
}

test "a paper of 48 pages can be gathered" {
  set_time_limit(3m)
  tab = tab_with(large_plan(48))
  expect figures(tab) == ["162", "15 of 48", "2"]
  tab.click("Apply suggestion 1")
  tab.click("Gather all")
  expect figures(tab) == ["111", "41 of 48", "2"]
}
