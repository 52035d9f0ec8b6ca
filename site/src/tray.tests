import test_tabs { css, open_tab }

with test_tabs

test "the list is searched, and a title marks every part of its story" {
  tab = open_tab("/")
  tab.type("Find an item", "VALLEY")
  expect tab.texts(css(".item-title")) == ["Valley line to reopen after 58 years", "Valley Buses"]
  tab.click(css(".item-title", text: "Valley line to reopen after 58 years"))
  expect tab.texts(css(".traced .turn")) == ["Turn to page 6", "From page 1"]
  tab.type("Find an item", "zzz")
  expect tab.is_visible("Nothing has that in its name.")
}

test "an item is found however its quotes are typed, and whatever is invisible in either name" {
  tab = open_tab("/")
  tab.click("New item")
  tab.type("Headline", "May\u{2060}or's ball")
  tab.click("Add")
  tab.type("Find an item", "mayor’s\u{200b}")
  expect tab.count(css(".item-title")) == 1
  tab.click(css("#slot-1-2"))
  tab.type("Put in this slot", "mayor’s\u{200b}")
  expect tab.count(css(".option-name")) == 1
}
