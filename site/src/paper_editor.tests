import test_tabs { css, open_tab }
import ./tab_helpers { choose_in_menu }

with test_tabs

test "a renamed town is renamed everywhere, but can't take another's name" {
  tab = open_tab("/")
  choose_in_menu(tab, "Title and towns")
  tab.type("Town 3", " ashby")
  tab.press("enter")
  expect tab.is_visible("Two towns have the same name.") and tab.is_disabled("Save")
  tab.type("Town 3", "Alton")
  tab.click("Save")
  expect tab.texts(css(".problem p"))[0] == "It has no ending in Alton."
  expect tab.texts(css(".editions .town")) == ["AS", "B", "AL", "D", "E"]
}
