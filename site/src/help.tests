import test_tabs { css, open_tab }

with test_tabs

test "the help lists the keys" {
  tab = open_tab("/")
  tab.press("?")
  expect tab.has_text(css("dialog"), "Show Elstow")
}
