import test_tabs { TabStorageArea, open_tab }

with test_tabs

// Of the areas for text, only :unsent is copied to disk at each write.
test "whatever is done, the page stores nothing where a crash of the browser would lose it" {
  set_time_limit(3m)
  tab = open_tab("/")
  tab.click("Gather all")
  tab.run_random_steps(20)
  expect TabStorageArea.all.filter(area => not tab.stored_keys(area).is_empty()) == [:unsent]
}
