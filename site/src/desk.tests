import json
import test_tabs { TabStorageArea, css, open_tab }
import ./helpers { blank_plan }

with test_tabs

// Of the areas for text, only :unsent is copied to disk at each write.
test "whatever is done, the page stores nothing where a crash of the browser would lose it" {
  set_time_limit(3m)
  tab = open_tab("/")
  tab.click("Gather all")
  tab.run_random_steps(20)
  expect TabStorageArea.all.filter(area => not tab.stored_keys(area).is_empty()) == [:unsent]
}

test "a plan that an older release kept opens, and doesn't come back once it has been changed" {
  tab = open_tab("/")
  tab.store(:local, "plan", json.encode(blank_plan(2)))
  tab.reload()
  expect tab.count(css(".page")) == 2
  tab.click("Add a page")
  tab.reload()
  expect tab.count(css(".page")) == 3

  tab.store(:unsent, "plan", "\{")
  tab.reload()
  expect tab.count(css("#unreadable")) == 1 and tab.count(css(".page")) == 8
}

test "the designer is told if an older release's plan can't be read, until there's a newer one" {
  tab = open_tab("/")
  tab.store(:local, "plan", "\{")
  tab.reload()
  expect tab.count(css("#unreadable")) == 1
  tab.click("Add a page")
  expect tab.count(css("#unreadable")) == 0 and tab.stored(:local, "plan") == "\{"
}

test "the browser asks before it leaves changes that it couldn't keep, and only then" {
  tab = open_tab("/")
  tab.set_storage_full(true)
  tab.click("Gather all")
  tab.reload()
  expect tab.browser_messages() == ["Leave site?"]

  tab.click("Apply suggestion 1")
  tab.set_storage_full(false)
  tab.click("Apply suggestion 1")
  tab.reload()
  expect tab.browser_messages() == ["Leave site?"]
  expect tab.texts(css("#plates-figure dd"))[0] == "34"
}
