import json
import test_tabs { BrowserTab, TabStorageArea, css, open_tab }
import ./helpers { blank_plan }

with test_tabs

// Of the areas for text, only :unsent is copied to disk at each write.
test "whatever is done, the page stores nothing where a crash of the browser would lose it" {
  set_time_limit(3m)
  tab = open_tab("/")
  tab.click("Gather all")
  tab.run_random_steps(20)
  expect TabStorageArea.all.filter(area => not tab.stored_keys(area).is_empty()) == [:unsent]
}

test "a plan that an older release kept opens, and doesn't come back once it has been changed" {
  tab = open_tab("/")
  tab.store(:local, "plan", json.encode(blank_plan(2)))
  tab.reload()
  expect tab.count(css(".page")) == 2
  tab.click("Add a page")
  tab.reload()
  expect tab.count(css(".page")) == 3

  tab.store(:unsent, "plan", "\{")
  tab.reload()
  expect tab.count(css("#unreadable")) == 1 and tab.count(css(".page")) == 8
}

test "the designer is told if an older release's plan can't be read, until there's a newer one" {
  tab = open_tab("/")
  tab.store(:local, "plan", "\{")
  tab.reload()
  expect tab.count(css("#unreadable")) == 1
  tab.click("Add a page")
  expect tab.count(css("#unreadable")) == 0 and tab.stored(:local, "plan") == "\{"
}

test "the browser asks before it leaves changes that it couldn't keep, and only then" {
  tab = open_tab("/")
  tab.set_storage_full(true)
  tab.click("Gather all")
  tab.reload()
  expect tab.browser_messages() == ["Leave site?"]

  tab.click("Apply suggestion 1")
  tab.set_storage_full(false)
  tab.click("Apply suggestion 1")
  tab.reload()
  expect tab.browser_messages() == ["Leave site?"]
  expect tab.texts(css("#plates-figure dd"))[0] == "34"
}

fn pages_and_plates(tab: BrowserTab) -> (Int, Text) {
  (tab.count(css(".page")), tab.texts(css("#plates-figure dd"))[0])
}

fn is_asking(tab: BrowserTab) -> Bool { tab.count(css("#conflict")) == 1 }

// The first tab adds a page that it can't save, the second gathers, and the first adds another.
fn tabs_at_odds() -> (BrowserTab, BrowserTab) {
  (one, two) = (open_tab("/"), open_tab("/"))
  one.set_storage_full(true)
  one.click("Add a page")
  one.set_storage_full(false)
  two.click("Gather all")
  one.click("Add a page")
  (one, two)
}

test "a tab that couldn't save leaves another's work alone, until one plan is chosen for both" {
  (one, two) = tabs_at_odds()
  expect pages_and_plates(two) == (8, "29")
  two.reload()
  expect pages_and_plates(two) == (8, "29") and pages_and_plates(one) == (10, "48")
  expect is_asking(one) and not is_asking(two)

  keeps_own = each(false, true)
  one.click(if keeps_own { "Keep this tab's plan" } else { "Take the other tab's plan" })
  chosen: (Int, Text) = if keeps_own { (10, "48") } else { (8, "29") }
  expect pages_and_plates(one) == chosen and pages_and_plates(two) == chosen
  expect one.count(css(".storage-trouble")) == 0
  one.reload()
  expect pages_and_plates(one) == chosen and one.browser_messages() == []
}
