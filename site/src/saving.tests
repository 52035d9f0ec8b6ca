import json
import random
import test_tabs { BrowserTab, TabStorageArea, css, open_tab }
import ./helpers { blank_plan }
import ./tab_helpers { choose_in_menu, figures, saved_in, store_in }

with test_tabs

// Of the areas for text, only :unsent is copied to disk at each write.
test "whatever is done, the page stores nothing where a crash of the browser would lose it" {
  set_time_limit(3m)
  tab = open_tab("/")
  tab.click("Gather all")
  tab.run_random_steps(20)
  expect TabStorageArea.all.filter(area => not tab.stored_keys(area).is_empty()) == [:unsent]
}

test "a plan that an older release kept opens, and doesn't come back once it has been changed" {
  tab = open_tab("/")
  tab.store(:local, "plan", json.encode(blank_plan(2)))
  tab.reload()
  expect tab.count(css(".page")) == 2
  tab.click("Add a page")
  tab.reload()
  expect tab.count(css(".page")) == 3

  tab.store(:unsent, "plan", "\{")
  tab.reload()
  expect tab.count(css("#unreadable")) == 1 and tab.count(css(".page")) == 8
}

test "the designer is told if an older release's plan can't be read, until there's a newer one" {
  tab = open_tab("/")
  tab.store(:local, "plan", "\{")
  tab.reload()
  expect tab.count(css("#unreadable")) == 1
  tab.click("Add a page")
  expect tab.count(css("#unreadable")) == 0 and tab.stored(:local, "plan") == "\{"
}

test "a tab follows an older release's saves, until this release has saved" {
  tab = open_tab("/")
  tab.store(:local, "plan", json.encode(blank_plan(2)))
  expect tab.count(css(".page")) == 2
  tab.click("Add a page")
  tab.store(:local, "plan", json.encode(blank_plan(5)))
  expect tab.count(css(".page")) == 3 and not tab.is_disabled("Undo")
}

test "text that can't be read stays in storage after the next change" {
  tab = open_tab("/")
  tab.store(:unsent, "plan", "\{")
  tab.reload()
  tab.click("Add a page")
  expect saved_in(tab).pages.size == 9 and tab.stored(:unsent, "plan.unread") == "\{"
}

test "a tab keeps its plan if another stores what it can't read, and asks at its next change" {
  tab = open_tab("/")
  tab.click("Add a page")
  tab.store(:unsent, "plan", "\{")
  expect tab.count(css(".page")) == 9 and tab.count(css("#unreadable")) == 1
  tab.click("Undo")
  expect is_asking(tab) and tab.stored(:unsent, "plan") == "\{"
}

test "the browser asks before it leaves changes that it couldn't keep, and only then" {
  tab = open_tab("/")
  tab.set_storage_full(true)
  tab.click("Gather all")
  tab.reload()
  expect tab.browser_messages() == ["Leave site?"]

  tab.click("Apply suggestion 1")
  tab.set_storage_full(false)
  tab.click("Apply suggestion 1")
  tab.reload()
  expect tab.browser_messages() == ["Leave site?"]
  expect figures(tab)[0] == "34"
}

test "a change that's only waiting to be stored brings no warning" {
  tab = open_tab("/")
  always(() => tab.count(css(".storage-trouble")) == 0, () => tab.click("Add a page"))
  expect saved_in(tab).pages.size == 9
}

fn pages_and_plates(tab: BrowserTab) -> (Int, Text) { (tab.count(css(".page")), figures(tab)[0]) }

fn is_asking(tab: BrowserTab) -> Bool { tab.count(css("#conflict")) == 1 }

// The first tab adds a page that it can't save, the second gathers, and the first adds another.
fn tabs_at_odds() -> (BrowserTab, BrowserTab) {
  (one, two) = (open_tab("/"), open_tab("/"))
  one.set_storage_full(true)
  one.click("Add a page")
  one.set_storage_full(false)
  two.click("Gather all")
  one.click("Add a page")
  (one, two)
}

test "a tab that couldn't save leaves another's work alone, until one plan is chosen for both" {
  (one, two) = tabs_at_odds()
  expect pages_and_plates(two) == (8, "29")
  two.reload()
  expect pages_and_plates(two) == (8, "29") and pages_and_plates(one) == (10, "48")
  expect is_asking(one) and not is_asking(two)

  keeps_own = each(false, true)
  one.click(if keeps_own { "Keep this tab's plan" } else { "Take the other tab's plan" })
  chosen: (Int, Text) = if keeps_own { (10, "48") } else { (8, "29") }
  expect pages_and_plates(one) == chosen and pages_and_plates(two) == chosen
  expect one.count(css(".storage-trouble")) == 0
  one.reload()
  expect pages_and_plates(one) == chosen and one.browser_messages() == []
}

test "a copy of the unsaved plan can be saved before choosing, and leaving still asks" {
  (one, two) = tabs_at_odds()
  one.click("Save a copy of this tab's")
  expect json.decode<Plan>(one.downloads()[0].text()).pages.size == 10 and is_asking(one)
  one.reload()
  expect one.browser_messages() == ["Leave site?"] and pages_and_plates(two) == (8, "29")
}

test "a save that this tab didn't hear of, or can't read, isn't replaced unasked either" {
  theirs = each(json.encode(blank_plan(2)), "\{")
  tab = open_tab("/")
  tab.set_storage_full(true)
  tab.click("Add a page")
  tab.set_storage_full(false)
  tab.store(:unsent, "plan", theirs, is_heard: false)
  tab.click("Add a page")
  expect is_asking(tab) and tab.stored(:unsent, "plan") == theirs
}

test "storage that has been cleared to make room isn't taken for another tab's work" {
  tab = open_tab("/")
  tab.click("Add a page")
  tab.set_storage_full(true)
  tab.click("Add a page")
  tab.set_storage_full(false)
  tab.store(:unsent, "plan", none)
  tab.click("Add a page")
  expect tab.count(css(".storage-trouble")) == 0
  tab.reload()
  expect tab.count(css(".page")) == 11
}

test "if the other tab's plan is cleared away, there's no choice left, but still a warning" {
  (one, _) = tabs_at_odds()
  one.store(:unsent, "plan", none)
  expect not is_asking(one) and one.count(css("#unsaved")) == 1
  one.click("Add a page")
  expect one.count(css(".storage-trouble")) == 0 and saved_in(one).pages.size == 11
}

test "a tab with nothing unsaved goes back to the sample if storage is cleared" {
  tab = open_tab("/")
  tab.click("Add a page")
  tab.store(:unsent, "plan", none)
  expect tab.count(css(".page")) == 8 and tab.is_disabled("Undo")
}

// What a tab should have. Each change gives the plan a new title, which stands for it here.
data TabModel {
  title: Text = "Test",
  earlier: List<Text> = [],
  is_unsaved: Bool = false,
  is_asking: Bool = false,
}

data BrowserModel { tabs: List<TabModel>, stored: Text = "Test", is_full: Bool = false }

fn BrowserModel.try_saving(edit self, saver: Size) {
  // A plan that's already stored takes no room, and is no news to the other tabs.
  lacks_room = @is_full and @tabs[saver].title != @stored
  @tabs[saver].is_unsaved = lacks_room or @tabs[saver].is_asking
  if @tabs[saver].is_unsaved or @tabs[saver].title == @stored { return }
  @stored = @tabs[saver].title
  for other in 0..@tabs.size {
    if @tabs[other].is_unsaved {
      @tabs[other].is_asking = true
    } else if other != saver {
      @tabs[other] = TabModel { title: @stored }
    }
  }
}

type Step = retitle | undo | toggle_storage | keep_own | take_other

// Takes the step in the browser and in its model, if the page should be offering it.
fn BrowserModel.step(edit self, step: Step, index: Size, tab: BrowserTab, title: Str) {
  match step {
    :retitle => {
      choose_in_menu(tab, "Title and towns")
      tab.type("Title", title)
      tab.click("Save")
      before = replace(edit @tabs[index].title, title)
      @tabs[index].earlier.push(before)
      @try_saving(index)
    }
    :undo => {
      @tabs[index].title = @tabs[index].earlier.pop() else return
      tab.click("Undo")
      @try_saving(index)
    }
    :toggle_storage => {
      @is_full = not @is_full
      tab.set_storage_full(@is_full)
    }
    :keep_own => if @tabs[index].is_asking {
      tab.click("Keep this tab's plan")
      @tabs[index].is_asking = false
      @try_saving(index)
    }
    :take_other => if @tabs[index].is_asking {
      tab.click("Take the other tab's plan")
      @tabs[index] = TabModel { title: @stored }
    }
  }
}

test "however three tabs take turns as storage fills and empties, none replaces work unasked" {
  set_time_limit(3m)
  var rng = random.new(each(0..8))
  tabs = List.filled_by(3, _ => open_tab("/"))
  store_in(tabs[0], blank_plan(0))
  var model = BrowserModel { tabs: List.filled(3, TabModel {}) }
  for number in 0..50 {
    (step, index) = (Step.all[rng.below(Step.all.size)], rng.below(3))
    model.step(step, index, tabs[index], "Title {number}")

    expect saved_in(tabs[0]).title == model.stored
    for at, expected in model.tabs {
      tab = tabs[at]
      expect tab.texts(css("h1")) == [expected.title] and is_asking(tab) == expected.is_asking
      expect (tab.count(css(".storage-trouble")) == 1) == expected.is_unsaved
      expect tab.is_disabled("Undo") == expected.earlier.is_empty()
    }
  }
}

test "the designer is told if the saved plan can't be read" {
  tab = open_tab("/")
  expect tab.count(css("#unreadable")) == 0
  tab.store(:unsent, "plan", "\{")
  tab.reload()
  expect tab.count(css("#unreadable")) == 1 and figures(tab)[0] == "46"
}

test "the designer is told when a change can't be saved" {
  tab = open_tab("/")
  tab.set_storage_full(true)
  tab.click("Apply suggestion 1")
  expect tab.count(css("#unsaved")) == 1 and figures(tab)[0] == "38"
  tab.set_storage_full(false)
  tab.click("Undo")
  expect tab.count(css("#unsaved")) == 0
}
