import test_tabs { BrowserTab, css, open_tab, wait }
import ./helpers { blank_plan }
import ./items { Item }
import ./tab_helpers { choose_in_menu, figures, store_in }
import ./towns { all_towns }

with test_tabs

fn open_text(tab: BrowserTab, text: Str) {
  tab.add_file("plan.json", "application/json", text.bytes)
  tab.type(css(`input[accept=".json"]`), "plan.json")
}

test "an empty issue keeps the pages, and isn't started unless that's confirmed" {
  tab = open_tab("/")
  choose_in_menu(tab, "Start an empty issue")
  tab.click("Cancel")
  expect figures(tab) == ["46", "2 of 8", "3"]
  choose_in_menu(tab, "Start an empty issue")
  tab.click("Start")
  expect figures(tab) == ["20", "8 of 8", "0"] and tab.count(css(".hole")) == 8
  expect tab.is_visible("There are none yet. Add a story or an ad, and say which towns it's for.")
  choose_in_menu(tab, "Load the sample")
  tab.click("Load")
  expect figures(tab) == ["46", "2 of 8", "3"]
}

test "the question before a plan is replaced says how another tab can lose it for good" {
  (one, two) = (open_tab("/"), open_tab("/"))
  choose_in_menu(two, "Start an empty issue")
  question = two.texts(css("dialog"))[0]
  two.click("Start")
  expect figures(one) == ["20", "8 of 8", "0"]
  expect question.contains("in every tab")

  one.click("Add a page")
  expect two.is_disabled("Undo")
  expect question.contains("or change the plan in another")
}

test "a saved copy opens in another browser, and a damaged one is refused" {
  tab = open_tab("/")
  tab.click("Gather all")
  choose_in_menu(tab, "Save a copy")
  saved = tab.downloads()[0].text()

  other = open_tab("/", browser: "other")
  open_text(other, saved.replace(`"item":1,`, `"item":999,`))
  expect other.is_visible("That file isn't a plan from Common Pages, so nothing has changed.")
  expect other.is_disabled("Undo")
  open_text(other, saved)
  other.click("Open")
  expect figures(other) == ["29", "5 of 8", "3"]
}

test "a file is refused, with the reason, if its names or towns couldn't have been typed in" {
  var twins = blank_plan(1), nameless = blank_plan(1)
  twins.town_names = ["Ashby", "Ashby", "Ashby", "Ashby", "Ashby"]
  nameless.town_names = ["", "", "", "", ""]

  var one_title = blank_plan(1), unsold = blank_plan(1)
  for town in all_towns {
    one_title.add_item(Item { kind: :story, title: "Fair", towns: [town] })
  }

  unsold.add_item(Item { kind: :ad, title: "Fair", towns: [] })

  tab = open_tab("/")
  for (plan, reason) in [
    (twins, "Two towns have the same name."),
    (nameless, "Every town needs a name."),
    (one_title, "Two items are called “Fair”."),
    (unsold, "“Fair” is for no town."),
  ] {
    open_text(tab, write_copy(plan))
    expect tab.is_visible("That file wasn't opened, so nothing has changed. {reason}")
    expect tab.count(css("dialog")) == 0 and figures(tab) == ["46", "2 of 8", "3"]
    wait(1m)
  }
}

test "towns with one name are refused in a file, and kept with a warning if stored" {
  var plan = blank_plan(1)
  twin = each("St  John's", "St John’s", "St Jo\u{200b}hn's")
  plan.town_names = ["St John's", twin, "C", "D", "E"]
  tab = open_tab("/")
  open_text(tab, write_copy(plan))
  expect tab.is_visible(
    "That file wasn't opened, so nothing has changed. Two towns have the same name."
  )

  store_in(tab, plan)
  tab.reload()
  expect figures(tab) == ["1", "1 of 1", "0"]
  expect tab.has_text(css("#misnamed"), "Two towns have the same name.")
}

test "the marks on ads sold in color outlast a reload, and saving and opening a copy" {
  marked = css(".band:has(.color-mark) .headline")
  tab = open_tab("/")
  for title in ["Pike's Bakery", "Dray's Garage"] {
    tab.click("Edit {title}")
    tab.click("Sold in color")
    tab.click("Save")
  }

  tab.reload()
  expect tab.texts(marked) == ["Pike's Bakery", "Dray's Garage"]
  choose_in_menu(tab, "Save a copy")

  other = open_tab("/", browser: "other")
  open_text(other, tab.downloads()[0].text())
  other.click("Open")
  expect other.texts(marked) == ["Pike's Bakery", "Dray's Garage"]
}

test "a wrong size and section are flagged until they're mended, and both outlast a copy" {
  flags: List<Text> = [
    "Sold as a strip ad, but runs in another size in all towns, on page 2.",
    "Sold for Sport, but runs in another section in all towns, on page 2.",
  ]
  tab = open_tab("/")
  tab.click("Edit Wend Water")
  tab.type("Size", "strip")
  tab.type("Section", "Sport")
  expect tab.texts(css(".effects .caution"))
    == flags.map(flag => "New flag on “Wend Water”: {flag}")
  tab.click("Save")
  tab.reload()
  expect figures(tab) == ["46", "2 of 8", "5"] and tab.texts(css(".problem p"))[..2] == flags

  tab.click("Edit Wend Water")
  tab.type("Size", "box")
  tab.type("Section", "news")
  tab.click("Save")
  expect figures(tab) == ["46", "2 of 8", "3"]
  tab.click("Edit Valley line to reopen after 58 years")
  tab.type("Section", "Front")
  tab.click("Save")
  tab.reload()
  choose_in_menu(tab, "Save a copy")

  other = open_tab("/", browser: "other")
  open_text(other, tab.downloads()[0].text())
  other.click("Open")
  for shown in [tab, other] {
    expect figures(shown) == ["46", "2 of 8", "3"]
    expect shown.texts(css(".items .place-mark")) == ["starts in Front", "box · news"]
  }
}
