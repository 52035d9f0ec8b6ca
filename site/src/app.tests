import test_tabs { css, open_tab }
import ./helpers { blank_plan }
import ./tab_helpers { choose_in_menu, figures, store_in, tab_with }

with test_tabs

test "the sample's figures, and each page's versions and plates" {
  tab = open_tab("/")
  expect tab.texts(css("#plates-figure dd")) == ["46", "20 if all were shared, 100 if none"]
  expect figures(tab)[1] == "2 of 8"
  expect tab.texts(css(".plate-count")) == [
    "4 plates", "2 plates", "8 plates", "5 plates", "2 plates", "1 plate", "12 plates", "12 plates",
  ]
  expect tab.texts(css("#page-7 .versions .towns")).map(text => text.replace(" ", ""))
    == ["ABC", "D", "E"]
}

test "the local slots, the color pages and the flagged items are marked" {
  tab = open_tab("/")
  expect tab.texts(css(".slot.local .slot-name"))
    == ["Side", "Foot right", "Top left", "Center", "Middle right", "Lead", "Foot left"]
  expect tab.texts(css(".page:has(.inks.color) .folio")) == ["1", "3", "7", "8"]
  expect tab.texts(css(".items .flagged .item-title"))
    == ["Mill flats approved", "Fun run record", "Dray's Garage"]
}

test "a local slot shows every town's item, or one edition's" {
  tab = open_tab("/")
  expect tab.texts(css("#slot-1-1 .headline")) == ["Bypass inquiry opens", "Ferry fares frozen"]
  expect tab.attribute(css("#slot-1-1 .towns", text: "AB"), "aria-label") == "Ashby and Brackwell"
  tab.click("Colne")
  expect tab.texts(css("#slot-1-1 .headline")) == ["Ferry fares frozen"]
  tab.click("All editions")
  expect tab.count(css("#slot-1-1 .headline")) == 2
}

test "continuations say where they lead, and flagged items stand out" {
  tab = open_tab("/")
  expect tab.texts(css(".turn")) == ["Turn to page 6", "Turns nowhere", "From page 1"]
  expect tab.texts(css(".band.flagged .headline"))
    == ["Mill flats approved", "Fun run record", "Fun run record"]
  tab.click("Ashby")
  expect tab.count(css(".band.flagged")) == 0
}

test "each view and dialog fits a phone" {
  set_time_limit(2m)
  tab = open_tab("/")
  tab.resize(390, 800)
  for view_name in ["Checklist", "Plates", "Pages"] {
    tab.click(view_name)
    expect not tab.overflows_horizontally(css("html"))
  }

  for opener in ["Versions and setup of page 4", "New item", css("#slot-3-0")] {
    tab.click(opener)
    expect not tab.overflows_horizontally(css("dialog"))
    tab.click("Close")
  }
}

test "random clicking and typing never breaks the page" {
  set_time_limit(3m)
  open_tab("/").run_random_steps(60)
}

test "every view copes with a paper that has no pages" {
  tab = tab_with(blank_plan(1))
  tab.click("Versions and setup of page 1")
  tab.click("Delete page")
  expect figures(tab) == ["0", "0 of 0", "0"]
  tab.click("Plates")
  expect tab.is_visible("There are no pages yet.")
}

test "a plan that the browser already has is kept, with a warning until its names are mended" {
  var plan = blank_plan(1)
  plan.town_names[4] = "a"
  for town in 0..2 {
    plan.add_item(Item { kind: :story, title: "Fair", towns: [town] })
  }

  tab = open_tab("/")
  expect tab.count(css("#misnamed")) == 0
  store_in(tab, plan)
  tab.reload()
  expect figures(tab) == ["1", "1 of 1", "2"]
  expect tab.has_text(css("#misnamed"), "Two towns have the same name.")

  choose_in_menu(tab, "Title and towns")
  tab.type("Town 5", "E")
  tab.click("Save")
  expect tab.has_text(css("#misnamed"), "Two items are called “Fair”.")

  tab.click(css(".items li:last-child button.icon"))
  tab.type("Headline", "Fete")
  tab.click("Save")
  expect tab.count(css("#misnamed")) == 0
}
