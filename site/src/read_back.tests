// No claim says what a view draws, so these read generated plans back from the page.
import json
import test_tabs { BrowserTab, css, open_tab }
import ./helpers { at }
import ./items { Piece }
import ./model { editions, random_plan }
import ./pages { Page }
import ./plan { Plan, Spot }
import ./tab_helpers { figures, saved_in, store_in, tab_with }
import ./towns { Town }

with test_tabs

// The plan's pages, with two slots swapped in some towns.
fn swapped(take pages: List<Page>, a: Spot, b: Spot, towns: [Town]) -> List<Page> {
  for town in towns {
    held = pages[a.page].slots[a.slot].pieces[town]
    pages[a.page].slots[a.slot].pieces[town] = pages[b.page].slots[b.slot].pieces[town]
    pages[b.page].slots[b.slot].pieces[town] = held
  }

  pages
}

// Reads a name such as "Page 2, Top right".
fn spot_called(name: Str) -> Spot {
  slots: List<Text> = ["Top left", "Top right", "Middle left", "Middle right", "Banner"]
  at(
    (name[5..6].to_int() else panic("a page number")) - 1,
    slots.find(name[8..]) else panic("a slot's name"),
  )
}

test "each edition shows its own items and turn lines, and shares the pages that read the same" {
  set_time_limit(2m)
  plan = random_plan(each(0..16))
  tab = tab_with(plan)
  for page in 0..4 {
    expect tab.texts(css("#page-{page} .versions .towns")).map(text => text.replace(" ", ""))
      == model.versions(plan, page)
        .map(version => version.map(town => "ABCDE"[town..town + 1]).join(""))
  }

  plates = List.filled_by(4, page => model.plates(plan, page))
  common = List.filled_by(4, page => model.versions(plan, page).size).count(size => size == 1)
  expect tab.texts(css(".plate-count")) == plates.map(count => count.with_noun("plate", "plates"))
  expect figures(tab)[..2] == ["{plates.sum()}", "{common} of 4"]

  for town in editions {
    tab.click(plan.town_names[town])
    expect tab.texts(css(".page :is(.headline, .turn)"))
      == List.filled_by(4, page => model.printed(plan, page, town)).flatten()
  }
}

test "the list of flags names an item with a town just when it's wrong there" {
  set_time_limit(2m)
  seed = each(0..16)
  plan = if each(false, true) { model.confined(random_plan(seed)) } else { random_plan(seed) }
  tab = tab_with(plan)
  (titles, sentences) = (tab.texts(css(".problem h3")), tab.texts(css(".problem p")))
  expect figures(tab)[2] == "{titles.size}"
  for id, item in plan.items {
    var said = ""
    for index, title in titles {
      if title == item.title { said.add(sentences[index]) }
    }

    expect editions.filter(
      town => said.contains(plan.town_names[town]) or said.contains("all towns")
    ) == editions.filter(town => model.is_wrong(plan, id, item, town))
  }
}

test "Apply makes the swaps that its suggestion lists, and saves the plates that it said" {
  set_time_limit(2m)
  plan = random_plan(each(10..16))
  tab = tab_with(plan)
  count = tab.count(css(".suggestion"))
  expect count > 0
  for number in 1..=count {
    note = ".suggestion:nth-child({number})"
    var pages = copy plan.pages
    for pair in tab.texts(css("{note} small")).chunks(2) {
      pages = swapped(pages, spot_called(pair[0]), spot_called(pair[1]), editions)
    }

    promise = tab.texts(css("{note} h3"))[0]
    tab.click("Apply suggestion {number}")
    after = saved_in(tab)
    expect after.pages == pages and after.items == plan.items

    fewer = List.filled_by(4, page => model.plates(plan, page) - model.plates(after, page)).sum()
    expect if fewer == 0 {
      not promise.contains("plate")
    } else {
      promise.starts_with("{fewer} plate")
    }

    tab.click("Undo")
    expect saved_in(tab) == plan
  }
}

test "a swap changes the edition that's shown and no other, or else all five" {
  set_time_limit(2m)
  plan = random_plan(each(0, 15))
  tab = tab_with(plan)
  for key in 0..=5 {
    tab.press("{key}")
    tab.click(css("#slot-0-3"))
    tab.click("Swap with another slot")
    tab.click(css("#slot-3-1"))
    shown: List<Town> = if key == 0 { editions } else { [key - 1] }
    expect saved_in(tab).pages == swapped(plan.pages, at(0, 3), at(3, 1), shown)
    tab.click("Undo")
  }
}

test "a piece is placed in the edition that's shown and no other" {
  set_time_limit(2m)
  plan = random_plan(0)
  tab = tab_with(plan)
  for town in editions {
    tab.click(plan.town_names[town])
    tab.click("Place Item 3")
    tab.click(css("#slot-0-3"))
    var pages = copy plan.pages
    pages[0].slots[3].pieces[town] = Piece { item: 3 }
    expect saved_in(tab).pages == pages
    tab.click("Undo")
  }
}

test "Take off is for the edition that's shown and no other, or else for all the towns on its row" {
  set_time_limit(2m)
  var plan = random_plan(0)
  plan.assign(at(0, 0), [0, 2, 3], Piece { item: 3 })
  plan.assign(at(0, 0), [1], Piece { item: 4 })
  tab = tab_with(plan)

  // The first slot is divided, with a hole, and the other is the same in all five towns.
  (slot, key) = (each(0, 3), each(0..=5))
  held = plan.pages[0].slots[slot].pieces
  shown: List<Town> = if key == 0 { editions } else { [key - 1] }
  rows = shown.filter(town => held[town] is not none).group_by(town => held[town]).values()
  label = if key == 0 { "Take off" } else { "Take off in {plan.town_names[key - 1]}" }
  tab.press("{key}")
  tab.click(css("#slot-0-{slot}"))
  expect tab.texts(css(".occupants button")) == rows.map(_ => "{label}")
  for towns in rows {
    var pages = saved_in(tab).pages
    for town in towns { pages[0].slots[slot].pieces[town] = none }

    tab.click(css(".occupants li:has(.town-{towns[0]}) button"))
    expect saved_in(tab).pages == pages
  }
}

test "the checklist has each item's pages in each edition, and marks those that are wrong" {
  set_time_limit(2m)
  tab = open_tab("/")
  tab.resize(1400, 1500)
  tab.click("Checklist")
  for seed in 10..16 {
    plan = random_plan(seed)
    store_in(tab, plan)
    for id, item in plan.items {
      tab.type(css("main input"), item.title)
      cells = tab.texts(css(".route"))
      expect cells.map(cell => cell.contains("flagged"))
        == editions.map(town => model.is_wrong(plan, id, item, town))
      for town in editions {
        numbers =
          List.filled_by(item.parts, part => model.pages_with(plan, id, part, town)).flatten()
        expect cells[town].bytes.filter_map(byte => byte.to_digit(10)).map(digit => Int(digit))
          == numbers
      }
    }
  }
}
