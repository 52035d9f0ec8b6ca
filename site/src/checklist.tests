import random
import test_tabs { BrowserTab, css, open_tab }
import ./helpers { add, at, blank_plan, put }
import ./tab_helpers { tab_with }

with test_tabs

fn routes(tab: BrowserTab, title: Str) -> Text {
  tab.type(css("main input"), title)
  tab.texts(css(".route")).join(" | ")
}

test "the checklist follows each item through each edition" {
  tab = open_tab("/")
  tab.click("Checklist")
  expect routes(tab, "Valley line") == "1 → 6 | 1 → 6 | 1 → 6 | 1 → 6 | 1 → 6"
  expect routes(tab, "Garage") == "– | – | 7 | Missing (flagged) | –"
  expect routes(tab, "Mill flats") == "– | – | 4 → ? (flagged) | – | –"
  expect routes(tab, "Fun run") == "– | – | – | – | 7, 8 (flagged)"
}

// Whether each route lies within its cell, with nothing cut from it or from the cell.
fn are_routes_whole(tab: BrowserTab) -> Bool {
  cells = tab.bounding_boxes(css("td:has(.route)"))
  for index, route in tab.bounding_boxes(css(".route")) {
    cell = cells[index]
    if route.x < cell.x or route.x + route.width > cell.x + cell.width { return false }
    if route.y < cell.y or route.y + route.height > cell.y + cell.height { return false }
  }

  not tab.overflows_horizontally(css("td:has(.route), .route"))
}

test "a three-part story shows the page that it ends on, on any screen and in print" {
  set_time_limit(2m)
  (tab, title) = (open_tab("/"), "Valley line to reopen after 58 years")
  tab.click("Edit {title}")
  tab.type("Length", "Continued twice")
  tab.click("Save")
  tab.click("Place {title} (ending)")
  tab.click(css("#slot-7-1"))
  tab.click("Checklist")
  expect routes(tab, title) == List.filled(5, "1 → 6 → 8").join(" | ")
  tab.resize(1920, 1080)
  expect are_routes_whole(tab)
  tab.resize(390, 800)
  expect are_routes_whole(tab)
  tab.resize(718, 1000)
  tab.set_printing(true)
  expect are_routes_whole(tab)
}

// The first story is right, and the others' parts are missing, repeated or out of order.
fn plan_with_long_routes() -> Plan {
  var plan = blank_plan(36), rng = random.new(1)
  plan.town_names[0] = "Ashby-under-the-Water-Meadows and Little Wend"
  right = add(edit plan, :story, all_towns, parts: 3)
  for part in 0..3 {
    put(edit plan, at(12 * part + 11, 4), all_towns, right, part: part)
  }

  for repeats in 0..4 {
    story = add(edit plan, :story, all_towns, parts: 3)
    for _ in 0..1 + repeats * 10 {
      put(edit plan, at(rng.below(36), repeats), [rng.below(5)], story, part: rng.below(3))
    }
  }

  plan
}

test "every page number is shown, flagged or not, at any width and in print" {
  set_time_limit(2m)
  tab = tab_with(plan_with_long_routes())
  tab.click("Checklist")
  expect tab.count(css(".route", text: "12 → 24 → 36")) == 5
  for is_printing in [false, true] {
    tab.set_printing(is_printing)
    for width in [320, 390, 600, 718, 761, 1121, 1920] {
      tab.resize(width, 2000)
      expect tab.count(css(".route")) == 25 and are_routes_whole(tab)

      // Paper can't be scrolled sideways, and it's wider than a phone.
      if is_printing and width >= 600 {
        expect not tab.overflows_horizontally(css("html, .checklist"))
      }
    }
  }
}
