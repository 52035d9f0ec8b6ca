import random
import test_tabs { BoundingBox, BrowserTab, css, open_tab, wait }
import ./sample { sample_plan }
import ./tab_helpers { figures, is_untouched, on_page }

with test_tabs

test "an ending is picked up and put on a later page, and the story leads to it" {
  tab = open_tab("/")
  expect tab.texts(css(".slip-name")) == ["Mill flats approved (ending)", "Dray's Garage"]
  tab.click("Place Mill flats approved (ending)")
  tab.hover(css("#slot-1-2"))
  expect tab.texts(css(".hand-bar p")) == [
    "Put “Mill flats approved (ending)” in Page 2, Foot left, for Colne.",
    "Plates go from 46 to 47.",
    "New flag on “Bin days change”: Missing in Colne.",
    "New flag on “Mill flats approved”: Its ending must be on a later page than its start in Colne.",
  ]
  tab.click(css("#slot-5-2"))
  expect tab.texts(css(".turn"))
    == ["Turn to page 6", "Turn to page 6", "From page 1", "From page 4"]
  expect figures(tab) == ["47", "1 of 8", "2"]
  expect tab.count(css(".hand-bar, dialog")) == 0
}

test "an ad that's picked up in another town's edition still goes where it was sold" {
  tab = open_tab("/")
  tab.click("Ashby")
  tab.click("Find a slot for Dray's Garage")
  tab.click(css("#slot-6-3"))
  expect tab.count(css(`#slot-6-3 .band.ad [aria-label="Colne and Dunmore"]`)) == 1
}

test "a swap made in one edition leaves the others alone" {
  tab = open_tab("/")
  tab.click("Colne")
  tab.click(css("#slot-1-2"))
  tab.click("Swap with another slot")
  tab.click(css("#slot-1-3"))
  expect tab.texts(css("#slot-1-2 .headline")) == ["Wend Water"]
  tab.press("0")
  expect tab.texts(css("#slot-1-2 .headline")) == ["Bin days change", "Wend Water"]
  expect figures(tab) == ["47", "2 of 8", "3"]
}

test "Escape, a second click and Undo each drop what's held" {
  tab = open_tab("/")
  tab.click("Apply suggestion 1")
  for way in 0..3 {
    tab.click("Place Dray's Garage")
    expect tab.count(css(".hand-bar")) == 1
    match way {
      0 => tab.press("escape")
      1 => tab.click("Place Dray's Garage")
      else => tab.click("Undo")
    }

    expect tab.count(css(".hand-bar")) == 0
  }
}

test "the slot that Tab reaches isn't hidden by the bar that says what would go in it" {
  tab = open_tab("/")
  tab.resize(1400, 800)
  tab.click("Place Mill flats approved (ending)")
  tab.focus(css("#slot-0-0"))
  for _ in 0..3 { tab.press("tab") }

  expect tab.is_focused(css("#slot-0-3"))
  expect not tab.bounding_box(css("#slot-0-3")).overlaps(tab.bounding_box(css(".hand-bar")))
}

test "no bar covers the focused slot, going either way through the pages on any screen" {
  set_time_limit(3m)
  tab = open_tab("/")
  tab.resize(each(1400, 900, 390), 800)
  tab.click("Place Mill flats approved (ending)")
  tab.focus(css("#slot-0-0"))
  for key in ["tab", "shift+tab"] {
    for _ in 0..36 {
      tab.press(key)
      if tab.count(css(".slot:focus")) == 0 { continue }
      slot = tab.bounding_box(css(".slot:focus"))
      expect not tab.bounding_boxes(css(".hand-bar, .editions")).any(bar => bar.overlaps(slot))
    }
  }
}

test "the preview is for the focused slot, even as other slots scroll under a resting mouse" {
  set_time_limit(2m)
  tab = open_tab("/")
  tab.resize(1400, 800)
  tab.click("Place Mill flats approved (ending)")
  tab.point_at(css("#slot-1-0"), 20.0, 20.0)
  tab.focus(css("#slot-0-0"))
  for _ in 0..24 {
    tab.press("tab")
    wait(200ms)
    expect tab.count(css(".slot:focus:not(.aimed)")) == 0
  }
}

fn move_to(tab: BrowserTab, point: (F64, F64)) {
  (x, y) = on_page(tab, point.0, point.1)
  tab.point_at(css("html"), x, y)
}

fn middle_of(box: BoundingBox) -> (F64, F64) { (box.x + box.width / 2.0, box.y + box.height / 2.0) }

fn glide(tab: BrowserTab, from: (F64, F64), to: (F64, F64)) {
  for step in 1..=12 {
    share = F64(step) / 12.0
    move_to(tab, (from.0 + (to.0 - from.0) * share, from.1 + (to.1 - from.1) * share))
  }
}

fn click_here(tab: BrowserTab) {
  tab.pointer_down()
  tab.pointer_up()
}

fn tap_at(tab: BrowserTab, point: (F64, F64)) {
  (x, y) = on_page(tab, point.0, point.1)
  tab.finger_down(css("html"), x, y)
  tab.finger_up()
}

test "going to Cancel in a straight line, and clicking, puts back what's held" {
  set_time_limit(3m)
  tab = open_tab("/")
  (width, height) = each((1366, 768), (1280, 720))
  tab.resize(width, height)
  for scroll in [0.0, 300.0, 200.0] {
    tab.scroll_by(css("main"), 0.0, scroll)
    for is_swap in [false, true] {
      if is_swap { tab.click(css("#slot-1-1")) }
      opener = if is_swap { "Swap with another slot" } else { "Place Dray's Garage" }
      start = middle_of(tab.bounding_box(opener))
      tab.click(opener)
      glide(tab, start, middle_of(tab.bounding_box("Cancel")))
      click_here(tab)
      expect tab.count(css(".hand-bar")) == 0 and is_untouched(tab)
    }
  }
}

test "a click or a tap on the bar's words leaves the item held" {
  set_time_limit(2m)
  tab = open_tab("/")
  is_phone = each(false, true)
  if is_phone { tab.resize(390, 800) } else { tab.resize(1366, 768) }
  tab.click("Place Dray's Garage")
  words = middle_of(tab.bounding_box(css(".instruction")))
  if is_phone {
    tap_at(tab, words)
  } else {
    move_to(tab, words)
    click_here(tab)
  }

  expect tab.texts(css(".hand-bar p")) == ["Choose a slot for “Dray's Garage”."]
  expect is_untouched(tab)
}

fn hold_something(tab: BrowserTab, is_swap: Bool) {
  if is_swap { tab.click(css("#slot-3-0")) }
  tab.click(if is_swap { "Swap with another slot" } else { "Place Mill flats approved (ending)" })
}

// It keeps clear of the box's edges and its round corners.
fn somewhere_in(box: BoundingBox, edit rng: random.Rng) -> (F64, F64) {
  (box.x + 4.0 + rng.float() * (box.width - 8.0), box.y + 4.0 + rng.float() * (box.height - 8.0))
}

test "wherever the mouse has been, Cancel stays put, and a press on the bar changes nothing" {
  set_time_limit(3m)
  (width, height, is_swap) = each((1366, 768, false), (900, 600, true), (390, 800, true))
  var rng = random.new(width)
  tab = open_tab("/")
  tab.resize(width, height)
  hold_something(tab, is_swap)
  cancel = tab.bounding_box("Cancel")
  whole = BoundingBox { x: 0.0, y: 0.0, width: F64(width), height: F64(height) }
  for _ in 0..12 {
    tab.scroll_by(css(".editions"), 0.0, rng.float() * 200.0 - 60.0)
    move_to(tab, somewhere_in(whole, edit rng))
    expect tab.bounding_box("Cancel") == cancel

    // The designer picks a point on the bar as it is, and passes over something else on the way.
    point = somewhere_in(tab.bounding_box(css(".hand-bar")), edit rng)
    if cancel.overlaps(BoundingBox {
      x: point.0 - 2.0,
      y: point.1 - 2.0,
      width: 4.0,
      height: 4.0,
    }) {
      continue
    }

    move_to(tab, somewhere_in(whole, edit rng))
    if rng.below(2) == 0 {
      tap_at(tab, point)
    } else {
      move_to(tab, point)
      click_here(tab)
    }

    expect is_untouched(tab) and tab.bounding_box("Cancel") == cancel
  }
}

test "a tap just above the bar places the item, though its preview would reach that far" {
  set_time_limit(2m)
  tab = open_tab("/")
  tab.resize(390, 800)
  hold_something(tab, false)
  edge = tab.bounding_box(css(".hand-bar")).y
  tab.scroll_by(css(".editions"), 0.0, tab.bounding_box(css("#slot-2-2")).y + 20.0 - edge)
  tap_at(tab, (40.0, edge - 10.0))
  expect tab.texts(css("#slot-2-2 .headline"))
    == ["Lost ring found in a leek", "Mill flats approved"]
}

test "on any screen but a phone's, the bar hides no slot" {
  set_time_limit(2m)
  tab = open_tab("/")
  hold_something(tab, true)
  for width in [761, 1120, 1121, 1920] {
    tab.resize(width, 720)
    expect not tab.bounding_box(css(".hand-bar")).overlaps(tab.bounding_box(css("main")))
  }
}

test "every slot can be brought clear of the bar, where it's previewed in full" {
  set_time_limit(3m)
  tab = open_tab("/")
  (width, height) = each((1280, 720), (390, 800))
  tab.resize(width, height)
  hold_something(tab, true)
  for index, page in sample_plan().pages {
    for slot in 0..page.slots.size {
      tab.hover(css("#slot-{index}-{slot}"))
      expect tab.has_text(css(".instruction"), "with Page {index + 1},")
      bar = tab.bounding_box(css(".hand-bar"))
      for line in tab.bounding_boxes(css(".hand-bar p")) {
        expect bar.y < line.y and line.y + line.height < bar.y + bar.height
      }
    }
  }

  tab.scroll_by(css(".editions"), 0.0, 9000.0)
  expect not tab.bounding_box(css("#page-7")).overlaps(tab.bounding_box(css(".hand-bar")))
}

test "the second click of a double one doesn't choose the slot that has come under it" {
  set_time_limit(2m)
  tab = open_tab("/")
  tab.resize(390, 800)
  opener = each("Place Dray's Garage", "Find a slot for Dray's Garage", "Swap with another slot")
  if opener == "Swap with another slot" { tab.click(css("#slot-1-2")) }
  tab.double_click(opener)
  expect is_untouched(tab)
}
