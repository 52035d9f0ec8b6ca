import test_tabs { BoundingBox, BrowserTab, css, open_tab, wait }

with test_tabs

test "an ending is picked up and put on a later page, and the story leads to it" {
  tab = open_tab("/")
  expect tab.texts(css(".slip-name")) == ["Mill flats approved (ending)", "Dray's Garage"]
  tab.click("Place Mill flats approved (ending)")
  tab.hover(css("#slot-1-2"))
  expect tab.texts(css(".hand-bar p")) == [
    "Put “Mill flats approved (ending)” in Page 2, Foot left, for Colne.",
    "Plates go from 46 to 47.",
    "New flag on “Bin days change”: Missing in Colne.",
    "New flag on “Mill flats approved”: Its ending must be on a later page than its start in Colne.",
  ]
  tab.click(css("#slot-5-2"))
  expect tab.texts(css(".turn"))
    == ["Turn to page 6", "Turn to page 6", "From page 1", "From page 4"]
  expect tab.texts(css(".summary dt + dd")) == ["47", "1 of 8", "2"]
  expect tab.count(css(".hand-bar, dialog")) == 0
}

test "an ad that's picked up in another town's edition still goes where it was sold" {
  tab = open_tab("/")
  tab.click("Ashby")
  tab.click("Find a slot for Dray's Garage")
  tab.click(css("#slot-6-3"))
  expect tab.count(css(`#slot-6-3 .band.ad [aria-label="Colne and Dunmore"]`)) == 1
}

test "a swap made in one edition leaves the others alone" {
  tab = open_tab("/")
  tab.click("Colne")
  tab.click(css("#slot-1-2"))
  tab.click("Swap with another slot")
  tab.click(css("#slot-1-3"))
  expect tab.texts(css("#slot-1-2 .headline")) == ["Wend Water"]
  tab.press("0")
  expect tab.texts(css("#slot-1-2 .headline")) == ["Bin days change", "Wend Water"]
  expect tab.texts(css(".summary dt + dd")) == ["47", "2 of 8", "3"]
}

test "Escape, a second click and Undo each drop what's held" {
  tab = open_tab("/")
  tab.click("Apply suggestion 1")
  for way in 0..3 {
    tab.click("Place Dray's Garage")
    expect tab.count(css(".hand-bar")) == 1
    match way {
      0 => tab.press("escape")
      1 => tab.click("Place Dray's Garage")
      else => tab.click("Undo")
    }

    expect tab.count(css(".hand-bar")) == 0
  }
}

test "the slot that Tab reaches isn't hidden by the bar that says what would go in it" {
  tab = open_tab("/")
  tab.resize(1400, 800)
  tab.click("Place Mill flats approved (ending)")
  tab.focus(css("#slot-0-0"))
  for _ in 0..3 { tab.press("tab") }

  expect tab.is_focused(css("#slot-0-3"))
  expect not tab.bounding_box(css("#slot-0-3")).overlaps(tab.bounding_box(css(".hand-bar")))
}

test "no bar covers the focused slot, going either way through the pages on any screen" {
  set_time_limit(3m)
  tab = open_tab("/")
  tab.resize(each(1400, 900, 390), 800)
  tab.click("Place Mill flats approved (ending)")
  tab.focus(css("#slot-0-0"))
  for key in ["tab", "shift+tab"] {
    for _ in 0..36 {
      tab.press(key)
      if tab.count(css(".slot:focus")) == 0 { continue }
      slot = tab.bounding_box(css(".slot:focus"))
      expect not tab.bounding_boxes(css(".hand-bar, .editions")).any(bar => bar.overlaps(slot))
    }
  }
}

test "the preview is for the focused slot, even as other slots scroll under a resting mouse" {
  set_time_limit(2m)
  tab = open_tab("/")
  tab.resize(1400, 800)
  tab.click("Place Mill flats approved (ending)")
  tab.point_at(css("#slot-1-0"), 20.0, 20.0)
  tab.focus(css("#slot-0-0"))
  for _ in 0..24 {
    tab.press("tab")
    wait(200ms)
    expect tab.count(css(".slot:focus:not(.aimed)")) == 0
  }
}

pub fn is_untouched(tab: BrowserTab) -> Bool {
  tab.is_disabled("Undo") and tab.stored(:unsent, "plan") is none
}

// A point as `point_at` takes it for `css("html")`, whatever is there.
pub fn on_page(tab: BrowserTab, x: F64, y: F64) -> (F64, F64) {
  page = tab.bounding_box(css("html"))
  (x - page.x, y - page.y)
}

fn move_to(tab: BrowserTab, point: (F64, F64)) {
  (x, y) = on_page(tab, point.0, point.1)
  tab.point_at(css("html"), x, y)
}

fn middle_of(box: BoundingBox) -> (F64, F64) { (box.x + box.width / 2.0, box.y + box.height / 2.0) }

fn glide(tab: BrowserTab, from: (F64, F64), to: (F64, F64)) {
  for step in 1..=12 {
    share = F64(step) / 12.0
    move_to(tab, (from.0 + (to.0 - from.0) * share, from.1 + (to.1 - from.1) * share))
  }
}

fn click_here(tab: BrowserTab) {
  tab.pointer_down()
  tab.pointer_up()
}

test "going to Cancel in a straight line, and clicking, puts back what's held" {
  set_time_limit(3m)
  tab = open_tab("/")
  (width, height) = each((1366, 768), (1280, 720))
  tab.resize(width, height)
  for scroll in [0.0, 300.0, 200.0] {
    tab.scroll_by(css("main"), 0.0, scroll)
    for is_swap in [false, true] {
      if is_swap { tab.click(css("#slot-1-1")) }
      opener = if is_swap { "Swap with another slot" } else { "Place Dray's Garage" }
      start = middle_of(tab.bounding_box(opener))
      tab.click(opener)
      glide(tab, start, middle_of(tab.bounding_box("Cancel")))
      click_here(tab)
      expect tab.count(css(".hand-bar")) == 0 and is_untouched(tab)
    }
  }
}

test "a click or a tap on the bar's words leaves the item held" {
  tab = open_tab("/")
  is_phone = each(false, true)
  if is_phone { tab.resize(390, 800) } else { tab.resize(1366, 768) }
  tab.click("Place Dray's Garage")
  words = middle_of(tab.bounding_box(css(".instruction")))
  if is_phone {
    (x, y) = on_page(tab, words.0, words.1)
    tab.finger_down(css("html"), x, y)
    tab.finger_up()
  } else {
    move_to(tab, words)
    click_here(tab)
  }

  expect tab.texts(css(".hand-bar p")) == ["Choose a slot for “Dray's Garage”."]
  expect is_untouched(tab)
}
