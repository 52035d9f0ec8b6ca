import random
import test_tabs { BrowserTab, css, open_blank_tab, open_tab, role, wait }
import ./tab_helpers { figures, is_untouched, on_page }

with test_tabs

fn wide_tab() -> BrowserTab {
  tab = open_tab("/")
  tab.resize(1400, 1500)
  tab
}

fn lift_and_carry(tab: BrowserTab, from: Str, to: Str) {
  tab.point_at(css(from), 20.0, 20.0)
  tab.pointer_down()
  tab.point_at(css(from), 35.0, 25.0)
  tab.point_at(css(to), 20.0, 20.0)
}

test "a slip is dragged to a slot, and one slot to another" {
  tab = wide_tab()
  lift_and_carry(tab, ".slip:last-child", "#slot-6-3")
  expect tab.texts(css(".hand-bar p"))
    == ["Put “Dray's Garage” in Page 7, Middle right, for Dunmore.", "Plates stay at 46."]
  tab.pointer_up()
  expect tab.texts(css(".slip-name")) == ["Mill flats approved (ending)"]

  lift_and_carry(tab, "#slot-2-3", "#slot-3-3")
  tab.pointer_up()
  expect tab.texts(css("#slot-3-3 .headline")) == ["Pike's Bakery", "Subscribe and save"]
  expect figures(tab) == ["42", "3 of 8", "2"]
  expect tab.count(css("dialog, .hand-bar")) == 0
}

test "a drag that's canceled, dropped outside or brought back changes nothing" {
  tab = wide_tab()
  lift_and_carry(tab, "#slot-2-3", "#slot-3-3")
  expect tab.texts(css(".ghost-slip")) == ["Pike's Bakery / Subscribe and save"]
  tab.press("escape")
  tab.pointer_up()
  expect tab.count(css("dialog, .hand-bar, .ghost-slip")) == 0

  for end in [".summary", "#slot-2-3"] {
    lift_and_carry(tab, "#slot-2-3", end)
    tab.pointer_up()
    expect tab.count(css("dialog, .hand-bar, .ghost-slip")) == 0
  }

  expect tab.is_disabled("Undo")
}

test "a drop anywhere on the bar changes nothing, even with slots behind it" {
  set_time_limit(2m)
  tab = open_tab("/")
  tab.resize(each(1366, 390), 768)
  from = each(".slip:last-child", "#slot-1-1")
  for share in [0.05, 0.3, 0.6, 0.9] {
    lift_and_carry(tab, from, "#slot-0-0")
    tab.point_at(css(".hand-bar"), share * tab.bounding_box(css(".hand-bar")).width, 10.0)
    tab.pointer_up()
    expect is_untouched(tab) and tab.count(css(".hand-bar")) == 0
  }
}

test "a drag is called off if another tab changes the plan meanwhile" {
  (one, two) = (wide_tab(), wide_tab())
  lift_and_carry(one, "#slot-1-2", "#slot-1-3")
  two.click("Apply suggestion 1")
  one.pointer_up()
  expect one.texts(css("#slot-1-2 .headline")) == ["Bin days change"]
  expect figures(one)[0] == "38"
}

test "a slot that's undone between the press and the drag isn't picked up" {
  tab = wide_tab()
  tab.click("Add a page")
  tab.point_at(css("#slot-8-0"), 20.0, 20.0)
  tab.pointer_down()
  tab.press("control+z")
  tab.point_at(css("#slot-4-0"), 20.0, 20.0)
  tab.point_at(css("#slot-4-1"), 20.0, 20.0)
  tab.pointer_up()
  expect tab.count(css("dialog, .hand-bar, .ghost-slip")) == 0 and tab.is_disabled("Undo")
}

test "nor is a story that's undone between the press and the drag" {
  tab = wide_tab()
  tab.click("New item")
  tab.type("Headline", "Late news")
  tab.click("Add")
  tab.point_at(css(".slip:last-child"), 20.0, 20.0)
  tab.pointer_down()
  tab.press("control+z")
  tab.point_at(css("#slot-4-0"), 20.0, 20.0)
  tab.point_at(css("#slot-4-1"), 20.0, 20.0)
  tab.pointer_up()
  expect tab.count(css("dialog, .hand-bar, .ghost-slip")) == 0 and tab.is_disabled("Undo")
}

fn touch_tab(width: Int, height: Int) -> BrowserTab {
  tab = open_blank_tab()
  tab.add_touch_screen()
  tab.resize(width, height)
  tab.visit("/")
  tab
}

test "a slow tap on a phone picks up a waiting item, and the next tap places it" {
  set_time_limit(2m)
  tab = touch_tab(390, 800)
  tab.tap(role(:link, "Stories and ads"))
  slip = tab.bounding_box("Place Dray's Garage")
  tab.finger_down("Place Dray's Garage", 120.0 - slip.x, slip.height / 2.0)
  wait(400ms)
  tab.finger_up()
  expect tab.texts(css(".hand-bar p")) == ["Choose a slot for “Dray's Garage”."]
  expect is_untouched(tab)

  tab.tap(css("#slot-6-3"))
  expect tab.count(css(`#slot-6-3 .band.ad [aria-label="Colne and Dunmore"]`)) == 1
  expect figures(tab) == ["46", "2 of 8", "2"]
}

// The finger keeps to the screen's coordinates, whatever scrolls under it.
fn rest_finger(tab: BrowserTab, x: F64, y: F64, edit rng: random.Rng) {
  (page_x, page_y) = on_page(tab, x, y)
  tab.finger_down(css("html"), page_x, page_y)
  wait(Duration.from_ms([100, 300, 400, 700, 1500][rng.below(5)]))
  for _ in 0..rng.below(3) {
    (near_x, near_y) = on_page(tab, x + rng.float() * 10.0 - 5.0, y + rng.float() * 10.0 - 5.0)
    tab.finger_move(css("html"), near_x, near_y)
  }

  tab.finger_up()
  wait(1s)
}

test "a finger that only rests or wobbles on a waiting item picks it up, on any screen" {
  set_time_limit(3m)
  (width, height) = each((390, 800), (700, 400), (900, 600), (1400, 800))
  (tab, target) = (touch_tab(width, height), "Place Dray's Garage")
  var rng = random.new(width)
  for _ in 0..6 {
    tab.focus(target)
    slip = tab.bounding_box(target)
    rest_finger(tab, slip.x + 10.0 + rng.float() * (slip.width - 20.0), slip.y + 15.0, edit rng)
    expect tab.texts(css(".hand-bar p")) == ["Choose a slot for “Dray's Garage”."]
    expect is_untouched(tab)
    tab.tap("Cancel")
  }
}

test "nor does one that rests at a slot's edge swap it with its neighbor" {
  set_time_limit(3m)
  tab = touch_tab(each(390, 1400), 800)
  var rng = random.new(1)
  for _ in 0..8 {
    target = css("#slot-{rng.below(8)}-{rng.below(4)}")
    tab.focus(target)
    slot = tab.bounding_box(target)
    rest_finger(tab, slot.x + slot.width - 1.0, slot.y + slot.height - 1.0, edit rng)
    expect is_untouched(tab)
    tab.press("escape")
  }
}

test "a mouse that slips as it clicks a waiting item only picks it up" {
  set_time_limit(2m)
  tab = open_tab("/")
  tab.resize(390, 800)
  tab.click(role(:link, "Stories and ads"))
  slip = tab.bounding_box("Place Dray's Garage")
  tab.point_at("Place Dray's Garage", 100.0, 15.0)
  tab.pointer_down()
  (x, y) = on_page(tab, slip.x + 108.0, slip.y + 15.0)
  tab.point_at(css("html"), x, y)
  tab.pointer_up()
  expect tab.count(css(".hand-bar")) == 1 and is_untouched(tab)
}

test "a finger drags a waiting item to a slot, and one slot to another" {
  set_time_limit(2m)
  tab = touch_tab(each(390, 1400), 800)
  for (from, to) in [(".slip:last-child", "#slot-1-0"), ("#slot-1-0", "#slot-0-1")] {
    tab.finger_down(css(from), 20.0, 20.0)
    wait(400ms)
    tab.finger_move(css(to), 30.0, 60.0)
    expect tab.count(css("{to}.aimed")) == 1
    tab.finger_up()
    expect tab.has_text(css(to), "Dray's Garage") and tab.count(css("dialog, .hand-bar")) == 0
  }
}

test "a press that moves 16 pixels picks up a waiting item, and one that moves 17 is a drag" {
  set_time_limit(2m)
  tab = open_tab("/")
  tab.resize(1400, 900)
  (distance, is_held) = each((16.0, true), (17.0, false))
  tab.point_at("Place Dray's Garage", 40.0, 15.0)
  tab.pointer_down()
  tab.point_at("Place Dray's Garage", 40.0 + distance, 15.0)
  tab.pointer_up()
  expected: List<Text> = if is_held { ["Choose a slot for “Dray's Garage”."] } else { [] }
  expect tab.texts(css(".hand-bar p")) == expected and is_untouched(tab)
}
