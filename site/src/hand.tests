import test_tabs { css, open_tab, wait }

with test_tabs

test "an ending is picked up and put on a later page, and the story leads to it" {
  tab = open_tab("/")
  expect tab.texts(css(".slip-name")) == ["Mill flats approved (ending)", "Dray's Garage"]
  tab.click("Place Mill flats approved (ending)")
  tab.hover(css("#slot-1-2"))
  expect tab.texts(css(".hand-bar p")) == [
    "Put “Mill flats approved (ending)” in Page 2, Foot left, for Colne.",
    "Plates go from 46 to 47.",
    "New flag on “Bin days change”: Missing in Colne.",
    "New flag on “Mill flats approved”: Its ending must be on a later page than its start in Colne.",
  ]
  tab.click(css("#slot-5-2"))
  expect tab.texts(css(".turn"))
    == ["Turn to page 6", "Turn to page 6", "From page 1", "From page 4"]
  expect tab.texts(css(".summary dt + dd")) == ["47", "1 of 8", "2"]
  expect tab.count(css(".hand-bar, dialog")) == 0
}

test "an ad that's picked up in another town's edition still goes where it was sold" {
  tab = open_tab("/")
  tab.click("Ashby")
  tab.click("Find a slot for Dray's Garage")
  tab.click(css("#slot-6-3"))
  expect tab.count(css(`#slot-6-3 .band.ad [aria-label="Colne and Dunmore"]`)) == 1
}

test "a swap made in one edition leaves the others alone" {
  tab = open_tab("/")
  tab.click("Colne")
  tab.click(css("#slot-1-2"))
  tab.click("Swap with another slot")
  tab.click(css("#slot-1-3"))
  expect tab.texts(css("#slot-1-2 .headline")) == ["Wend Water"]
  tab.press("0")
  expect tab.texts(css("#slot-1-2 .headline")) == ["Bin days change", "Wend Water"]
  expect tab.texts(css(".summary dt + dd")) == ["47", "2 of 8", "3"]
}

test "Escape, a second click and Undo each drop what's held" {
  tab = open_tab("/")
  tab.click("Apply suggestion 1")
  for way in 0..3 {
    tab.click("Place Dray's Garage")
    expect tab.count(css(".hand-bar")) == 1
    match way {
      0 => tab.press("escape")
      1 => tab.click("Place Dray's Garage")
      else => tab.click("Undo")
    }

    expect tab.count(css(".hand-bar")) == 0
  }
}

test "the slot that Tab reaches isn't hidden by the bar that says what would go in it" {
  tab = open_tab("/")
  tab.resize(1400, 800)
  tab.click("Place Mill flats approved (ending)")
  tab.focus(css("#slot-0-0"))
  for _ in 0..3 { tab.press("tab") }

  expect tab.is_focused(css("#slot-0-3"))
  expect not tab.bounding_box(css("#slot-0-3")).overlaps(tab.bounding_box(css(".hand-bar")))
}

test "no bar covers the focused slot, going either way through the pages on any screen" {
  set_time_limit(3m)
  tab = open_tab("/")
  tab.resize(each(1400, 900, 390), 800)
  tab.click("Place Mill flats approved (ending)")
  tab.focus(css("#slot-0-0"))
  for key in ["tab", "shift+tab"] {
    for _ in 0..36 {
      tab.press(key)
      if tab.count(css(".slot:focus")) == 0 { continue }
      slot = tab.bounding_box(css(".slot:focus"))
      expect not tab.bounding_boxes(css(".hand-bar, .editions")).any(bar => bar.overlaps(slot))
    }
  }
}

test "the preview is for the focused slot, even as other slots scroll under a resting mouse" {
  set_time_limit(2m)
  tab = open_tab("/")
  tab.resize(1400, 800)
  tab.click("Place Mill flats approved (ending)")
  tab.point_at(css("#slot-1-0"), 20.0, 20.0)
  tab.focus(css("#slot-0-0"))
  for _ in 0..24 {
    tab.press("tab")
    wait(200ms)
    expect tab.count(css(".slot:focus:not(.aimed)")) == 0
  }
}
