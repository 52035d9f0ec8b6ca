import test_tabs { css }
import ./helpers { at, blank_plan }
import ./tab_helpers { saved_in, tab_with }

with test_tabs

test "Undo goes back 200 steps, and no further" {
  set_time_limit(3m)
  pin = "Pin it, so that suggestions and Place all ads leave it alone"
  var small = blank_plan(1)
  small.add_page("News", :lead_right, false)
  tab = tab_with(small)

  // A click here would move the test to Chromium, where its 400 steps are slow.
  tab.press_in(css("#slot-1-0"), "enter")
  for _ in 0..201 { tab.click(pin) }

  tab.click("Close")
  for _ in 0..200 {
    expect not tab.is_disabled("Undo")
    tab.click("Undo")
  }

  small.set_pinned(at(1, 0), true)
  expect tab.is_disabled("Undo") and saved_in(tab) == small
}
