// Steps and questions for the tests that open the page.
import json
import test_tabs { BrowserTab, css, open_tab }
import ./plan { Plan }

with test_tabs

pub fn tab_with(plan: Plan) -> BrowserTab {
  tab = open_tab("/")
  store_in(tab, plan)
  tab
}

// The page hears of it as another tab's save.
pub fn store_in(tab: BrowserTab, plan: Plan) { tab.store(:unsent, "plan", json.encode(plan)) }

pub fn saved_in(tab: BrowserTab) -> Plan { json.decode<Plan>(tab.stored(:unsent, "plan") else "") }

pub fn is_untouched(tab: BrowserTab) -> Bool {
  tab.is_disabled("Undo") and tab.stored(:unsent, "plan") is none
}

// The plates, the pages in common and the flags, as in ["46", "2 of 8", "3"].
pub fn figures(tab: BrowserTab) -> List<Text> { tab.texts(css(".summary dt + dd")) }

pub fn choose_in_menu(tab: BrowserTab, item: Str) {
  tab.click("Issue")
  tab.click(item)
}

pub fn choose_sheet(tab: BrowserTab, bytes: [u8]) {
  tab.add_file("bookings.csv", "text/csv", bytes)
  tab.type(css(`input[accept=".csv"]`), "bookings.csv")
}

// A point as `point_at` takes it for `css("html")`, whatever is there.
pub fn on_page(tab: BrowserTab, x: F64, y: F64) -> (F64, F64) {
  page = tab.bounding_box(css("html"))
  (x - page.x, y - page.y)
}
