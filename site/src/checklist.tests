import test_tabs { BrowserTab, css, open_tab }

with test_tabs

fn routes(tab: BrowserTab, title: Str) -> Text {
  tab.type(css("main input"), title)
  tab.texts(css(".route")).join(" | ")
}

test "the checklist follows each item through each edition" {
  tab = open_tab("/")
  tab.click("Checklist")
  expect routes(tab, "Valley line") == "1 → 6 | 1 → 6 | 1 → 6 | 1 → 6 | 1 → 6"
  expect routes(tab, "Garage") == "– | – | 7 | Missing (flagged) | –"
  expect routes(tab, "Mill flats") == "– | – | 4 → ? (flagged) | – | –"
  expect routes(tab, "Fun run") == "– | – | – | – | 7, 8 (flagged)"
}
