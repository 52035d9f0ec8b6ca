import test_tabs { css, open_tab }

test "the map has a bundle for each version, and each town's line goes through its own"
    with test_tabs {
  tab = open_tab("/")
  expect tab.count(css(".bundle")) == 1 + 2 + 2 + 5 + 2 + 1 + 3 + 3
  expect tab.texts(css(".crossing:nth-of-type(3) text")) == ["Page 3", "8 plates"]

  // On page 7, Dunmore is with Ashby and Brackwell, above Colne and Elstow.
  bundle = css(`.bundle[data-tip="Page 7 for Ashby, Brackwell and Dunmore"]`)
  expect (tab.attribute(bundle, "y"), tab.attribute(bundle, "height")) == (some("23"), some("26"))
  expect (tab.attribute(css(".strand.town-3 path"), "d") else "").contains(" 594 42 h28")
  expect (tab.attribute(css(".strand.town-2 path"), "d") else "").contains(" 594 62 h28")

  tab.click("Dunmore")
  expect tab.texts(css(".strand:not(.dimmed)")) == ["Dunmore"]
}
