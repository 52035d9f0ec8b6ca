import test_tabs { css, open_tab }

with test_tabs

test "a page's versions are shown side by side" {
  tab = open_tab("/")
  tab.click("Versions and setup of page 8")
  expect tab.is_visible("3 versions take 12 plates. They differ in Lead and Foot left.")
  expect tab.texts(css(".proof figcaption > span:last-child"))
    == ["Ashby, Brackwell and Colne", "Dunmore", "Elstow"]
  expect tab.texts(css(".proof .local .headline")) == [
    "Ashby win the derby", "Darts final",
    "Rowers take the cup", "Darts final",
    "Rowers take the cup", "Fun run record",
  ]
}

test "a page goes to black only, but can't lose its name" {
  tab = open_tab("/")
  tab.click("Versions and setup of page 7")
  expect tab.is_disabled("Save")
  tab.click("In color, which takes four plates for each version")
  expect tab.texts(css(".effects p")) == ["Plates go from 46 to 37."]
  tab.type("Section", " ")
  expect tab.is_disabled("Save")
  tab.type("Section", "Leisure")
  tab.click("Save")
  expect tab.texts(css("#page-6 :is(h3, .plate-count)")) == ["7 Leisure", "3 plates"]
}

test "setting a page to black first shows the flag on an ad that was sold in color" {
  tab = open_tab("/")
  tab.click("Edit Pike's Bakery")
  tab.click("Sold in color")
  tab.click("Save")
  tab.click("Versions and setup of page 3")
  tab.click("In color, which takes four plates for each version")
  expect tab.texts(css(".effects p")) == [
    "Plates go from 46 to 40.",
    "New flag on “Pike's Bakery”: Sold in color, but runs in black in Ashby, on page 3.",
  ]
}

test "a smaller layout warns of what it drops, which is then flagged" {
  tab = open_tab("/")
  tab.click("Versions and setup of page 4")
  tab.type("Layout", "lead_left")
  expect tab.is_visible("This layout has no room for what's in Banner.")
  tab.click("Save")
  expect tab.texts(css(".slip-name")).has("Valley Buses")
}

test "deleting a page renumbers the continuations, and a new page is empty" {
  tab = open_tab("/")
  tab.click("Versions and setup of page 2")
  tab.click("Delete page")
  expect tab.texts(css(".turn"))[0] == "Turn to page 5"
  tab.click("Add a page")
  expect tab.texts(css(".hole p")) == ["Page 8 has empty space in all towns."]
  expect tab.texts(css(".summary dt + dd"))[0] == "45"
}

test "moving a story's start past its ending is flagged" {
  tab = open_tab("/")
  tab.focus(css(".pages > li:first-child > button"))
  tab.press("space")
  for _ in 0..5 { tab.press("right") }

  tab.press("space")
  expect tab.texts(css("#page-5 h3")) == ["6 Front"]
  expect tab.texts(css(".problem p"))[0]
    == "Its ending must be on a later page than its start in all towns."
}

test "a page can be added while another has been lifted by its handle" {
  tab = open_tab("/")
  tab.click("Add a page")
  tab.click("Add a page")

  // The rows change height as this taller page follows the pointer, which moves whatever is below.
  tab.click("Move Your town page")
  tab.click("Add a page")
  expect tab.count(css(".page")) == 11
}
