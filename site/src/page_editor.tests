import test_tabs { BrowserTab, css, open_tab }
import ./helpers { invisibles }
import ./tab_helpers { figures }

with test_tabs

test "a page's versions are shown side by side" {
  tab = open_tab("/")
  tab.click("Versions and setup of page 8")
  expect tab.is_visible("3 versions take 12 plates. They differ in Lead and Foot left.")
  expect tab.texts(css(".proof figcaption > span:last-child"))
    == ["Ashby, Brackwell and Colne", "Dunmore", "Elstow"]
  expect tab.texts(css(".proof .local .headline")) == [
    "Ashby win the derby", "Darts final",
    "Rowers take the cup", "Darts final",
    "Rowers take the cup", "Fun run record",
  ]
}

test "a page goes to black only, but can't lose its name" {
  tab = open_tab("/")
  tab.click("Versions and setup of page 7")
  expect tab.is_disabled("Save")
  tab.click("In color, which takes four plates for each version")
  expect tab.texts(css(".effects p")) == ["Plates go from 46 to 37."]
  for blank in invisibles + [" "] {
    tab.type("Section", blank)
    expect tab.is_disabled("Save")
  }

  tab.type("Section", "Leisure")
  tab.click("Save")
  expect tab.texts(css("#page-6 :is(h3, .plate-count)")) == ["7 Leisure", "3 plates"]
}

test "setting a page to black first shows the flag on an ad that was sold in color" {
  tab = open_tab("/")
  tab.click("Edit Pike's Bakery")
  tab.click("Sold in color")
  tab.click("Save")
  tab.click("Versions and setup of page 3")
  tab.click("In color, which takes four plates for each version")
  expect tab.texts(css(".effects p")) == [
    "Plates go from 46 to 40.",
    "New flag on “Pike's Bakery”: Sold in color, but runs in black in Ashby, on page 3.",
  ]
}

test "a smaller layout warns of what it drops, which is then flagged" {
  tab = open_tab("/")
  tab.click("Versions and setup of page 4")
  expect tab.count(css(".coming-off")) == 0
  tab.type("Layout", "lead_left")
  expect tab.texts(css(".coming-off li")) == ["Planning notices", "Lowe Opticians", "Valley Buses"]
  tab.click("Save")
  expect tab.texts(css(".slip-name")).has("Valley Buses")
}

// Returns what the dialog named as coming off.
fn change_layout(tab: BrowserTab, number: Int, layout: Layout) -> List<Text> {
  tab.click("Versions and setup of page {number}")
  tab.type("Layout", layout.name)
  named = tab.texts(css(".coming-off li"))
  tab.click("Save")
  named
}

fn slots_on(tab: BrowserTab, number: Int) -> List<Text> {
  List.filled_by(tab.count(css("#page-{number - 1} .slot")), index => {
    slot = "#slot-{number - 1}-{index}"
    pin = if tab.count(css("{slot} .slot-name svg")) > 0 { " (pinned)" } else { "" }
    "{tab.texts(css("{slot} .slot-name"))[0]}{pin}: {tab.texts(css("{slot} .headline")).join(" / ")}"
  })
}

test "a new layout keeps slots by name and then by size, and names what comes off" {
  tab = open_tab("/")
  before = slots_on(tab, 5)
  named = change_layout(tab, 5, :lead_left)
  expect slots_on(tab, 5) == [
    "Lead: Empty",
    "Side: Cider firm doubles its orchards",
    "Foot left: Apprentice of the year",
    "Foot right: Marsh & Co",
  ]
  expect named == ["Quarry jobs at risk", "Boatyard wins order", "Lamb prices hold"]
  expect figures(tab) == ["45", "3 of 8", "6"]
  tab.click("Undo")
  expect slots_on(tab, 5) == before and figures(tab) == ["46", "2 of 8", "3"]
}

test "pins go with their slots' contents into a new layout" {
  tab = open_tab("/")
  named = change_layout(tab, 1, :columns)
  expect slots_on(tab, 1) == [
    "Left (pinned): Hospital keeps its night unit",
    "Center: Empty",
    "Right: Empty",
    "Foot left (pinned): Snow due by Sunday",
    "Foot right (pinned): Harlow Savings",
  ]
  expect named == ["Valley line to reopen after 58 years (start)"]
  expect figures(tab) == ["46", "2 of 8", "4"]
}

test "a pinned slot has the first pick in a new layout" {
  tab = open_tab("/")
  tab.click(css("#slot-3-3"))
  tab.click("Pin it, so that suggestions and Place all ads leave it alone")
  tab.click("Close")
  named = change_layout(tab, 4, :lead_left)
  expect slots_on(tab, 4) == [
    "Lead: Empty",
    "Side: Empty",
    "Foot left (pinned): Lowe Opticians",
    "Foot right: Lido saved / New head at school / Mill flats approved / Market moves / Bells ring again",
  ]
  expect named == ["Parish notes", "Planning notices", "Valley Buses"]
  expect figures(tab) == ["46", "2 of 8", "6"]
}

test "a filler that comes off is named too, though it raises no flag" {
  expect change_layout(open_tab("/"), 6, :full) == [
    "Valley line to reopen after 58 years (ending)",
    "Your letters",
    "Fifty years ago",
    "Regal Cinema",
  ]
}

test "deleting a page renumbers the continuations, and a new page is empty" {
  tab = open_tab("/")
  tab.click("Versions and setup of page 2")
  tab.click("Delete page")
  expect tab.texts(css(".turn"))[0] == "Turn to page 5"
  tab.click("Add a page")
  expect tab.texts(css(".hole p")) == ["Page 8 has empty space in all towns."]
  expect figures(tab)[0] == "45"
}

test "moving a story's start past its ending is flagged" {
  tab = open_tab("/")
  tab.focus(css(".pages > li:first-child > button"))
  tab.press("space")
  for _ in 0..5 { tab.press("right") }

  tab.press("space")
  expect tab.texts(css("#page-5 h3")) == ["6 Front"]
  expect tab.texts(css(".problem p"))[0]
    == "Its ending must be on a later page than its start in all towns."
}

test "a page can be added while another has been lifted by its handle" {
  tab = open_tab("/")
  tab.click("Add a page")
  tab.click("Add a page")

  // The rows change height as this taller page follows the pointer, which moves whatever is below.
  tab.click("Move Your town page")
  tab.click("Add a page")
  expect tab.count(css(".page")) == 11
}
