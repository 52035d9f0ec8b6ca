import test_tabs { BrowserTab, css, open_tab }
import ./helpers { at, put }
import ./tab_helpers { choose_in_menu, choose_sheet, figures, saved_in }

with test_tabs

fn with_empty_issue() -> BrowserTab {
  tab = open_tab("/")
  choose_in_menu(tab, "Start an empty issue")
  tab.click("Start")
  expect tab.count(css("#waiting button")) == 0
  tab
}

fn with_nine_ads_waiting() -> BrowserTab {
  tab = with_empty_issue()
  choose_sheet(tab, """
    Advertiser,Towns,Size,Section,Color
    Oak Vets,Ashby,box,,
    Bell Taxis,Brackwell;Colne,box,,
    Kiln Cafe,Ashby,box,,
    Valley Buses,All,strip,,
    Winter Fair,All,strip,,yes
    Tate Sports,All,box,Sport,
    Fox Shoes,Elstow,column,News,yes
    Big Sofa Sale,All,full page,,
    Regal Cinema,All,,,
    """)
  tab.click("Import")
  expect figures(tab) == ["20", "8 of 8", "9"]
  tab
}

fn rows_in(tab: BrowserTab) -> List<Text> {
  tab.texts(css("#placed td")).chunks(3).map(cells => cells.join(" | "))
}

const seven_rows: List<Text> = [
  "Fox Shoes (sold in color) | Page 3, Side | Elstow",
  "Tate Sports | Page 8, Foot left | all towns",
  "Winter Fair (sold in color) | Page 7, Banner | all towns",
  "Oak Vets | Page 6, Foot left | Ashby",
  "Bell Taxis | Page 6, Foot left | Brackwell and Colne",
  "Kiln Cafe | Page 6, Foot right | Ashby",
  "Valley Buses | Page 4, Banner | all towns",
]

const two_left: List<Text> = [
  "Big Sofa Sale: No unpinned full page slot is left empty for all towns.",
  "Regal Cinema: It has no size.",
]

test "ads go where the preview says, whichever edition is shown, as one step to undo" {
  set_time_limit(2m)
  tab = with_nine_ads_waiting()
  before = saved_in(tab)
  tab.click(each("All editions", "Ashby"))
  tab.click("Place all ads")
  expect rows_in(tab) == seven_rows and tab.texts(css("#left li")) == two_left
  expect tab.texts(css(".effects p")) == ["Plates go from 20 to 26."]
  tab.click("Cancel")
  expect saved_in(tab) == before

  tab.click("Place all ads")
  tab.click("Place")
  tab.click("All editions")
  expect figures(tab) == ["26", "6 of 8", "2"]
  slots = ["2-1", "3-4", "5-2", "5-3", "6-4", "7-2"]
  expect slots.map(slot => tab.texts(css("#slot-{slot} .ad .headline")).join(" / ")) == [
    "Fox Shoes",
    "Valley Buses",
    "Oak Vets / Bell Taxis",
    "Kiln Cafe",
    "Winter Fair",
    "Tate Sports",
  ]

  tab.click("Place all ads")
  expect tab.is_visible("None of the waiting ads can be placed.") and tab.is_disabled("Place")
  tab.click("Cancel")
  tab.click("Undo")
  expect saved_in(tab) == before
}

test "ads with several rows are placed in the order of their first rows" {
  tab = with_empty_issue()
  choose_sheet(tab, """
    Advertiser,Towns,Size
    Oak Vets,Ashby,box
    Kiln Cafe,Ashby,box
    Kiln Cafe,Brackwell,
    Oak Vets,Colne,
    """)
  tab.click("Import")
  expect figures(tab) == ["20", "8 of 8", "2"]
  tab.click("Place all ads")
  expect rows_in(tab) == [
    "Oak Vets | Page 6, Foot left | Ashby and Colne",
    "Kiln Cafe | Page 5, Foot left | Ashby and Brackwell",
  ]
  tab.click("Place")
  expect figures(tab) == ["22", "6 of 8", "0"]
}

test "a pinned slot stays empty, though an ad has nowhere else to go" {
  tab = with_nine_ads_waiting()
  tab.click(css("#slot-6-4"))
  tab.click("Pin it, so that suggestions and Place all ads leave it alone")
  tab.click("Close")
  tab.click("Place all ads")
  expect rows_in(tab) == seven_rows.filter(row => not row.starts_with("Winter Fair"))
  expect tab.texts(css("#left li"))[0]
    == "Winter Fair: No unpinned strip slot on a color page is left empty for all towns."
  expect tab.texts(css("#left li"))[1..] == two_left
  tab.click("Place")
  expect tab.texts(css("#slot-6-4 .headline")) == ["Empty"]
    and figures(tab) == ["26", "6 of 8", "3"]
}

test "after a revision, ads are placed for just their new towns, and nothing is moved" {
  tab = with_nine_ads_waiting()
  tab.click("Place all ads")
  tab.click("Place")
  var expected = saved_in(tab)
  choose_sheet(
    tab,
    "Advertiser,Towns\nOak Vets,Ashby;Dunmore\nKiln Cafe,All\nBell Taxis,Ashby;Brackwell;Colne",
  )
  tab.click("Import")
  expect figures(tab) == ["26", "6 of 8", "5"]

  tab.click("Place all ads")
  expect rows_in(tab) == [
    "Oak Vets | Page 6, Foot left | Dunmore",
    "Bell Taxis | Page 5, Foot left | Ashby",
    "Kiln Cafe | Page 6, Foot right | Brackwell, Colne, Dunmore and Elstow",
  ]
  tab.click("Place")
  put(edit expected, at(5, 2), [3], 1)
  put(edit expected, at(4, 3), [0], 2)
  put(edit expected, at(5, 3), [1, 2, 3, 4], 3)
  expect saved_in(tab).pages == expected.pages and figures(tab) == ["27", "5 of 8", "2"]
}

test "the preview names a section that has no room, and closes if another tab changes the plan" {
  (one, two) = (open_tab("/"), open_tab("/"))
  choose_sheet(one, "Advertiser,Towns,Size,Section\nDray's Garage,Colne;Dunmore,box,Motors")
  one.click("Import")
  one.click("Place all ads")
  expect one.texts(css("#left li"))
    == ["Dray's Garage: No unpinned box slot in Motors is left empty for Dunmore."]
  two.click("Add a page")
  expect one.is_visible("The plan was changed in another tab.") and one.count(css("dialog")) == 0
}

test "both previews fit a phone" {
  tab = with_nine_ads_waiting()
  tab.resize(390, 800)
  tab.click("Place all ads")
  expect not tab.overflows_horizontally(css("dialog"))
  tab.click("Close")
  choose_sheet(tab, "Advertiser,Towns\nOak Vets,All\n{"Long".repeat(30)},All")
  expect not tab.overflows_horizontally(css("dialog"))
}

test "an empty issue has no pins, so an ad is offered the front page's lead" {
  tab = with_empty_issue()
  choose_sheet(tab, "Advertiser,Towns,Size,Section,Color\nBig Sofa Sale,Ashby,large,Front,yes")
  tab.click("Import")
  tab.click("Place all ads")
  expect rows_in(tab) == ["Big Sofa Sale (sold in color) | Page 1, Lead | Ashby"]
  expect tab.texts(css(".effects p")) == ["Plates go from 20 to 24."]
}

test "README.md's sheet is imported and placed as it says" {
  tab = with_empty_issue()
  choose_sheet(tab, """
    Advertiser,Towns,Size,Section,Color
    Big Sofa Sale,Ashby,large,Front,yes
    Oak Vets,Ashby;Colne,box,,
    Oak Vets,Dunmore,,,
    Valley Buses,All,strip,,
    """)
  tab.click("Import")
  expect tab.count(css(".slip")) == 3
  tab.click("Place all ads")
  expect tab.texts(css(".effects p")) == ["Plates go from 20 to 25."]
  tab.click("Place")
  expect figures(tab) == ["25", "6 of 8", "0"]
}
