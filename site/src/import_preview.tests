import test_tabs { BrowserTab, css, open_tab, wait }
import ./helpers { add, at, blank_plan, put }
import ./sample { sample_plan }
import ./tab_helpers { choose_sheet, figures, is_untouched, saved_in, tab_with }
import ./towns { all_towns }

with test_tabs

const weeks_sheet = """
  Order,Advertiser,Towns,Size,Section,Color
  101,wend  water,All,box,News,
  102,Pike's Bakery,Ashby; colne,box,,yes
  103,Dray's Garage,Colne,,,no
  104,"Hart, Son & Co",Dunmore;Elstow,strip,,
  105,Marsh & Co,All,,,
  """

test "a sheet is previewed and imported for all editions, as one step to undo" {
  set_time_limit(2m)
  tab = open_tab("/")
  tab.click(each("All editions", "Brackwell"))
  text = each("{weeks_sheet}", "\u{feff}{weeks_sheet.replace("\n", "\r\n")}\r\n")
  choose_sheet(tab, text)
  expect tab.texts(css("#added td"))
    == ["Hart, Son & Co", "Dunmore and Elstow · strip · no section · no color"]
  expect tab.texts(css("#changed td")) == [
    "Wend Water",
    "all towns · no size · no section · no color",
    "all towns · box · News · no color",
    "Pike's Bakery",
    "Ashby · no size · no section · no color",
    "Ashby and Colne · box · no section · in color",
    "Dray's Garage",
    "Colne and Dunmore · no size · no section · no color",
    "Colne · no size · no section · no color",
  ]
  expect tab.texts(css("#left-out label")).map(label => label.replace("Delete ", "")) == [
    "Harlow Savings", "Lowe Opticians", "Valley Buses", "Regal Cinema", "Winter Fair",
    "Tate Sports",
  ]
  expect tab.texts(css(".effects p")) == [
    "Plates stay at 46.",
    "New flag on “Pike's Bakery”: Sold for Colne, but not placed there.",
    "New flag on “Hart, Son & Co”: Sold for Dunmore and Elstow, but not placed there.",
  ]
  expect tab.stored(:unsent, "plan") is none

  for title in ["Winter Fair", "Regal Cinema", "Winter Fair"] { tab.click("Delete {title}") }

  tab.click("Import")
  var expected = sample_plan()
  expected.assign(at(5, 3), all_towns, none)
  expect saved_in(tab).pages == expected.pages
  expect saved_in(tab).items.size == expected.items.size
  expect tab.texts(css(".hole p")) == ["Page 6 has empty space in all towns."]
  expect figures(tab) == ["46", "2 of 8", "4"]
  expect tab.texts(css(".problem h3"))
    == ["Pike's Bakery", "Mill flats approved", "Fun run record", "Hart, Son & Co"]

  choose_sheet(tab, text)
  expect tab.is_visible("This sheet has nothing to add or change.") and tab.is_disabled("Import")
  tab.click("Cancel")
  tab.click("Undo")
  expect saved_in(tab) == sample_plan() and tab.is_disabled("Undo")
}

test "a sheet with two columns changes just the towns, and moves nothing" {
  tab = open_tab("/")
  choose_sheet(tab, weeks_sheet)
  tab.click("Delete Regal Cinema")
  tab.click("Import")
  pages = saved_in(tab).pages

  choose_sheet(tab, "Towns,Advertiser\nColne,Pike's Bakery\n")
  tab.click("Import")
  expect saved_in(tab).pages == pages and figures(tab) == ["46", "2 of 8", "5"]
  expect tab.texts(css(".problem:first-child :is(h3, .place-mark, .color-mark, p)"))
    == ["Pike's Bakery", "box", "Sold in color", "Runs in Ashby, where it wasn't sold."]
}

test "an advertiser's rows are previewed and imported as one ad" {
  tab = open_tab("/")
  text = """
    Advertiser,Towns,Size,Section,Color
    Oak Vets,Ashby,box,News,yes
    Bell Taxis,Brackwell,strip,,
    oak  vets,Colne,,,
    Oak Vets,Dunmore;Elstow,Box,news,YES
    """
  choose_sheet(tab, text)
  expect tab.texts(css("#added td")) == [
    "Oak Vets",
    "Ashby, Colne, Dunmore and Elstow · box · News · in color",
    "Bell Taxis",
    "Brackwell · strip · no section · no color",
  ]
  tab.click("Import")
  expect figures(tab) == ["46", "2 of 8", "5"]

  choose_sheet(tab, text)
  expect tab.is_visible("This sheet has nothing to add or change.") and tab.is_disabled("Import")
  tab.click("Cancel")
  tab.click("Undo")
  expect saved_in(tab) == sample_plan() and tab.is_disabled("Undo")
}

test "rows that add up to the towns that an ad has are no change" {
  tab = open_tab("/")
  choose_sheet(tab, """
    Advertiser,Towns
    Dray's Garage,Dunmore
    Wend Water,Ashby
    Wend Water,Brackwell
    Wend Water,Colne
    Wend Water,Dunmore
    Wend Water,Elstow
    Dray's Garage,Colne
    """)
  expect tab.is_visible("This sheet has nothing to add or change.") and tab.is_disabled("Import")
  expect tab.texts(css("#left-out h3")) == ["Left out 8"]
}

test "the towns on an ad's rows replace those that it had" {
  tab = open_tab("/")
  choose_sheet(tab, "Advertiser,Towns\nDray's Garage,Colne\nDray's Garage,Elstow")
  expect tab.texts(css("#changed td")) == [
    "Dray's Garage",
    "Colne and Dunmore · no size · no section · no color",
    "Colne and Elstow · no size · no section · no color",
  ]
  tab.click("Import")
  expect saved_in(tab).pages == sample_plan().pages and figures(tab) == ["46", "2 of 8", "3"]
  expect tab.texts(css(".problem p")).filter(text => text.starts_with("Sold for"))
    == ["Sold for Elstow, but not placed there."]
}

test "a row that repeats an advertiser's town is refused, with the town and its first row" {
  tab = open_tab("/")
  choose_sheet(tab, """
    Advertiser,Towns,Size
    Oak Vets,Ashby;Colne,box
    Bell Taxis,All,strip
    Oak Vets,Dunmore,
    Oak Vets,Colne;Elstow,
    Bell Taxis,Ashby,
    Oak Vets,,
    """)
  expect tab.texts(css("#bad-rows li")) == [
    "Row 5: This advertiser already has Colne in row 2.",
    "Row 6: This advertiser already has Ashby in row 3.",
    "Row 7: It has no town.",
  ]
  expect tab.count(css("dialog form")) == 0
}

test "a later row in another size or color is refused, and not imported as the first" {
  tab = open_tab("/")
  choose_sheet(tab, "Advertiser,Towns,Size,Color\nOak,Ashby,box,\nOak,Colne,strip\nOak,Elstow,,yes")
  expect tab.texts(css("#bad-rows li")) == [
    "Row 3: Its size differs from this advertiser's first row, row 2.",
    "Row 4: Its color differs from this advertiser's first row, row 2.",
  ]
  expect tab.count(css("dialog form")) == 0
}

test "the plates follow what's ticked, and Cancel forgets it" {
  var plan = blank_plan(1)
  put(edit plan, at(0, 0), [0], add(edit plan, :ad, [0]))
  tab = tab_with(plan)
  choose_sheet(tab, "Advertiser,Towns")
  tab.click("Delete Item 1")
  expect tab.texts(css(".effects p")) == ["Plates go from 2 to 1."]
  tab.click("Cancel")
  expect tab.is_disabled("Undo")

  choose_sheet(tab, "Advertiser,Towns")
  expect not tab.is_checked("Delete Item 1") and tab.is_disabled("Import")
}

test "a sheet with bad rows is refused whole, and each is listed" {
  tab = open_tab("/")
  choose_sheet(tab, """
    Advertiser,Towns,Size
    Oak Vets,Ashby,box
    Bell Taxis,Ashbey,box

    oak vets,Colne,box
    Crossword,All,box
    Kiln Cafe,Colne,half
    Fox Shoes,,box
    """)
  expect tab.texts(css("#bad-rows li")) == [
    "Row 3: No town is called “Ashbey”.",
    "Row 6: That name belongs to a filler.",
    "Row 7: “half” isn't a size. The sizes are large, column, box, strip and full page.",
    "Row 8: It has no town.",
  ]
  expect tab.count(css("dialog form")) == 0
  tab.click("Close")

  choose_sheet(tab, "Advertiser,Towns,Color\n,All,red")
  expect tab.texts(css("#bad-rows li"))
    == ["Row 2: It has no advertiser. Color is yes or no, and not “red”."]
  tab.click("Close")
  expect is_untouched(tab)
}

test "a sheet that's unreadable, or hasn't its columns, is refused with the reason" {
  tab = open_tab("/")
  cases: List<(List<u8>, Text)> = [
    ("Advertiser,Size\nOak Vets,box".bytes, "It has no Towns column."),
    ([], "It has no Advertiser column and no Towns column."),
    ("Advertiser,Towns,towns".bytes, "It has more than one Towns column."),
    (
      "Advertiser,Towns\n\"Oak Vets,All".bytes,
      "It couldn't be read as CSV: a quote isn't closed, on line 2.",
    ),
    (
      concat(["Advertiser,Towns\nCaf", [0xe9], ",All"]),
      "It couldn't be read as UTF-8 text. Save it from the spreadsheet as CSV UTF-8.",
    ),
  ]
  for (bytes, reason) in cases {
    choose_sheet(tab, bytes)
    expect tab.is_visible("That sheet wasn't imported, so nothing has changed. {reason}")
    expect tab.count(css("dialog")) == 0 and tab.is_disabled("Undo")
    wait(1m)
  }
}

test "the preview closes if another tab changes an item, and otherwise both changes are kept" {
  (one, two) = (open_tab("/"), open_tab("/"))
  choose_sheet(one, weeks_sheet)
  two.click("Add a page")
  one.click("Import")
  expect figures(two) == ["47", "3 of 9", "4"]

  // A tick would otherwise pass to the next ad that's given the same id.
  choose_sheet(one, weeks_sheet)
  one.click("Delete Regal Cinema")
  two.click("Edit Regal Cinema")
  two.click("Delete")
  expect one.is_visible("The plan was changed in another tab.") and one.count(css("dialog")) == 0
}

test "if a stored plan has two ads of one name, a row shows and changes both" {
  var plan = blank_plan(1)
  for town in 0..2 {
    plan.add_item(Item { kind: :ad, title: "Kiln", towns: [town] })
  }

  tab = tab_with(plan)
  choose_sheet(tab, "Advertiser,Towns\nKiln,E")
  expect tab.texts(css("#changed td:nth-child(2)")).map(was => was[..1]) == ["A", "B"]
  tab.click("Import")
  expect saved_in(tab).items.values().map(ad => ad.towns) == [[4], [4]]
}

test "a long sheet's last row is drawn once the preview is scrolled to it" {
  set_time_limit(2m)
  tab = open_tab("/")
  tab.resize(1400, 900)
  rows = List.filled_by(150, index => "Shop {index + 1},All")
  choose_sheet(tab, "Advertiser,Towns\n{rows.join("\n")}")
  expect tab.texts(css("#added h3")) == ["Added 150"] and tab.count(css(".effects .caution")) == 150
  tab.click("Delete Tate Sports")
  wait(1s)
  expect tab.is_visible("Shop 150")
}

test "a curly apostrophe or a zero-width space doesn't make a second ad" {
  set_time_limit(2m)
  tab = open_tab("/")
  choose_sheet(tab, "Advertiser,Towns,Size\nPike’s Bakery,Ashby,box")
  expect tab.count(css("#added")) == 0 and tab.count(css("#left-out label")) == 9
  expect tab.texts(css("#changed td")) == [
    "Pike's Bakery",
    "Ashby · no size · no section · no color",
    "Ashby · box · no section · no color",
  ]
  tab.click("Import")
  expect saved_in(tab).pages == sample_plan().pages and figures(tab) == ["46", "2 of 8", "3"]
  expect tab.texts(css("#slot-2-3 .ad .headline")) == ["Pike's Bakery"]

  choose_sheet(tab, "Advertiser,Towns,Size\nPike's Bakery\u{200b},Ashby,box")
  expect tab.is_visible("This sheet has nothing to add or change.")
  tab.click("Cancel")

  tab.click("New item")
  for name in ["Pike’s Bakery", "Pike's Bakery\u{200b}", "\u{200b}"] {
    tab.type("Headline", name)
    expect tab.is_disabled("Add")
    expect tab.is_visible("Another item already has that name.") == (name != "\u{200b}")
  }
}

test "nor does it part an advertiser's rows, or make another section" {
  tab = open_tab("/")
  start = "Advertiser,Towns,Section\nDray’s Garage,Colne,What’s on\nDray's Garage"
  choose_sheet(tab, "{start},Colne,What's on")
  expect tab.texts(css("#bad-rows li")) == ["Row 3: This advertiser already has Colne in row 2."]
  tab.click("Close")

  choose_sheet(tab, "{start},Dunmore,What's on")
  expect tab.count(css("#added")) == 0
  expect tab.texts(css("#changed td")) == [
    "Dray's Garage",
    "Colne and Dunmore · no size · no section · no color",
    "Colne and Dunmore · no size · What’s on · no color",
  ]
  tab.click("Import")
  expect figures(tab) == ["46", "2 of 8", "3"]
}

test "a typed name keeps its inner spaces, and an imported one is stored with single ones" {
  tab = open_tab("/")
  tab.click("New item")
  tab.click("Advertisement")
  tab.type("Advertiser", " Oak  Vets ")
  tab.click("Add")
  expect saved_in(tab).items.values().last()?.towns == all_towns

  choose_sheet(tab, "Advertiser,Towns\noak vets,Ashby\nBell  Taxis,Colne")
  tab.click("Import")
  expect saved_in(tab).items.values()[sample_plan().items.size..] == [
    Item { kind: :ad, title: "Oak  Vets", towns: [0] },
    Item { kind: :ad, title: "Bell Taxis", towns: [2] },
  ]
  expect figures(tab) == ["46", "2 of 8", "5"]
}
