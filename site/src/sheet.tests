import csv

fn numbered(text: Str) -> List<(Int, Text)> {
  read_sheet(text).rows.map(row => (row.number, row.advertiser))
}

test "columns are found in any order, case and spacing, and others are ignored" {
  sheet = read_sheet("Note, COLOR ,towns,,Note,Advertiser\u{a0}\n1,yes,All,2,3, Oak  Vets ,4\n")
  expect sheet.columns == [:advertiser, :towns, :color]
  expect sheet.rows == [Row { number: 2, advertiser: "Oak Vets", towns: "All", color: "yes" }]
}

test "a sheet reads the same with a byte order mark, and with any line ending" {
  lines: List<Text> = [`"Advertiser",Towns`, `"Hart, Son & Co",All`, "", `"The ""Café""",All`]
  ending = each("\n", "\r\n", "\r")
  text = "{each("", "\u{feff}")}{lines.join(ending)}{each("", ending)}"
  expect numbered(text) == [(2, "Hart, Son & Co"), (4, `The "Café"`)]
}

test "blank rows are skipped but counted, and a line break in a cell isn't counted" {
  text = "\n,\nAdvertiser,Towns,Order\n\"Oak\nVets\",All\n,,\n \n\nKiln\n,,107\n"
  expect numbered(text) == [(2, "Oak Vets"), (6, "Kiln"), (7, "")]
}

test "a sheet needs its two columns, once each, but needs no rows" {
  expect read_sheet("Advertiser,Town\nOak Vets,All") fails SheetError.lacks([:towns])
  expect read_sheet("Towns") fails SheetError.lacks([:advertiser])
  expect read_sheet("") fails SheetError.lacks([:advertiser, :towns])
  expect read_sheet("Advertiser,Size,Towns,size") fails SheetError.repeats(:size)
  expect read_sheet("Advertiser,Towns").rows == []
}

test "a sheet with a quote that isn't closed is unreadable, though it starts well" {
  expect read_sheet("Advertiser,Towns\nOak Vets,All\n\"Kiln,All\n") fails SheetError.malformed(_)
}

test "whatever is in its cells, each row that's written is read" (rows: List<(Text, Text)>) {
  var writer = csv.Writer.for_programs(',')
  writer.write_row(["Section", "Towns", "Advertiser"])
  var expected = List<Row>()
  for index, (name, section) in rows {
    writer.write_row([section, "All", name])
    expected.push(Row {
      number: index + 2,
      advertiser: stored_from_sheet(name),
      towns: "All",
      section: stored_from_sheet(section),
    })
  }

  expect read_sheet(writer.take_text()).rows == expected
}
