// The sales sheet as a table of text: its columns, and its rows with their numbers.
import csv
import ./names { is_blank, is_same_name, stored_from_sheet }

pub table Column | label: Str   | is_required: Bool {
  advertiser     | "Advertiser" | true
  towns          | "Towns"      | true
  size           | "Size"       | false
  section        | "Section"    | false
  color          | "Color"      | false
}

// The headings are row 1. A cell is blank if the sheet has no such column.
pub data Row {
  number: Int,
  advertiser: Text,
  towns: Text,
  size: Text = "",
  section: Text = "",
  color: Text = "",
}

pub data Sheet { columns: List<Column>, rows: List<Row> }

pub type SheetError = malformed(reason: Text) | lacks(List<Column>) | repeats(Column)

pub fn read_sheet(text: Str) -> Sheet {
  lines = filled_lines(text) catch e { fail SheetError.malformed("{e}") }
  headings = lines.first() else Line { number: 1, cells: [] }
  columns = Column.all.filter(column => headings.find(column) is not none)
  lacking = Column.all.filter(column => column.is_required and not columns.has(column))
  if not lacking.is_empty() { fail SheetError.lacks(lacking) }

  // There would be no telling which of the two was meant.
  for column in columns {
    if headings.cells.count(cell => is_same_name(cell, column.label)) > 1 {
      fail SheetError.repeats(column)
    }
  }

  places = Column.all.map(column => headings.find(column))
  rows = lines[1..].map(line => Row {
    number: line.number - headings.number + 1,
    advertiser: line.cell(places[Int(Column.advertiser)]),
    towns: line.cell(places[Int(Column.towns)]),
    size: line.cell(places[Int(Column.size)]),
    section: line.cell(places[Int(Column.section)]),
    color: line.cell(places[Int(Column.color)]),
  })

  Sheet { columns, rows }
}

// `number` is the one that a spreadsheet shows beside it.
data Line { number: Int, cells: List<Text> }

// A spreadsheet saves a blank row as a line of commas.
fn filled_lines(text: Str) -> List<Line> {
  repaired = csv.repair(text, ',')  // Some Macs end their lines with CR alone.
  var reader = csv.reader(repaired, ','), lines = List<Line>()
  while reader.next() {
    if reader.row.all(cell => is_blank(cell)) { continue }
    lines.push(Line { number: reader.row_number, cells: reader.row })
  }

  lines
}

fn Line.find(self, column: Column) -> Size? {
  @cells.find_where(cell => is_same_name(cell, column.label))
}

// A line may leave off the blank cells at its end.
fn Line.cell(self, place: Size?) -> Text {
  if place is some(index) and @cells.get(index) is some(cell) {
    stored_from_sheet(cell)
  } else {
    ""
  }
}
