// What the cells of a sheet's row mean.
import ./layouts { Shape }
import ./names { is_blank, is_same_name, stored_from_sheet }
import ./plan { Plan }
import ./sheet { Row }
import ./towns { Town, all_towns }

pub type Cell<T> = blank | known(T) | unknown(Text)

// A row as it was understood, whether or not it's a good one.
pub type Entry {
  pub readonly row: Row,
  pub readonly towns: List<Town>,
  pub readonly unknown_towns: List<Text>,
  pub readonly size: Cell<Shape>,
  pub readonly section: Text?,
  pub readonly color: Cell<Bool>,
}
  claim match @size {
    :blank => is_blank(@row.size)
    :known(size) => size_in(@row.size) == size
    :unknown(_) => not is_size(@row.size)
  }

  claim if is_blank(@row.section) { @section is none } else { @section == @row.section }
  claim match @color {
    :blank => is_blank(@row.color)
    :known(is_sold) =>
      not is_blank(@row.color) and is_color(@row.color) and is_sold == is_yes(@row.color)
    :unknown(_) => not is_color(@row.color)
  }

pub fn read_entry(plan: Plan, row: Row) -> Entry {
  Entry {
    row,
    towns: towns_in(plan, row.towns),
    unknown_towns: unknown_towns_in(plan, row.towns),
    size: read_size(row.size),
    section: if is_blank(row.section) { none } else { row.section },
    color: read_color(row.color),
  }
}

pub fn Entry.is_sold_in_color(self) -> Bool { @color == :known(true) }

fn read_size(cell: Str) -> Cell<Shape> {
  if is_blank(cell) { return :blank }
  size = Shape.all.first_where(size => is_same_name(size.label, cell)) else return :unknown(cell)
  :known(size)
}

fn read_color(cell: Str) -> Cell<Bool> {
  if is_blank(cell) { return :blank }
  if is_same_name(cell, "yes") { return :known(true) }
  if is_same_name(cell, "no") { :known(false) } else { :unknown(cell) }
}

pub fn towns_in(plan: Plan, cell: Str) -> List<Town> {
  if is_same_name(cell, "All") { return all_towns }
  names = names_in(cell)
  all_towns.filter(town => names.any(name => is_same_name(name, plan.town_names[town])))
}

pub fn unknown_towns_in(plan: Plan, cell: Str) -> List<Text> {
  if is_same_name(cell, "All") { return [] }
  names_in(cell).filter(name => not plan.town_names.any(known => is_same_name(name, known)))
}

fn names_in(cell: Str) -> List<Text> {
  cell.split(';').list().map(name => stored_from_sheet(name)).filter(name => not name.is_empty())
}

// The claims about sheets go by a cell's text, with these, and not by an Entry.
pub spec fn is_size(cell: Str) -> Bool { is_blank(cell) or size_in(cell) is not none }

pub spec fn size_in(cell: Str) -> Shape? {
  if is_blank(cell) {
    none
  } else {
    Shape.all.first_where(size => is_same_name(size.label, cell))
  }
}

pub spec fn is_color(cell: Str) -> Bool {
  is_blank(cell) or is_same_name(cell, "yes") or is_same_name(cell, "no")
}

pub spec fn is_yes(cell: Str) -> Bool { not is_blank(cell) and is_same_name(cell, "yes") }
