// Turns a sheet's rows into ads, or else says what's wrong with each bad row.
import ./items { Item, Kind }
import ./layouts { Shape }
import ./names { is_blank, is_complete, is_same_name, name_key, single_spaced }
import ./plan { Plan }
import ./sheet { Column, Row, Sheet }
import ./towns { Town, all_towns }

// The ads are in the sheet's order, each under the key of its name. They're blank in any detail
// that the sheet has no column for.
pub type Bookings { pub readonly columns: List<Column>, pub readonly ads: Map<Text, Item> }
  claim every key, ad in @ads {
    key == name_key(ad.title) and ad.kind == :ad and is_complete(ad)
  }

pub type Mistake =
  | no_name
  | repeats(row: Int)
  | belongs_to(Kind)
  | no_town
  | unknown_town(Text)
  | unknown_size(Text)
  | unknown_color(Text)

pub data BadRow { number: Int, mistakes: List<Mistake> }
pub type Checked = accepted(Bookings) | refused(List<BadRow>)

pub fn check_sheet(plan: Plan, sheet: Sheet) -> Checked {
  // One bad row refuses the whole sheet, and nothing else does.
  claim (result is :accepted(_))
    == every index in 0..sheet.rows.size { not is_bad(plan, sheet.rows, index) }

  // Otherwise every row is taken, and nothing else.
  claim if result is :accepted(bookings) {
    bookings.columns == sheet.columns and are_ads_of(plan, sheet.rows, bookings.ads)
  }

  other_kinds = kinds_of_others(plan)
  var first_rows = Map<Text, Int>(), ads = Map<Text, Item>(), bad_rows = List<BadRow>()
  for row in sheet.rows {
    key = name_key(row.advertiser)
    var mistakes = List<Mistake>()
    if is_blank(row.advertiser) {
      mistakes.push(:no_name)
    } else {
      if first_rows.get(key) is some(number) { mistakes.push(:repeats(number)) }
      if other_kinds.get(key) is some(kind) { mistakes.push(:belongs_to(kind)) }
      if not first_rows.has(key) { first_rows[key] = row.number }
    }

    mistakes.append(mistakes_in_details(plan, row))
    if mistakes.is_empty() {
      ads[key] = ad_in(plan, row)
    } else {
      bad_rows.push(BadRow { number: row.number, mistakes })
    }
  }

  if not bad_rows.is_empty() { return :refused(bad_rows) }
  :accepted(Bookings { columns: sheet.columns, ads })
}

spec fn is_bad(plan: Plan, rows: [Row], index: Int) -> Bool {
  require 0 <= index < rows.size

  name = rows[index].advertiser
  is_blank(name)
    or (any earlier in rows[..index] {
      not is_blank(earlier.advertiser) and is_same_name(earlier.advertiser, name)
    })
    or (any _, item in plan.items { item.kind != :ad and is_same_name(item.title, name) })
    or not mistakes_in_details(plan, rows[index]).is_empty()
}

spec fn are_ads_of(plan: Plan, rows: [Row], ads: Map<Text, Item>) -> Bool {
  ads.size == rows.size
    and every row in rows { ads.get(name_key(row.advertiser)) == ad_in(plan, row) }
}

// The names that belong to stories and fillers, by their keys.
fn kinds_of_others(plan: Plan) -> Map<Text, Kind> {
  var kinds = Map<Text, Kind>()
  for _, item in plan.items {
    if item.kind != :ad { kinds[name_key(item.title)] = item.kind }
  }

  kinds
}

fn mistakes_in_details(plan: Plan, row: Row) -> List<Mistake> {
  var mistakes = unknown_towns(plan, row.towns).map(name => Mistake.unknown_town(name))
  if mistakes.is_empty() and towns_in(plan, row.towns).is_empty() { mistakes.push(:no_town) }
  if not is_blank(row.size) and size_called(row.size) is none {
    mistakes.push(:unknown_size(row.size))
  }

  if not (is_blank(row.color) or is_same_name(row.color, "yes") or is_same_name(row.color, "no")) {
    mistakes.push(:unknown_color(row.color))
  }

  mistakes
}

fn ad_in(plan: Plan, row: Row) -> Item {
  Item {
    kind: :ad,
    title: row.advertiser,
    towns: towns_in(plan, row.towns),
    is_sold_in_color: is_same_name(row.color, "yes"),
    size: size_called(row.size),
    section: if is_blank(row.section) { none } else { row.section },
  }
}

fn size_called(name: Str) -> Shape? {
  Shape.all.first_where(size => is_same_name(size.label, name))
}

fn towns_in(plan: Plan, cell: Str) -> List<Town> {
  if is_same_name(cell, "All") { return all_towns }
  names = names_in(cell)
  all_towns.filter(town => names.any(name => is_same_name(name, plan.town_names[town])))
}

fn unknown_towns(plan: Plan, cell: Str) -> List<Text> {
  if is_same_name(cell, "All") { return [] }
  names_in(cell).filter(name => not plan.town_names.any(known => is_same_name(name, known)))
}

fn names_in(cell: Str) -> List<Text> {
  cell.split(';').list().map(name => single_spaced(name)).filter(name => not name.is_empty())
}
