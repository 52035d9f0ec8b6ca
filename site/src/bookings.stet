// Turns a sheet's rows into ads, or else says what's wrong with each bad row.
import ./entries {
  Cell, Entry, is_color, is_size, is_yes, read_entry, size_in, towns_in, unknown_towns_in,
}
import ./items { Item, Kind }
import ./names { is_blank, is_same_section, name_key }
import ./objections { is_complete }
import ./plan { Plan }
import ./sheet { Column, Row, Sheet }
import ./towns { Town, all_towns }

// The ads are in the order of their first rows, each under the key of its name. They're blank in
// any detail that the sheet has no column for.
pub type Bookings { pub readonly columns: List<Column>, pub readonly ads: Map<Text, Item> }
  claim every key, ad in @ads { is_booking(key, ad) }

pub type Mistake =
  | no_name
  | repeats(town: Town, row: Int)
  | differs(column: Column, row: Int)
  | belongs_to(Kind)
  | no_town
  | unknown_town(Text)
  | unknown_size(Text)
  | unknown_color(Text)

pub data BadRow { number: Int, mistakes: List<Mistake> }
pub type Checked = accepted(Bookings) | refused(List<BadRow>)

pub fn check_sheet(plan: Plan, sheet: Sheet) -> Checked {
  // One bad row refuses the whole sheet, and nothing else does.
  claim (result is :accepted(_))
    == every index in 0..sheet.rows.size { not is_bad(plan, sheet.rows, index) }
  claim if result is :refused(bad_rows) {
    lists_bad_rows(plan, sheet.rows, sheet.rows.size, bad_rows)
  }

  // Otherwise each advertiser has one ad, which is its first row's but for the towns.
  claim if result is :accepted(bookings) {
    bookings.columns == sheet.columns
      and has_first_rows(sheet.rows, sheet.rows.size, bookings.ads)
      and has_booked_towns(plan, sheet.rows, sheet.rows.size, bookings.ads)
  }

  // Nothing that sales filled in is lost, whichever row it's on.
  claim if result is :accepted(bookings) {
    has_all_details(sheet.rows, sheet.rows.size, bookings.ads)
  }

  // No ad has the name of a story or a filler.
  claim if result is :accepted(bookings) {
    every _, item in plan.items {
      item.kind == :ad or not bookings.ads.has(name_key(item.title))
    }
  }

  // With one row for each advertiser, every row is an ad as it stands, and nothing else is.
  claim if result is :accepted(bookings) and are_first_rows(sheet.rows, sheet.rows.size) {
    has_each_row(plan, sheet.rows, sheet.rows.size, bookings.ads)
  }

  bad_rows = bad_rows_in(plan, sheet.rows)
  if not bad_rows.is_empty() { return :refused(bad_rows) }

  :accepted(Bookings { columns: sheet.columns, ads: merged_ads(plan, sheet.rows) })
}

fn merged_ads(plan: Plan, rows: [Row]) -> Map<Text, Item> {
  proved require every index in 0..rows.size { not is_bad(plan, rows, index) }
  claim every key, ad in result { is_booking(key, ad) }
  claim has_all_details(rows, rows.size, result)
  claim has_first_rows(rows, rows.size, result)
  claim has_booked_towns(plan, rows, rows.size, result)
  claim if are_first_rows(rows, rows.size) { has_each_row(plan, rows, rows.size, result) }

  var ads = Map<Text, Item>()
  for index, row in rows {
    invariant every key, ad in ads { is_booking(key, ad) }
    invariant has_all_details(rows, index, ads)
    invariant has_first_rows(rows, index, ads)
    invariant has_booked_towns(plan, rows, index, ads)
    invariant if are_first_rows(rows, index) { has_each_row(plan, rows, index, ads) }

    name = name_key(row.advertiser)
    booked = read_entry(plan, row).as_ad()
    prove ads.has(name) == not is_first_row(rows, index)
    prove not is_bad(plan, rows, index)
    if ads.get(name) is some(ad) {
      // The ad has its first row's details, and a good row doesn't disagree with those.
      prove every first in 0..index {
        if is_from(rows, first, name, ad) { has_details_of(ad, row) }
      } by {
        if is_from(rows, first, name, ad) {
          prove not is_bad(plan, rows, first)
          prove is_size(rows[first].size) and is_color(rows[first].color)
          prove is_size(row.size) and is_color(row.color)
          prove not disagrees(rows[first], row)
        }
      }

      prove has_details_of(ad, row)
      prove is_booking(name, ad)
      ads[name] = with_towns(ad, booked.towns)
    } else {
      prove has_details_of(booked, row)
      prove is_booking(name, booked)
      ads[name] = booked
    }
  }

  ads
}

fn with_towns(ad: Item, towns: [Town]) -> Item {
  claim ad.towns.is_empty() or not result.towns.is_empty()
  claim every town: Town {
    result.towns.has(town) == (ad.towns.has(town) or towns.has(town))
  }

  Item { ..ad, towns: all_towns.filter(town => ad.towns.has(town) or towns.has(town)) }
}

spec fn has_first_rows(rows: [Row], count: Int, ads: Map<Text, Item>) -> Bool {
  0 <= count <= rows.size
    and (every index in 0..count { ads.has(name_key(rows[index].advertiser)) })
    and every key, ad in ads {
      any first in 0..count { is_from(rows, first, key, ad) }
    }
}

// Whether this is the advertiser's first row, and the ad has its spelling and its details.
spec fn is_from(rows: [Row], first: Int, key: Str, ad: Item) -> Bool {
  if not is_first_row(rows, first) { return false }
  row = rows[first]
  key == name_key(row.advertiser)
    and ad.title == row.advertiser
    and ad.size == size_in(row.size)
    and ad.is_sold_in_color == is_yes(row.color)
    and if is_blank(row.section) { ad.section is none } else { ad.section == row.section }
}

spec fn is_first_row(rows: [Row], index: Int) -> Bool {
  0 <= index < rows.size and every earlier in 0..index {
    name_key(rows[earlier].advertiser) != name_key(rows[index].advertiser)
  }
}

spec fn are_first_rows(rows: [Row], count: Int) -> Bool {
  every index in 0..count { is_first_row(rows, index) }
}

spec fn has_each_row(plan: Plan, rows: [Row], count: Int, ads: Map<Text, Item>) -> Bool {
  0 <= count <= rows.size and ads.size == count and every index in 0..count {
    ads.get(name_key(rows[index].advertiser)) == read_entry(plan, rows[index]).as_ad()
  }
}

// Whether each ad is sold for every town on its rows, and for no other.
spec fn has_booked_towns(plan: Plan, rows: [Row], count: Int, ads: Map<Text, Item>) -> Bool {
  every key, ad in ads {
    every town: Town {
      ad.towns.has(town) == is_booked(plan, rows, count, key, town)
    }
  }
}

// Whether one of the first `count` rows gives this advertiser this town.
pub spec fn is_booked(plan: Plan, rows: [Row], count: Int, key: Str, town: Town) -> Bool {
  0 <= count <= rows.size and any index in 0..count {
    name_key(rows[index].advertiser) == key and towns_in(plan, rows[index].towns).has(town)
  }
}

spec fn has_all_details(rows: [Row], count: Int, ads: Map<Text, Item>) -> Bool {
  0 <= count <= rows.size and every index in 0..count {
    ads.get(name_key(rows[index].advertiser)) is some(ad) and has_details_of(ad, rows[index])
  }
}

spec fn has_details_of(ad: Item, row: Row) -> Bool {
  (is_blank(row.size) or (ad.size is not none and ad.size == size_in(row.size)))
    and (is_blank(row.section)
      or (ad.section is some(section) and name_key(section) == name_key(row.section)))
    and (is_blank(row.color) or ad.is_sold_in_color == is_yes(row.color))
}

spec fn is_booking(key: Str, ad: Item) -> Bool {
  key == name_key(ad.title) and ad.kind == :ad and is_complete(ad)
}

spec fn is_bad(plan: Plan, rows: [Row], index: Int) -> Bool {
  require 0 <= index < rows.size

  name = rows[index].advertiser
  is_blank(name)
    or repeats_a_town(plan, rows, index)
    or disagrees_with_first_row(rows, index)
    or (any _, item in plan.items { item.kind != :ad and name_key(item.title) == name_key(name) })
    or has_bad_details(plan, rows[index])
}

spec fn repeats_a_town(plan: Plan, rows: [Row], index: Int) -> Bool {
  0 <= index < rows.size and any town in towns_in(plan, rows[index].towns) {
    is_booked(plan, rows, index, name_key(rows[index].advertiser), town)
  }
}

spec fn disagrees_with_first_row(rows: [Row], index: Int) -> Bool {
  0 <= index < rows.size and any first in 0..index {
    is_first_row(rows, first)
      and name_key(rows[first].advertiser) == name_key(rows[index].advertiser)
      and disagrees(rows[first], rows[index])
  }
}

spec fn disagrees(first: Row, later: Row) -> Bool {
  has_other_size =
    is_size(first.size) and is_size(later.size) and size_in(first.size) != size_in(later.size)
  has_other_section = is_blank(first.section) or name_key(first.section) != name_key(later.section)
  has_other_color =
    is_color(first.color) and is_color(later.color) and is_yes(first.color) != is_yes(later.color)
  (has_other_size and not is_blank(later.size))
    or (has_other_section and not is_blank(later.section))
    or (has_other_color and not is_blank(later.color))
}

spec fn has_bad_details(plan: Plan, row: Row) -> Bool {
  towns_in(plan, row.towns).is_empty()
    or not unknown_towns_in(plan, row.towns).is_empty()
    or not is_size(row.size)
    or not is_color(row.color)
}

// Whether the list has each bad row among the first `count`, with a reason, and no good one.
spec fn lists_bad_rows(plan: Plan, rows: [Row], count: Int, listed: [BadRow]) -> Bool {
  0 <= count <= rows.size
    and (every index in 0..count {
      if is_bad(plan, rows, index) {
        any bad in listed { bad.number == rows[index].number }
      }
    })
    and every bad in listed {
      not bad.mistakes.is_empty() and any index in 0..count {
        bad.number == rows[index].number and is_bad(plan, rows, index)
      }
    }
}

fn bad_rows_in(plan: Plan, rows: [Row]) -> List<BadRow> {
  claim lists_bad_rows(plan, rows, rows.size, result)

  other_kinds = kinds_of_others(plan)
  var first_rows = Map<Text, Size>(), town_rows = Map<(Text, Town), Int>()
  var bad_rows = List<BadRow>()
  for index, row in rows {
    invariant lists_bad_rows(plan, rows, index, bad_rows)
    invariant every key: Text {
      every town: Town {
        town_rows.has((key, town)) == is_booked(plan, rows, index, key, town)
      }
    }

    invariant every earlier in 0..index { first_rows.has(name_key(rows[earlier].advertiser)) }
    invariant every key, first in first_rows {
      first < index and is_first_row(rows, first) and name_key(rows[first].advertiser) == key
    }

    name = name_key(row.advertiser)
    entry = read_entry(plan, row)
    towns = entry.towns
    var repeats = List<Mistake>()
    for at, town in towns {
      invariant repeats.is_empty() == every done in towns[..at] { not town_rows.has((name, done)) }

      if town_rows.get((name, town)) is some(number) { repeats.push(:repeats(town, number)) }
    }

    prove repeats.is_empty() == not repeats_a_town(plan, rows, index)
    differences = if first_rows.get(name) is some(first) {
      differences_from(read_entry(plan, rows[first]), entry)
    } else {
      []
    }

    prove differences.is_empty() == not disagrees_with_first_row(rows, index)
    prove other_kinds.has(name)
      == any _, item in plan.items { item.kind != :ad and name_key(item.title) == name }
    mistakes = mistakes_in_name(row, repeats + differences, other_kinds.get(name))
      + mistakes_in_details(entry)
    prove mistakes.is_empty() == not is_bad(plan, rows, index)
    if not mistakes.is_empty() { bad_rows.push(BadRow { number: row.number, mistakes }) }
    if not first_rows.has(name) { first_rows[name] = index }
    for at, town in towns {
      invariant every key: Text {
        every other: Town {
          town_rows.has((key, other))
            == (is_booked(plan, rows, index, key, other)
              or (key == name and towns[..at].has(other)))
        }
      }

      if not town_rows.has((name, town)) { town_rows[(name, town)] = row.number }
    }
  }

  bad_rows
}

// The names that belong to stories and fillers, by their keys.
fn kinds_of_others(plan: Plan) -> Map<Text, Kind> {
  claim every key: Text {
    result.has(key)
      == any _, item in plan.items { item.kind != :ad and name_key(item.title) == key }
  }

  var kinds = Map<Text, Kind>()
  for _, item in plan.items {
    invariant every key: Text {
      kinds.has(key) == any id, done in plan.items {
        not _rest.has(id) and done.kind != :ad and name_key(done.title) == key
      }
    }

    if item.kind != :ad { kinds[name_key(item.title)] = item.kind }
  }

  kinds
}

// `clashes` are with the advertiser's earlier rows, which a row with no name doesn't have.
fn mistakes_in_name(row: Row, clashes: [Mistake], owner: Kind?) -> List<Mistake> {
  claim result.is_empty() == (not is_blank(row.advertiser) and clashes.is_empty() and owner is none)

  if is_blank(row.advertiser) { return [:no_name] }
  var mistakes: List<Mistake> = clashes
  if owner is some(kind) { mistakes.push(:belongs_to(kind)) }
  mistakes
}

fn mistakes_in_details(entry: Entry) -> List<Mistake> {
  var mistakes = entry.unknown_towns.map(name => Mistake.unknown_town(name))
  if mistakes.is_empty() and entry.towns.is_empty() { mistakes.push(:no_town) }
  if entry.size is :unknown(cell) { mistakes.push(:unknown_size(cell)) }
  if entry.color is :unknown(cell) { mistakes.push(:unknown_color(cell)) }
  mistakes
}

// What a later row fills in that its ad wouldn't have, since that goes by the first row.
fn differences_from(first: Entry, later: Entry) -> List<Mistake> {
  var columns = List<Column>()
  if can_compare(first.size, later.size) and first.size != later.size { columns.push(:size) }
  if later.section is not none and not is_same_section(first.section, later.section) {
    columns.push(:section)
  }

  if can_compare(first.color, later.color)
      and first.is_sold_in_color() != later.is_sold_in_color() {
    columns.push(:color)
  }

  columns.map(column => Mistake.differs(column, first.number))
}

// An unknown size or color is a mistake of its own, and there's no telling what it meant.
fn can_compare<T>(first: Cell<T>, later: Cell<T>) -> Bool {
  first is not :unknown(_) and later is :known(_)
}
