// Finds the rows for which a sheet is refused, and all that's wrong with each.
import ./entries {
  Cell, Entry, is_color, is_size, is_yes, read_entry, size_in, towns_in, unknown_towns_in,
}
import ./items { Kind }
import ./names { is_blank, is_same_section, name_key }
import ./plan { Plan }
import ./sheet { Column, Row }
import ./towns { Town, town_count }

pub type Mistake =
  | no_name
  | repeats(town: Town, row: Int)
  | differs(column: Column, row: Int)
  | belongs_to(Kind)
  | no_town
  | unknown_town(Text)
  | unknown_size(Text)
  | unknown_color(Text)

pub data BadRow { number: Int, mistakes: List<Mistake> }

// What an advertiser's rows have said so far. Each town has the number of the first row that had
// it.
data EarlierRows { first: Entry, by_town: [Int?; town_count] = [none; town_count] }

pub fn bad_rows_in(plan: Plan, rows: [Row]) -> List<BadRow> {
  claim lists_bad_rows(plan, rows, rows.size, result)

  other_kinds = kinds_of_others(plan)
  var advertisers = Map<Text, EarlierRows>(), bad_rows = List<BadRow>()
  for index, row in rows {
    invariant lists_bad_rows(plan, rows, index, bad_rows)
    invariant sums_up(plan, rows, index, advertisers)

    entry = read_entry(plan, row)
    key = name_key(row.advertiser)
    mistakes = all_mistakes(entry, advertisers.get(key), other_kinds.get(key))
    prove other_kinds.has(key)
      == any _, item in plan.items { item.kind != :ad and name_key(item.title) == key }
    prove is_understood(entry) == not has_bad_details(plan, row)
    prove has_town_again(advertisers.get(key), entry) == repeats_a_town(plan, rows, index) by {
      unfold repeats_a_town(plan, rows, index)
    }

    prove has_other_details(advertisers.get(key), entry) == disagrees_with_first_row(rows, index)
    prove mistakes.is_empty() == not is_bad(plan, rows, index)
    if not mistakes.is_empty() { bad_rows.push(BadRow { number: row.number, mistakes }) }
    advertisers.get_or_insert(key, EarlierRows { first: entry }).add(entry)
  }

  bad_rows
}

fn EarlierRows.add(edit self, entry: Entry) {
  claim @first == old @first
  claim every town: Town {
    (@by_town[town] is not none) == ((old @by_town)[town] is not none or entry.towns.has(town))
  }

  for town in entry.towns {
    if @by_town[town] is none { @by_town[town] = entry.row.number }
  }
}

// `owner` is the kind of the story or filler that has this name, if one does.
fn all_mistakes(entry: Entry, earlier: EarlierRows?, owner: Kind?) -> List<Mistake> {
  claim result.is_empty()
    == (not is_blank(entry.row.advertiser)
      and owner is none
      and is_understood(entry)
      and not has_town_again(earlier, entry)
      and not has_other_details(earlier, entry))

  // A row with no name is nobody's, so it can't clash with another row or with an item.
  if is_blank(entry.row.advertiser) { return [Mistake.no_name] + mistakes_in_details(entry) }

  var mistakes = List<Mistake>()
  if earlier is some(rows) {
    mistakes = repeated_towns(rows, entry) + differences_from(rows.first, entry)
  }

  if owner is some(kind) { mistakes.push(:belongs_to(kind)) }
  mistakes + mistakes_in_details(entry)
}

fn repeated_towns(earlier: EarlierRows, later: Entry) -> List<Mistake> {
  claim result.is_empty() == every town in later.towns { earlier.by_town[town] is none }

  later.towns.filter_map(town => Mistake.repeats(town, try earlier.by_town[town]))
}

// What a later row fills in that its ad wouldn't have, since that goes by the first row.
fn differences_from(first: Entry, later: Entry) -> List<Mistake> {
  claim result.is_empty() == not disagrees(first.row, later.row)

  var columns = List<Column>()
  if can_compare(first.size, later.size) and first.size != later.size { columns.push(:size) }
  if later.section is not none and not is_same_section(first.section, later.section) {
    columns.push(:section)
  }

  if can_compare(first.color, later.color)
      and first.is_sold_in_color() != later.is_sold_in_color() {
    columns.push(:color)
  }

  columns.map(column => Mistake.differs(column, first.row.number))
}

// An unknown size or color is a mistake of its own, and there's no telling what it meant.
fn can_compare<T>(first: Cell<T>, later: Cell<T>) -> Bool {
  first is not :unknown(_) and later is :known(_)
}

fn mistakes_in_details(entry: Entry) -> List<Mistake> {
  claim result.is_empty() == is_understood(entry)

  var mistakes = entry.unknown_towns.map(name => Mistake.unknown_town(name))
  if mistakes.is_empty() and entry.towns.is_empty() { mistakes.push(:no_town) }
  if entry.size is :unknown(cell) { mistakes.push(:unknown_size(cell)) }
  if entry.color is :unknown(cell) { mistakes.push(:unknown_color(cell)) }
  mistakes
}

// The names that belong to stories and fillers, by their keys.
fn kinds_of_others(plan: Plan) -> Map<Text, Kind> {
  claim every key: Text {
    result.has(key)
      == any _, item in plan.items { item.kind != :ad and name_key(item.title) == key }
  }

  var kinds = Map<Text, Kind>()
  for _, item in plan.items {
    invariant every key: Text {
      kinds.has(key) == any id, done in plan.items {
        not _rest.has(id) and done.kind != :ad and name_key(done.title) == key
      }
    }

    if item.kind != :ad { kinds[name_key(item.title)] = item.kind }
  }

  kinds
}

// Whether the list has each bad row among the first `count`, with a reason, and no good one.
pub spec fn lists_bad_rows(plan: Plan, rows: [Row], count: Int, listed: [BadRow]) -> Bool {
  0 <= count <= rows.size
    and (every index in 0..count {
      if is_bad(plan, rows, index) {
        any bad in listed { bad.number == rows[index].number }
      }
    })
    and every bad in listed {
      not bad.mistakes.is_empty() and any index in 0..count {
        bad.number == rows[index].number and is_bad(plan, rows, index)
      }
    }
}

pub spec fn is_bad(plan: Plan, rows: [Row], index: Int) -> Bool {
  require 0 <= index < rows.size

  name = rows[index].advertiser
  is_blank(name)
    or repeats_a_town(plan, rows, index)
    or disagrees_with_first_row(rows, index)
    or (any _, item in plan.items { item.kind != :ad and name_key(item.title) == name_key(name) })
    or has_bad_details(plan, rows[index])
}

spec fn repeats_a_town(plan: Plan, rows: [Row], index: Int) -> Bool {
  opaque

  0 <= index < rows.size and any town in towns_in(plan, rows[index].towns) {
    is_booked(plan, rows, index, name_key(rows[index].advertiser), town)
  }
}

// Whether one of the first `count` rows gives this advertiser this town.
pub spec fn is_booked(plan: Plan, rows: [Row], count: Int, key: Str, town: Town) -> Bool {
  0 <= count <= rows.size and any index in 0..count {
    name_key(rows[index].advertiser) == key and towns_in(plan, rows[index].towns).has(town)
  }
}

spec fn disagrees_with_first_row(rows: [Row], index: Int) -> Bool {
  opaque

  0 <= index < rows.size and any first in 0..index {
    is_first_row(rows, first)
      and name_key(rows[first].advertiser) == name_key(rows[index].advertiser)
      and disagrees(rows[first], rows[index])
  }
}

pub spec fn is_first_row(rows: [Row], index: Int) -> Bool {
  0 <= index < rows.size and every earlier in 0..index {
    name_key(rows[earlier].advertiser) != name_key(rows[index].advertiser)
  }
}

pub spec fn disagrees(first: Row, later: Row) -> Bool {
  opaque

  has_other_size =
    is_size(first.size) and is_size(later.size) and size_in(first.size) != size_in(later.size)
  has_other_section = is_blank(first.section) or name_key(first.section) != name_key(later.section)
  has_other_color =
    is_color(first.color) and is_color(later.color) and is_yes(first.color) != is_yes(later.color)
  (has_other_size and not is_blank(later.size))
    or (has_other_section and not is_blank(later.section))
    or (has_other_color and not is_blank(later.color))
}

pub spec fn has_bad_details(plan: Plan, row: Row) -> Bool {
  opaque

  towns_in(plan, row.towns).is_empty()
    or not unknown_towns_in(plan, row.towns).is_empty()
    or not is_size(row.size)
    or not is_color(row.color)
}

// Whether the map has each advertiser among the first `count` rows, with what those rows say.
spec fn sums_up(plan: Plan, rows: [Row], count: Int, advertisers: Map<Text, EarlierRows>) -> Bool {
  0 <= count <= rows.size
    and (every index in 0..count { advertisers.has(name_key(rows[index].advertiser)) })
    and every key, earlier in advertisers {
      (any first in 0..count {
        is_first_row(rows, first)
          and name_key(rows[first].advertiser) == key
          and earlier.first.row == rows[first]
      })
        and every town: Town {
          (earlier.by_town[town] is not none) == is_booked(plan, rows, count, key, town)
        }
    }
}

spec fn is_understood(entry: Entry) -> Bool {
  not entry.towns.is_empty()
    and entry.unknown_towns.is_empty()
    and is_size(entry.row.size)
    and is_color(entry.row.color)
}

spec fn has_town_again(earlier: EarlierRows?, entry: Entry) -> Bool {
  earlier is some(rows) and any town in entry.towns { rows.by_town[town] is not none }
}

spec fn has_other_details(earlier: EarlierRows?, entry: Entry) -> Bool {
  earlier is some(rows) and disagrees(rows.first.row, entry.row)
}
