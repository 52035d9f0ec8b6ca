import csv
import random
import ./bookings { check_sheet }
import ./helpers { add, at, blank_plan, put, respelled }
import ./layouts { Shape }
import ./model { Placement, TownBits, confined, editions, plan_of, towns_from }
import ./objections { objection_to_plan }
import ./sheet { read_sheet }

fn bookings_in(plan: Plan, text: Str) -> Bookings {
  :accepted(bookings) = check_sheet(plan, read_sheet(text)) else panic("the sheet is accepted")
  bookings
}

fn plan_with(ad: Item) -> Plan {
  var plan = blank_plan(1)
  put(edit plan, at(0, 0), [0], plan.add_item(ad))
  plan
}

const kiln = Item {
  kind: :ad,
  title: "Kiln",
  towns: [1, 0],
  is_sold_in_color: true,
  size: :box,
  section: "Arts",
}

fn kiln_after(text: Str) -> Item? {
  with_bookings(plan_with(kiln), bookings_in(plan_with(kiln), text), []).items.get(1)
}

test "a blank cell clears a detail, and a missing column leaves it alone" {
  expect kiln_after("Advertiser,Towns\nKILN,C") == Item { ..kiln, towns: [2] }
  expect kiln_after("Advertiser,Towns,Size\nKiln,A;B,") == Item { ..kiln, size: none }
  expect kiln_after("Advertiser,Towns,Section\nKiln,A;B,") == Item { ..kiln, section: none }
  expect kiln_after("Advertiser,Towns,Color\nKiln,A;B,") == Item { ..kiln, is_sold_in_color: false }
}

test "another spelling, or another order of towns, is no change" {
  plan = plan_with(kiln)
  bookings = bookings_in(plan, "Advertiser,Towns,Section\nkiln,a;b,ARTS")
  expect ads_changed(plan, bookings) == [] and with_bookings(plan, bookings, []) == plan
}

test "however a sheet's cells are respelled, an advertiser has one ad" (seed: u32) {
  var rng = random.new(seed)
  old_ad = Item { ..kiln, title: respelled(`Pike's "Best"`, edit rng), section: "What's on" }
  var plan = plan_with(old_ad)
  plan.town_names[1] = respelled("St John's", edit rng)
  var writer = csv.Writer.for_programs(',')
  rows: List<List<Text>> = [
    ["Advertiser", "Towns", "Size", "Section", "Color"],
    [`Pike's "Best"`, "A", "box", "What's on", "yes"],
    ["Dray's Garage", "All", "", " ", ""],
    ["", " ", "", "", ""],
    [`Pike's "Best"`, "St John's; ", "", "What's on", ""],
    ["O'Dell", "C", "full page", "", "no"],
    ["O'Dell", "St John's", "full page", "", ""],
  ]
  for row in rows { writer.write_row(row.map(cell => respelled(cell, edit rng))) }

  after = with_bookings(plan, bookings_in(plan, writer.take_text()), [])
  expect after.items.get(1) == old_ad and objection_to_plan(after) is none
  expect after.items.values()[1..].map(ad => (ad.towns, ad.size, ad.section))
    == [(editions, none, none), ([1, 2], Shape.full, none)]
  expect ads_added(after, bookings_in(after, "Advertiser,Towns\nDray's Garage,A\nO'Dell,A")) == []
}

test "a new ad keeps its quotes and its invisible characters" {
  name = "Pi\u{feff}ke’s “Bak\u{ad}ery”"
  plan = blank_plan(0)
  expect ads_added(plan, bookings_in(plan, "Advertiser,Towns\n{name},A"))[0].title == name
}

test "a new ad comes last, and doesn't take the slots of one that's deleted" {
  var plan = plan_with(kiln)
  _ = add(edit plan, :ad, [0])
  after = with_bookings(plan, bookings_in(plan, "Advertiser,Towns\nZed,A\nOak,A"), [1])
  expect after.items.values().map(ad => ad.title) == ["Item 2", "Zed", "Oak"]
  expect after.pages == blank_plan(1).pages
}

// In the model's plan, items 3 and 4 are ads, and there are no items 6 and 7.
table Advertiser | number: Int {
  wide           | 3
  local          | 4
  new            | 6
  newer          | 7
}

table Section | cell: Str {
  blank       | ""
  sport       | "Sport"
  unheard_of  | "Pets"
}

type Id = Int where 1 <= it <= 7
data Booking { towns: TownBits, size: Shape?, section: Section, is_color: Bool }
data Columns { has_size: Bool, has_section: Bool, has_color: Bool }

// A column that the sheet shouldn't have gets a heading that means nothing.
fn sheet_of(plan: Plan, rows: Map<Advertiser, Booking>, columns: Columns) -> Text {
  var text = "Advertiser,Towns"
  text.add(if columns.has_size { ",Size" } else { ",X" })
  text.add(if columns.has_section { ",Section" } else { ",X" })
  text.add(if columns.has_color { ",Color" } else { ",X" })
  for advertiser, row in rows { text.add("\nITEM {advertiser.number},{cells_of(plan, row)}") }

  text
}

fn cells_of(plan: Plan, row: Booking) -> Text {
  towns = towns_from(row.towns).map(town => plan.town_names[town]).join(";")
  "{towns},{row.size?.label else ""},{row.section.cell},{if row.is_color { "yes" } else { "no" }}"
}

fn modeled(take ad: Item, row: Booking, columns: Columns) -> Item {
  ad.towns = towns_from(row.towns)
  if columns.has_size { ad.size = row.size }
  if columns.has_section {
    ad.section = if row.section == :blank { none } else { row.section.cell }
  }

  if columns.has_color { ad.is_sold_in_color = row.is_color }
  ad
}

test "an import agrees with a plain model, moves nothing, and changes nothing the second time" (
  placements: List<Placement>,
  rows: Map<Advertiser, Booking>,
  columns: Columns,
  ticked: List<Id>,
) {
  plan = confined(plan_of(placements))
  text = sheet_of(plan, rows, columns)
  after = with_bookings(plan, bookings_in(plan, text), ticked.map(id => Int(id)))

  var items = copy plan.items, pages = copy plan.pages
  for advertiser, row in rows {
    blank = Item { kind: :ad, title: "ITEM {advertiser.number}", towns: [] }
    items[advertiser.number] = modeled(items.get(advertiser.number) else blank, row, columns)
  }

  for advertiser in [Advertiser.wide, :local] {
    if rows.has(advertiser) or not ticked.any(id => id == advertiser.number) { continue }
    items.retain((id, _) => id != advertiser.number)
    for edit page in pages {
      for slot in 0..page.slots.size {
        for town in editions {
          if page.slots[slot].pieces[town]?.item == advertiser.number {
            page.slots[slot].pieces[town] = none
          }
        }
      }
    }
  }

  expect after.items.values() == items.values() and after.pages == pages
  expect objection_to_plan(after) is none
  expect with_bookings(after, bookings_in(after, text), []) == after
}

// An advertiser's first row has the booking, and each later one adds just the town.
data SplitRow { advertiser: Advertiser, booking: Booking, town: Town, repeats_details: Bool }

test "a sheet with several rows for an advertiser imports as it would if merged by hand" (
  placements: List<Placement>,
  rows: List<SplitRow>,
  columns: Columns,
) {
  plan = confined(plan_of(placements))
  var merged = Map<Advertiser, Booking>()
  var text = sheet_of(plan, merged, columns)
  for row in rows {
    SplitRow { advertiser, booking, town, repeats_details } = row
    first = merged.get(advertiser) else {
      text.add("\nITEM {advertiser.number},{cells_of(plan, booking)}")
      merged[advertiser] = booking
      continue
    }

    if towns_from(first.towns).has(town) { continue }
    cells = if repeats_details {
      cells_of(plan, Booking { ..first, towns: 1 << town })
    } else {
      plan.town_names[town]
    }

    text.add("\nitem  {advertiser.number},{cells}")
    merged[advertiser].towns = first.towns | (1 << town)
  }

  after = with_bookings(plan, bookings_in(plan, text), [])
  by_hand = with_bookings(plan, bookings_in(plan, sheet_of(plan, merged, columns)), [])
  expect after == by_hand and after.items.values() == by_hand.items.values()
  expect with_bookings(after, bookings_in(after, text), []) == after
}
