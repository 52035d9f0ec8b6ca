// Merges a sheet's rows into one ad for each advertiser, unless any row is bad.
import ./bad_rows {
  BadRow, bad_rows_in, disagrees, has_bad_details, is_bad, is_booked, is_first_row, lists_bad_rows,
}
import ./entries { is_color, is_size, is_yes, read_entry, size_in, towns_in }
import ./items { Item }
import ./names { is_blank, name_key }
import ./objections { is_complete }
import ./plan { Plan }
import ./sheet { Column, Row, Sheet }
import ./towns { Town, all_towns }

// The ads are in the order of their first rows, each under the key of its name. They're blank in
// any detail that the sheet has no column for.
pub type Bookings { pub readonly columns: List<Column>, pub readonly ads: Map<Text, Item> }
  claim every key, ad in @ads { is_booking(key, ad) }

pub type Checked = accepted(Bookings) | refused(List<BadRow>)

pub fn check_sheet(plan: Plan, sheet: Sheet) -> Checked {
  // One bad row refuses the whole sheet, and nothing else does.
  claim (result is :accepted(_))
    == every index in 0..sheet.rows.size { not is_bad(plan, sheet.rows, index) }
  claim if result is :refused(bad_rows) {
    lists_bad_rows(plan, sheet.rows, sheet.rows.size, bad_rows)
  }

  // Otherwise each advertiser has one ad, which is its first row's but for the towns.
  claim if result is :accepted(bookings) {
    bookings.columns == sheet.columns
      and has_first_rows(sheet.rows, sheet.rows.size, bookings.ads)
      and has_booked_towns(plan, sheet.rows, sheet.rows.size, bookings.ads)
  }

  // Nothing that sales filled in is lost, whichever row it's on.
  claim if result is :accepted(bookings) {
    has_all_details(sheet.rows, sheet.rows.size, bookings.ads)
  }

  // No ad has the name of a story or a filler.
  claim if result is :accepted(bookings) {
    every _, item in plan.items {
      item.kind == :ad or not bookings.ads.has(name_key(item.title))
    }
  }

  // An ad has each of its towns once, in the usual order.
  claim if result is :accepted(bookings) {
    every _, ad in bookings.ads { are_in_order(ad.towns) }
  }

  bad_rows = bad_rows_in(plan, sheet.rows)
  if not bad_rows.is_empty() { return :refused(bad_rows) }

  :accepted(Bookings { columns: sheet.columns, ads: merged_ads(plan, sheet.rows) })
}

fn merged_ads(plan: Plan, rows: [Row]) -> Map<Text, Item> {
  proved require every index in 0..rows.size { not is_bad(plan, rows, index) }
  claim every key, ad in result { is_booking(key, ad) }
  claim has_all_details(rows, rows.size, result)
  claim has_first_rows(rows, rows.size, result)
  claim has_booked_towns(plan, rows, rows.size, result)
  claim every _, ad in result { are_in_order(ad.towns) }

  var ads = Map<Text, Item>()
  for index, row in rows {
    invariant every key, ad in ads { is_booking(key, ad) }
    invariant has_all_details(rows, index, ads)
    invariant has_first_rows(rows, index, ads)
    invariant has_booked_towns(plan, rows, index, ads)
    invariant every _, ad in ads { are_in_order(ad.towns) }

    name = name_key(row.advertiser)
    prove not is_bad(plan, rows, index)
    prove not has_bad_details(plan, row)
    booked = ad_in(plan, row)
    prove ads.has(name) == not is_first_row(rows, index)
    if ads.get(name) is some(ad) {
      // The ad has its first row's details, and a good row doesn't disagree with those.
      prove every first in 0..index {
        if is_from(rows, first, name, ad) { has_details_of(ad, row) }
      } by {
        if is_from(rows, first, name, ad) {
          prove not is_bad(plan, rows, first)
          prove not has_bad_details(plan, rows[first])
          prove is_size(rows[first].size) and is_color(rows[first].color)
          prove is_size(row.size) and is_color(row.color)
          prove not disagrees(rows[first], row)
        }
      }

      prove has_details_of(ad, row)
      prove is_booking(name, ad)
      ads[name] = with_towns(ad, booked.towns)
    } else {
      ads[name] = booked
    }
  }

  ads
}

fn ad_in(plan: Plan, row: Row) -> Item {
  proved require not is_blank(row.advertiser) and not has_bad_details(plan, row)
  claim is_booking(name_key(row.advertiser), result)
  claim is_as_on(result, row) and has_details_of(result, row)
  claim result.towns == towns_in(plan, row.towns) and are_in_order(result.towns)

  entry = read_entry(plan, row)
  Item {
    kind: :ad,
    title: row.advertiser,
    towns: entry.towns,
    is_sold_in_color: entry.is_sold_in_color(),
    size: if entry.size is :known(size) { size } else { none },
    section: entry.section,
  }
}

fn with_towns(ad: Item, towns: [Town]) -> Item {
  claim are_in_order(result.towns)
  claim ad.towns.is_empty() or not result.towns.is_empty()
  claim every town: Town {
    result.towns.has(town) == (ad.towns.has(town) or towns.has(town))
  }

  Item { ..ad, towns: all_towns.filter(town => ad.towns.has(town) or towns.has(town)) }
}

spec fn has_first_rows(rows: [Row], count: Int, ads: Map<Text, Item>) -> Bool {
  0 <= count <= rows.size
    and (every index in 0..count { ads.has(name_key(rows[index].advertiser)) })
    and every key, ad in ads {
      any first in 0..count { is_from(rows, first, key, ad) }
    }
}

// Whether this is the advertiser's first row, and the ad has its spelling and its details.
spec fn is_from(rows: [Row], first: Int, key: Str, ad: Item) -> Bool {
  is_first_row(rows, first)
    and key == name_key(rows[first].advertiser)
    and is_as_on(ad, rows[first])
}

spec fn is_as_on(ad: Item, row: Row) -> Bool {
  ad.title == row.advertiser
    and ad.size == size_in(row.size)
    and ad.is_sold_in_color == is_yes(row.color)
    and if is_blank(row.section) { ad.section is none } else { ad.section == row.section }
}

// Whether each ad is sold for every town on its rows, and for no other.
spec fn has_booked_towns(plan: Plan, rows: [Row], count: Int, ads: Map<Text, Item>) -> Bool {
  every key, ad in ads {
    every town: Town {
      ad.towns.has(town) == is_booked(plan, rows, count, key, town)
    }
  }
}

spec fn are_in_order(towns: [Town]) -> Bool {
  every later in 1..towns.size { towns[later - 1] < towns[later] }
}

spec fn has_all_details(rows: [Row], count: Int, ads: Map<Text, Item>) -> Bool {
  0 <= count <= rows.size and every index in 0..count {
    ads.get(name_key(rows[index].advertiser)) is some(ad) and has_details_of(ad, rows[index])
  }
}

spec fn has_details_of(ad: Item, row: Row) -> Bool {
  (is_blank(row.size) or (ad.size is not none and ad.size == size_in(row.size)))
    and (is_blank(row.section)
      or (ad.section is some(section) and name_key(section) == name_key(row.section)))
    and (is_blank(row.color) or ad.is_sold_in_color == is_yes(row.color))
}

spec fn is_booking(key: Str, ad: Item) -> Bool {
  key == name_key(ad.title) and ad.kind == :ad and is_complete(ad)
}
