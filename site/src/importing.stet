// What a sheet of bookings does to the plan.
import ./bookings { Bookings }
import ./items { Item }
import ./names { is_same_name, name_key }
import ./plan { Plan }
import ./towns { Town, all_towns }

// `ticked` has the ids of the ads to delete. Only those that the sheet leaves out can be.
pub fn with_bookings(plan: Plan, bookings: Bookings, ticked: [Int]) -> Plan {
  var after = plan
  for id, item in plan.items {
    booked = as_booked(item, bookings)
    if booked != item { after.replace_item(id, booked) }
  }

  // Deleting comes last, so that no new ad gets the id of one that has just gone.
  for ad in ads_added(plan, bookings) { after.add_item(ad) }

  for id in ads_left_out(plan, bookings) {
    if ticked.has(id) { after.remove_item(id) }
  }

  after
}

pub fn ads_added(plan: Plan, bookings: Bookings) -> List<Item> {
  taken = Set.of(plan.items.values().map(item => name_key(item.title)))
  bookings.ads.values().filter(ad => not taken.has(name_key(ad.title)))
}

// Returns each as it is and as it will be.
pub fn ads_changed(plan: Plan, bookings: Bookings) -> List<(Item, Item)> {
  plan.items.map((_, item) => (item, as_booked(item, bookings))).filter(((was, now)) => was != now)
}

// Returns their ids.
pub fn ads_left_out(plan: Plan, bookings: Bookings) -> List<Int> {
  plan.items.filter((_, item) => is_left_out(item, bookings)).keys()
}

fn is_left_out(item: Item, bookings: Bookings) -> Bool {
  item.kind == :ad and not bookings.ads.has(name_key(item.title))
}

// An ad with the details that the sheet has columns for. Any other item is as it was.
fn as_booked(item: Item, bookings: Bookings) -> Item {
  if item.kind != :ad { return item }
  booked = bookings.ads.get(name_key(item.title)) else return item
  var ad = item
  if not are_same_towns(ad.towns, booked.towns) { ad.towns = booked.towns }
  if bookings.columns.has(:size) { ad.size = booked.size }
  if bookings.columns.has(:color) { ad.is_sold_in_color = booked.is_sold_in_color }
  if bookings.columns.has(:section) and not is_same_section(ad.section, booked.section) {
    ad.section = booked.section
  }

  ad
}

// A file that was written by hand may have them in any order.
fn are_same_towns(a: [Town], b: [Town]) -> Bool {
  all_towns.all(town => a.has(town) == b.has(town))
}

fn is_same_section(a: Text?, b: Text?) -> Bool {
  if a is some(first) and b is some(second) { is_same_name(first, second) } else { a == b }
}
