// What a sheet of bookings does to the plan.
import ./bad_rows { is_booked }
import ./bookings { Bookings, check_sheet }
import ./items { Item }
import ./names { is_same_section, name_key }
import ./plan { Plan, are_set_up_alike }
import ./sheet { Sheet }
import ./towns { Town, all_towns }

// `ticked` has the ids of the ads to delete. Only those that the sheet leaves out can be.
pub fn with_bookings(plan: Plan, bookings: Bookings, ticked: [Int]) -> Plan {
  claim result.has_names_of(plan) and moves_nothing(plan, result)

  // An item is deleted only if it's ticked, and is otherwise as the sheet has it.
  claim every id, item in plan.items {
    result.items.get(id)
      == if ticked.has(id) and is_left_out(item, bookings) {
        none
      } else {
        as_booked(item, bookings)
      }
  }

  // All that's new is from the sheet, and every row is in the plan with its details.
  claim every id, item in result.items { plan.items.has(id) or is_new(item, plan, bookings) }
  claim every key, _ in bookings.ads { is_taken(result, key) }
  claim every _, item in result.items { is_up_to_date(item, bookings) }

  // No advertiser gets a second ad.
  claim adds_no_twin(plan, result)

  revised = with_revisions(plan, bookings)

  // Deleting comes last, so that no new ad gets the id of one that has just gone.
  enlarged = with_added(revised, ads_added(plan, bookings))
  after = without(enlarged, ads_left_out(plan, bookings).filter(id => ticked.has(id)))
  prove every id, item in plan.items {
    if bookings.ads.has(name_key(item.title)) {
      after.items.get(id) is some(kept) and kept.title == item.title
    }
  }

  prove every key, _ in bookings.ads {
    if is_taken(plan, key) { is_taken(after, key) }
  }

  prove every id, item in after.items { enlarged.items.get(id) == item }
  prove every id, item in enlarged.items { plan.items.has(id) or after.items.get(id) == item }
  prove every key, ad in bookings.ads {
    is_taken(plan, key) or any _, item in after.items { item == ad }
  }

  after
}

// Importing the same sheet again finds nothing to add or change.
pub proof fn importing_again_changes_nothing(
  plan: Plan,
  bookings: Bookings,
  ticked: [Int],
  after: Plan,
) {
  require identical(after, with_bookings(plan, bookings, ticked))
  claim every _, item in after.items { as_booked(item, bookings) == item }
  claim ads_added(after, bookings).is_empty()

  added = ads_added(after, bookings)
  if added.size > 0 { prove is_new(added[0], after, bookings) }
}

// From the sheet to the plan: an imported ad is sold for every town on its rows, and for no other.
pub proof fn imported_ads_have_their_rows_towns(plan: Plan, sheet: Sheet, ticked: [Int]) {
  claim if check_sheet(plan, sheet) returns :accepted(bookings)
      and with_bookings(plan, bookings, ticked) returns imported {
    every _, ad in imported.items {
      if ad.kind == :ad and bookings.ads.has(name_key(ad.title)) {
        every town: Town {
          ad.towns.has(town)
            == is_booked(plan, sheet.rows, sheet.rows.size, name_key(ad.title), town)
        }
      }
    }
  }
}

// Whether an ad has each detail that the sheet gives it.
spec fn is_up_to_date(item: Item, bookings: Bookings) -> Bool {
  if item.kind != :ad { return true }
  row = bookings.ads.get(name_key(item.title)) else return true
  (every town: Town { item.towns.has(town) == row.towns.has(town) })
    and (not bookings.columns.has(:size) or item.size == row.size)
    and (not bookings.columns.has(:color) or item.is_sold_in_color == row.is_sold_in_color)
    and (not bookings.columns.has(:section)
      or item.section == row.section
      or (item.section is some(ours)
        and row.section is some(theirs)
        and name_key(ours) == name_key(theirs)))
}

// Whether each slot holds what it did in every town, unless that has been deleted.
spec fn moves_nothing(before: Plan, after: Plan) -> Bool {
  are_set_up_alike(after.pages, before.pages) and every index, page in before.pages {
    every at, slot in page.slots {
      every town: Town {
        is_gone = slot.pieces[town] is some(piece) and not after.items.has(piece.item)
        after.pages[index].slots[at].pieces[town] == if is_gone { none } else { slot.pieces[town] }
      }
    }
  }
}

spec fn is_taken(plan: Plan, key: Str) -> Bool {
  any _, item in plan.items { name_key(item.title) == key }
}

// Whether each new item has a name that no other item has.
spec fn adds_no_twin(before: Plan, after: Plan) -> Bool {
  every id, item in after.items {
    before.items.has(id) or every other_id, other in after.items {
      other_id == id or name_key(other.title) != name_key(item.title)
    }
  }
}

spec fn are_named_apart(ads: [Item]) -> Bool {
  every later in 0..ads.size {
    every earlier in 0..later { name_key(ads[earlier].title) != name_key(ads[later].title) }
  }
}

spec fn is_new(ad: Item, plan: Plan, bookings: Bookings) -> Bool {
  bookings.ads.get(name_key(ad.title)) == ad and not is_taken(plan, name_key(ad.title))
}

fn with_revisions(plan: Plan, bookings: Bookings) -> Plan {
  claim result.has_names_of(plan) and moves_nothing(plan, result)
  claim every id: Int { result.items.has(id) == plan.items.has(id) }
  claim every id, item in plan.items { result.items.get(id) == as_booked(item, bookings) }
  claim every id, item in result.items {
    plan.items.get(id)?.title == item.title and is_up_to_date(item, bookings)
  }

  var after = plan
  for id, item in plan.items {
    invariant after.has_names_of(plan) and moves_nothing(plan, after)
    invariant every other: Int { after.items.has(other) == plan.items.has(other) }
    invariant every other, was in plan.items {
      after.items.get(other) == if _rest.has(other) { was } else { as_booked(was, bookings) }
    }

    invariant every other, now in after.items {
      plan.items.get(other)?.title == now.title
        and (_rest.has(other) or is_up_to_date(now, bookings))
    }

    booked = as_booked(item, bookings)
    if booked != item { after.replace_item(id, booked) }
  }

  after
}

fn with_added(plan: Plan, ads: [Item]) -> Plan {
  proved require are_named_apart(ads) and every ad in ads { not is_taken(plan, name_key(ad.title)) }
  claim result.has_names_of(plan) and result.pages == plan.pages
  claim every id, item in plan.items { result.items.get(id) == item }
  claim every id, item in result.items { plan.items.has(id) or ads.has(item) }
  claim every ad in ads {
    any id, item in result.items { item == ad and not plan.items.has(id) }
  }

  claim adds_no_twin(plan, result)

  var after = plan
  for index, ad in ads {
    invariant every later in index..ads.size { not is_taken(after, name_key(ads[later].title)) }

    after.add_item(ad)
  }

  after
}

fn without(plan: Plan, ids: [Int]) -> Plan {
  claim result.has_names_of(plan) and moves_nothing(plan, result)
  claim every id: Int {
    result.items.get(id) == if ids.has(id) { none } else { plan.items.get(id) }
  }

  var after = plan
  for index, id in ids {
    invariant after.has_names_of(plan) and moves_nothing(plan, after)
    invariant every other: Int {
      after.items.get(other) == if ids[..index].has(other) { none } else { plan.items.get(other) }
    }

    after.remove_item(id)
  }

  after
}

pub fn ads_added(plan: Plan, bookings: Bookings) -> List<Item> {
  claim every ad in result { is_new(ad, plan, bookings) }
  claim every key, ad in bookings.ads { is_taken(plan, key) or result.has(ad) }
  claim are_named_apart(result)

  var taken = Set<Text>()
  for _, item in plan.items {
    invariant every key: Text {
      taken.has(key)
        == any id, done in plan.items { not _rest.has(id) and name_key(done.title) == key }
    }

    taken.add(name_key(item.title))
  }

  bookings.ads.filter((key, _) => not taken.has(key)).values()
}

// Returns each as it is and as it will be.
pub fn ads_changed(plan: Plan, bookings: Bookings) -> List<(Item, Item)> {
  plan.items.map((_, item) => (item, as_booked(item, bookings))).filter(((was, now)) => was != now)
}

// Returns their ids.
pub fn ads_left_out(plan: Plan, bookings: Bookings) -> List<Int> {
  claim every id: Int {
    result.has(id) == (plan.items.get(id) is some(item) and is_left_out(item, bookings))
  }

  plan.items.filter((_, item) => is_left_out(item, bookings)).keys()
}

fn is_left_out(item: Item, bookings: Bookings) -> Bool {
  item.kind == :ad and not bookings.ads.has(name_key(item.title))
}

// An ad with the details that the sheet has columns for. Any other item is as it was.
fn as_booked(item: Item, bookings: Bookings) -> Item {
  claim result.kind == item.kind and result.title == item.title and result.parts == item.parts
  claim is_up_to_date(result, bookings)
  claim if is_up_to_date(item, bookings) { result == item }
  claim bookings.columns.has(:size) or result.size == item.size
  claim bookings.columns.has(:section) or result.section == item.section
  claim bookings.columns.has(:color) or result.is_sold_in_color == item.is_sold_in_color

  if item.kind != :ad { return item }
  booked = bookings.ads.get(name_key(item.title)) else return item
  var ad = item
  if not are_same_towns(ad.towns, booked.towns) { ad.towns = booked.towns }
  if bookings.columns.has(:size) { ad.size = booked.size }
  if bookings.columns.has(:color) { ad.is_sold_in_color = booked.is_sold_in_color }
  if bookings.columns.has(:section) and not is_same_section(ad.section, booked.section) {
    ad.section = booked.section
  }

  ad
}

// A file that was written by hand may have them in any order.
fn are_same_towns(a: [Town], b: [Town]) -> Bool {
  all_towns.all(town => a.has(town) == b.has(town))
}
