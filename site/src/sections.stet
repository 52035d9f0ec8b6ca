// Whether a change would take an item out of its section, which a suggestion may not do.
import ./items { Item, Piece }
import ./names { is_same_name }
import ./plan { Plan }
import ./towns { Town, all_towns }

// Whether each item starts in its section as often as it did, in every edition. The flags can't
// tell, since a repeated item may be flagged for another section already.
pub spec fn keeps_sections(before: Plan, after: Plan) -> Bool {
  every id, item in before.items {
    every town in all_towns {
      if item.section is some(section) {
        starts_in(after, section, id, town) >= starts_in(before, section, id, town)
      }
    }
  }
}

pub fn takes_from_section(before: Plan, after: Plan) -> Bool {
  claim result == not keeps_sections(before, after)

  before.items.any(
    (id, item) => item.section is some(section)
      and all_towns.any(
        town => slots_in(after, section, id, town) < slots_in(before, section, id, town)
      )
  )
}

spec fn starts_in(plan: Plan, section: Str, item: Int, town: Town) -> Int {
  plan.pages.sum(page => if is_same_name(page.section, section) {
    page.slots.count(slot => slot.pieces[town] == Piece { item })
  } else {
    0
  })
}

fn slots_in(plan: Plan, section: Str, item: Int, town: Town) -> Int {
  claim result == starts_in(plan, section, item, town)

  // Names are slow to compare, so that's left for the few pages that have the item.
  plan.pages.sum(page => {
    count = page.count(Piece { item }, town)
    if count > 0 and is_same_name(page.section, section) { count } else { 0 }
  })
}

// A reader who would have found an item in its section still does, whatever else is flagged.
pub proof fn items_stay_in_their_sections(
  before: Plan,
  after: Plan,
  id: Int,
  item: Item,
  town: Town,
) {
  require keeps_sections(before, after) and before.items.get(id) == item
  claim if item.section is some(section) and is_found_in(before, section, id, town) {
    is_found_in(after, section, id, town)
  }

  if item.section is some(section) { is_counted(before, section, id, town) }
}

proof fn is_counted(plan: Plan, section: Str, item: Int, town: Town) {
  claim (starts_in(plan, section, item, town) > 0) == is_found_in(plan, section, item, town)
}

spec fn is_found_in(plan: Plan, section: Str, item: Int, town: Town) -> Bool {
  any page in plan.pages {
    is_same_name(page.section, section) and page.has(Piece { item }, town)
  }
}
