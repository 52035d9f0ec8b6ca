// Whether a change would take an item out of color, or out of its section. A suggestion may not
// take away a section or paid color, and has to warn if any other ad loses color.
//
// Every slot counts, since the designer may mean to keep either of two repeats.
import ./items { Item, Piece }
import ./names { is_same_name }
import ./needs { is_right_section }
import ./plan { Plan }
import ./towns { Town, all_towns }

// The two kinds of page that an item can be taken off.
type Home = color | section

pub fn takes_paid_color_or_section(before: Plan, after: Plan) -> Bool {
  claim result == not (keeps_paid_color(before, after) and keeps_sections(before, after))

  before.items.any(
    (id, item) => (item.is_sold_in_color and leaves(:color, before, after, id, item))
      or (item.section is not none and leaves(:section, before, after, id, item))
  )
}

// Returns their ids.
pub fn ads_losing_color(before: Plan, after: Plan) -> List<Int> {
  claim every id: Int { result.has(id) == loses_color(before, after, id) }

  var ids = List<Int>()
  for id, item in before.items {
    if item.kind == :ad and leaves(:color, before, after, id, item) { ids.push(id) }
  }

  ids
}

// Whether some edition would have the item in fewer slots that are in color, or in its section.
fn leaves(home: Home, before: Plan, after: Plan, id: Int, item: Item) -> Bool {
  all_towns.any(
    town => slots_in(home, after, id, item, town) < slots_in(home, before, id, item, town)
  )
}

fn slots_in(home: Home, plan: Plan, id: Int, item: Item, town: Town) -> Int {
  claim if home == :color { result == times_in_color(plan, id, town) }
  claim if home == :section and item.section is some(section) {
    result == times_in_section(plan, section, id, town)
  }

  // Each makes its quicker test first, and names are slow to compare.
  match home {
    :color =>
      plan.pages.sum(page => if page.is_color { page.count(Piece { item: id }, town) } else { 0 })
    :section => plan.pages.sum(page => {
      count = page.count(Piece { item: id }, town)
      if count > 0 and is_right_section(item, page) { count } else { 0 }
    })
  }
}

// Whether each ad that was sold in color has as many color slots as it had, in every edition. The
// flags can't tell, since a repeated ad may be flagged for a black page already.
pub spec fn keeps_paid_color(before: Plan, after: Plan) -> Bool {
  every id, item in before.items {
    every town in all_towns {
      if item.is_sold_in_color {
        times_in_color(after, id, town) >= times_in_color(before, id, town)
      }
    }
  }
}

// Whether each item starts in its section as often as it did, in every edition. The flags can't
// tell, since a repeated item may be flagged for another section already.
pub spec fn keeps_sections(before: Plan, after: Plan) -> Bool {
  every id, item in before.items {
    every town in all_towns {
      if item.section is some(section) {
        times_in_section(after, section, id, town) >= times_in_section(before, section, id, town)
      }
    }
  }
}

spec fn loses_color(before: Plan, after: Plan, id: Int) -> Bool {
  before.items.get(id) is some(item) and item.kind == :ad and any town in all_towns {
    times_in_color(after, id, town) < times_in_color(before, id, town)
  }
}

spec fn times_in_color(plan: Plan, item: Int, town: Town) -> Int {
  plan.pages.sum(page => if page.is_color {
    page.slots.count(slot => slot.pieces[town] == Piece { item })
  } else {
    0
  })
}

spec fn times_in_section(plan: Plan, section: Str, item: Int, town: Town) -> Int {
  plan.pages.sum(page => if is_same_name(page.section, section) {
    page.slots.count(slot => slot.pieces[town] == Piece { item })
  } else {
    0
  })
}

// No advertiser ends up with only black in an edition where they had color, and the designer not
// told.
pub proof fn lost_color_is_named(before: Plan, after: Plan, id: Int, town: Town) {
  require before.items.get(id) is some(item) and item.kind == :ad
  require any page in before.pages { page.is_color and page.has(Piece { item: id }, town) }
  require every page in after.pages { not (page.is_color and page.has(Piece { item: id }, town)) }
  claim ads_losing_color(before, after).has(id)

  prove times_in_color(before, id, town) > 0
  prove times_in_color(after, id, town) == 0
}

// One who paid for color and had it in an edition still has it there, whatever else is flagged.
pub proof fn paid_color_stays(before: Plan, after: Plan, id: Int, town: Town) {
  require keeps_paid_color(before, after) and before.is_sold_in_color(id)
  require any page in before.pages { page.is_color and page.has(Piece { item: id }, town) }
  claim any page in after.pages { page.is_color and page.has(Piece { item: id }, town) }

  prove times_in_color(before, id, town) > 0
  prove times_in_color(after, id, town) > 0
}

// A reader who would have found an item in its section still does, whatever else is flagged.
pub proof fn items_stay_in_their_sections(
  before: Plan,
  after: Plan,
  id: Int,
  item: Item,
  town: Town,
) {
  require keeps_sections(before, after) and before.items.get(id) == item
  claim if item.section is some(section) and is_found_in(before, section, id, town) {
    is_found_in(after, section, id, town)
  }

  if item.section is some(section) { is_counted(before, section, id, town) }
}

proof fn is_counted(plan: Plan, section: Str, item: Int, town: Town) {
  claim (times_in_section(plan, section, item, town) > 0) == is_found_in(plan, section, item, town)
}

spec fn is_found_in(plan: Plan, section: Str, item: Int, town: Town) -> Bool {
  any page in plan.pages {
    is_same_name(page.section, section) and page.has(Piece { item }, town)
  }
}
