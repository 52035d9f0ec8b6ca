// Which ads a change would take out of color. A suggestion may not do that to one that was sold in
// color, and has to warn of any other.
import ./items { Piece }
import ./plan { Plan }
import ./towns { Town, all_towns }

// Returns their ids. Every slot counts, since the designer may mean to keep either of two repeats.
pub fn ads_losing_color(before: Plan, after: Plan) -> List<Int> {
  claim every id: Int { result.has(id) == loses_color(before, after, id) }

  var ids = List<Int>()
  for id, item in before.items {
    invariant every other: Int {
      ids.has(other) == (not _rest.has(other) and loses_color(before, after, other))
    }

    if item.kind == :ad and has_less_color(before, after, id) { ids.push(id) }
  }

  ids
}

// Whether each ad that was sold in color has as many color slots as it had, in every edition. The
// flags can't tell, since a repeated ad may be flagged for a black page already.
pub spec fn keeps_paid_color(before: Plan, after: Plan) -> Bool {
  every id, item in before.items {
    every town in all_towns {
      if item.is_sold_in_color {
        runs_in_color(after, id, town) >= runs_in_color(before, id, town)
      }
    }
  }
}

pub fn takes_paid_color(before: Plan, after: Plan) -> Bool {
  claim result == not keeps_paid_color(before, after)

  before.items.any((id, item) => item.is_sold_in_color and has_less_color(before, after, id))
}

fn has_less_color(before: Plan, after: Plan, id: Int) -> Bool {
  all_towns.any(town => color_slots(after, id, town) < color_slots(before, id, town))
}

spec fn loses_color(before: Plan, after: Plan, id: Int) -> Bool {
  before.items.get(id) is some(item) and item.kind == :ad and any town in all_towns {
    runs_in_color(after, id, town) < runs_in_color(before, id, town)
  }
}

spec fn runs_in_color(plan: Plan, item: Int, town: Town) -> Int {
  plan.pages.sum(page => if page.is_color {
    page.slots.count(slot => slot.pieces[town] == Piece { item })
  } else {
    0
  })
}

fn color_slots(plan: Plan, item: Int, town: Town) -> Int {
  claim result == runs_in_color(plan, item, town)

  plan.pages.sum(page => if page.is_color { page.count(Piece { item }, town) } else { 0 })
}

// No advertiser ends up with only black in an edition where they had color, and the designer not
// told.
pub proof fn lost_color_is_named(before: Plan, after: Plan, id: Int, town: Town) {
  require before.items.get(id) is some(item) and item.kind == :ad
  require any page in before.pages { page.is_color and page.has(Piece { item: id }, town) }
  require every page in after.pages { not (page.is_color and page.has(Piece { item: id }, town)) }
  claim ads_losing_color(before, after).has(id)

  prove runs_in_color(before, id, town) > 0
  prove runs_in_color(after, id, town) == 0
}

// One who paid for color and had it in an edition still has it there, whatever else is flagged.
pub proof fn paid_color_stays(before: Plan, after: Plan, id: Int, town: Town) {
  require keeps_paid_color(before, after) and before.is_sold_in_color(id)
  require any page in before.pages { page.is_color and page.has(Piece { item: id }, town) }
  claim any page in after.pages { page.is_color and page.has(Piece { item: id }, town) }

  prove runs_in_color(before, id, town) > 0
  prove runs_in_color(after, id, town) > 0
}
