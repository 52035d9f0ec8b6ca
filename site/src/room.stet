// The room that a continued story needs for the parts that are still to be placed. Such a story is
// flagged wherever its other parts go, so the flags can't tell whether a change has made it worse.
import ./items { Item, Part, Piece }
import ./plan { Plan }
import ./towns { Town, all_towns }

// Whether every story that could be finished in an edition still can.
pub spec fn keeps_room(before: Plan, after: Plan) -> Bool {
  every id, item in before.items {
    every town: Town {
      if can_be_finished(before, id, item, town) { can_be_finished(after, id, item, town) }
    }
  }
}

// Whether each part could have a page of its own, in order, with the placed ones left where they
// are. That takes enough pages before and after each of those, and between any two.
spec fn can_be_finished(plan: Plan, id: Int, item: Item, town: Town) -> Bool {
  every part in 0..item.parts {
    if plan.page_of(Piece { item: id, part }, town) is some(page) {
      part <= page and page + item.parts - part <= plan.pages.size and every earlier in 0..part {
        if plan.page_of(Piece { item: id, part: earlier }, town) is some(earlier_page) {
          page - earlier_page >= part - earlier
        }
      }
    }
  }
}

pub fn takes_room(before: Plan, after: Plan) -> Bool {
  claim result == not keeps_room(before, after)

  before.items.any(
    (id, item) => all_towns.any(
      town => has_room(before, id, item, town) and not has_room(after, id, item, town)
    )
  )
}

fn has_room(plan: Plan, id: Int, item: Item, town: Town) -> Bool {
  claim result == can_be_finished(plan, id, item, town)

  if item.parts == 1 { return true }
  for part in 0..item.parts {
    page = plan.page_of(Piece { item: id, part }, town) else continue
    (earliest, latest) = pages_open_to(plan, id, item, part, town)
    if page < earliest or page > latest { return false }
  }

  true
}

// The first and last pages on which a part can run, and leave room for the rest of its story.
pub fn pages_open_to(plan: Plan, id: Int, item: Item, part: Part, town: Town) -> (Int, Int) {
  var earliest = 0, latest = plan.pages.size - 1
  for other in 0..part {
    earliest = (plan.page_of(Piece { item: id, part: other }, town) else earliest) + 1
  }

  for other in reverse part + 1..item.parts {
    latest = (plan.page_of(Piece { item: id, part: other }, town) else latest) - 1
  }

  (earliest, latest)
}
