// The room that a continued story needs for the parts that are still to be placed. Such a story is
// flagged wherever its other parts go, so the flags can't tell whether a change has made it worse.
import ./items { Item, Piece }
import ./plan { Plan }
import ./towns { Town }

// Whether every story that could be finished in an edition still can.
pub spec fn keeps_room(before: Plan, after: Plan) -> Bool {
  every id, item in before.items {
    every town: Town {
      if can_be_finished(before, id, item, town) { can_be_finished(after, id, item, town) }
    }
  }
}

// Whether each part could have a page of its own, in order, with the placed ones left where they
// are. That takes enough pages before and after each of those, and between any two.
spec fn can_be_finished(plan: Plan, id: Int, item: Item, town: Town) -> Bool {
  every part in 0..item.parts {
    if plan.page_of(Piece { item: id, part }, town) is some(page) {
      part <= page and page + item.parts - part <= plan.pages.size and every earlier in 0..part {
        if plan.page_of(Piece { item: id, part: earlier }, town) is some(earlier_page) {
          page - earlier_page >= part - earlier
        }
      }
    }
  }
}
