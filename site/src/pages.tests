// Each slot has an item of its own, in the towns that are drawn for it.
fn page_of(layout: Layout, drawn: [(Town?, Town?, Bool)]) -> Page {
  var slots = List.filled(layout.frames().size, Slot {})
  for index in 0..slots.size {
    (first, second, is_pinned) = drawn[index]
    slots[index].is_pinned = is_pinned
    for town in all_towns {
      if first == town or second == town { slots[index].pieces[town] = Piece { item: index } }
    }
  }

  Page { id: 1, section: "News", is_color: false, layout, slots }
}

// The rule from the new slots' side. Each takes its namesake, or the next in the queue for its
// size.
fn expected_slots(page: Page, layout: Layout) -> List<Slot> {
  used = List
    .filled_by(page.slots.size, index => (page.layout.frames()[index], page.slots[index]))
    .filter(((_, slot)) => slot.is_pinned or slot.pieces.any(held => held is not none))
  var queue = used
    .filter(((frame, _)) => layout.frames().all(other => other.name != frame.name))
    .sorted_by(((_, slot)) => not slot.is_pinned)
  var slots = List<Slot>()
  for frame in layout.frames() {
    if used.first_where(((other, _)) => other.name == frame.name) is some((_, slot)) {
      slots.push(slot)
    } else if queue.find_where(((other, _)) => other.shape == frame.shape) is some(next) {
      slots.push(queue.remove(next).1)
    } else {
      slots.push(Slot {})
    }
  }

  slots
}

test "between any two layouts, slots go by name, and then by size with the pinned ones first" (
  drawn: [(Town?, Town?, Bool); 5],
) {
  for from in Layout.all {
    page = page_of(from, drawn)
    for to in Layout.all { expect page.laid_out(to).slots == expected_slots(page, to) }
  }
}

test "what comes off is named once, even if a repeat of it stays" {
  var page = page_of(:columns, List.filled(5, (none, none, false)))
  for index in 0..3 { page.slots[index].pieces[0] = Piece { item: 7 } }

  expect page.pieces_lost_in(page.laid_out(:lead_left)) == [Piece { item: 7 }]
  expect page.pieces_lost_in(page) == []
}
