import ./helpers { add, at, blank_plan, confine, put, sell_in_color }

// Pages 1 and 3 each have a story that's only for the first town.
fn two_local_pages() -> Plan {
  var plan = blank_plan(3)
  put(edit plan, at(0, 0), [0], add(edit plan, :story, [0]))
  put(edit plan, at(2, 0), [0], add(edit plan, :story, [0]))
  plan
}

fn cost_after(plan: Plan, from: Spot, to: Spot) -> Cost? {
  check_swaps(plan, [Swap { from, to }])?.cost
}

test "a swap that gathers local items is accepted, and one that saves nothing isn't" {
  expect cost_after(two_local_pages(), at(0, 0), at(2, 1)) == Cost { plates: 4, local_pages: 1 }
  expect cost_after(two_local_pages(), at(0, 0), at(1, 0)) is none
  expect check_swaps(two_local_pages(), []) is none
}

test "a swap is refused if a slot is pinned, of another size, or not there" {
  for pinned in [at(0, 0), at(2, 1)] {
    var plan = two_local_pages()
    plan.set_pinned(pinned, true)
    expect cost_after(plan, at(0, 0), at(2, 1)) is none
  }

  expect cost_after(two_local_pages(), at(0, 0), at(2, 4)) is none
  expect cost_after(two_local_pages(), at(0, 0), at(3, 0)) is none
}

test "a swap is refused if it would put an ending before its start" {
  var plan = two_local_pages()
  story = add(edit plan, :story, all_towns, parts: 2)
  put(edit plan, at(1, 0), all_towns, story)
  put(edit plan, at(2, 1), all_towns, story, part: 1)
  expect cost_after(plan, at(0, 0), at(2, 1)) is none
  expect cost_after(plan, at(0, 0), at(2, 2)) is not none
}

test "a swap is refused if it would leave no page for an ending that's still to be placed" {
  var plan = two_local_pages()
  put(edit plan, at(0, 0), [0], add(edit plan, :story, [0], parts: 2))
  expect cost_after(plan, at(0, 0), at(2, 1)) is none
  expect cost_after(plan, at(2, 0), at(0, 1)) is not none
}

test "swaps are refused if they name a slot twice, since their list would mislead" {
  first = Swap { from: at(0, 0), to: at(1, 0) }
  expect check_swaps(two_local_pages(), [first, Swap { from: at(1, 0), to: at(2, 1) }]) is none

  saving = Swap { from: at(0, 0), to: at(2, 1) }
  expect check_swaps(two_local_pages(), [saving, Swap { from: at(1, 0), to: at(1, 0) }]) is none
  expect check_swaps(two_local_pages(), [saving, Swap { from: at(1, 0), to: at(1, 1) }])?.cost
    == Cost { plates: 4, local_pages: 1 }
}

test "a swap is refused if it takes away paid color, though the ad is flagged for black already" {
  var plan = blank_plan(2)
  plan.set_up_page(1, "Color", :boxes, true)
  ad = add(edit plan, :ad, [3])
  put(edit plan, at(0, 0), [3], ad)
  put(edit plan, at(1, 0), [3], ad)
  expect cost_after(plan, at(1, 0), at(0, 1)) == Cost { plates: 6, local_pages: 1 }
  sell_in_color(edit plan, ad)
  expect cost_after(plan, at(1, 0), at(0, 1)) is none
}

test "a swap is refused if it takes an item out of its section, though it's flagged for that already" {
  var plan = blank_plan(2)
  plan.set_up_page(1, "Sport", :boxes, false)
  story = add(edit plan, :story, [3])
  put(edit plan, at(0, 0), [3], story)
  put(edit plan, at(1, 0), [3], story)
  expect cost_after(plan, at(1, 0), at(0, 1)) == Cost { plates: 3, local_pages: 1 }
  confine(edit plan, story, section: "sport")
  expect cost_after(plan, at(1, 0), at(0, 1)) is none
  expect cost_after(plan, at(0, 0), at(1, 1)) == Cost { plates: 3, local_pages: 1 }
}
