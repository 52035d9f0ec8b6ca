import ./helpers { add, at, blank_plan, put }

fn items_in(plan: Plan, spot: Spot) -> List<Int> {
  plan.slot(spot).pieces.map(held => held?.item else 0)
}

test "a slot is assigned, replaced and emptied for just the chosen towns" {
  var plan = blank_plan(1)
  (general, local) = (add(edit plan, :story, all_towns), add(edit plan, :story, [1, 3]))
  put(edit plan, at(0, 2), all_towns, general)
  put(edit plan, at(0, 2), [1, 3], local)
  plan.assign(at(0, 2), [4], none)
  expect items_in(plan, at(0, 2)) == [general, local, general, local, 0]
  expect plan.slot(at(0, 1)) == Slot {}
}

test "an exchange swaps two slots in just the chosen towns" {
  var plan = blank_plan(2)
  (a, b) = (add(edit plan, :story, all_towns), add(edit plan, :ad, all_towns))
  put(edit plan, at(0, 0), all_towns, a)
  put(edit plan, at(1, 3), [0, 1], b)
  plan.exchange(at(0, 0), at(1, 3), [1, 2])
  expect items_in(plan, at(0, 0)) == [a, b, 0, a, a]
  expect items_in(plan, at(1, 3)) == [b, a, a, 0, 0]
}

test "shortening or deleting a story takes it off the pages, and leaves the rest" {
  var plan = blank_plan(2)
  (long, other) = (add(edit plan, :story, all_towns, parts: 2), add(edit plan, :ad, [4]))
  put(edit plan, at(0, 0), all_towns, long)
  put(edit plan, at(1, 0), all_towns, long, part: 1)
  put(edit plan, at(1, 0), [4], other)

  plan.replace_item(long, Item { kind: :story, title: "Short", towns: all_towns })
  expect items_in(plan, at(0, 0)) == [long, long, long, long, long]
  expect items_in(plan, at(1, 0)) == [0, 0, 0, 0, other]

  plan.remove_item(long)
  expect plan.slot(at(0, 0)) == Slot {} and plan.items.keys() == [other]
}

test "a page keeps its contents when it's moved or given another layout" {
  var plan = blank_plan(3)
  story = add(edit plan, :story, all_towns)
  put(edit plan, at(0, 0), [0], story)
  put(edit plan, at(0, 4), [1], story)
  plan.move_page(0, 2)
  expect plan.pages.map(page => page.id) == [2, 3, 1]

  plan.set_up_page(2, "Sport", :lead_left, true)
  expect plan.page_of(Piece { item: story }, 0) == 2
  expect plan.page_of(Piece { item: story }, 1) is none
}

test "a saved plan reads back, unless a slot holds something unknown" {
  var plan = blank_plan(1)
  put(edit plan, at(0, 0), [2], add(edit plan, :story, [2]))
  saved = json.encode(plan)
  expect json.try_decode<Plan>(saved) == plan
  expect json.try_decode<Plan>(saved.replace(`"item":1`, `"item":2`)) is none
  expect json.try_decode<Plan>(saved.replace(`"part":0`, `"part":1`)) is none
  expect json.try_decode<Plan>(saved.replace("boxes", "full")) is none
}

test "an item can be added to a file's plan, whatever ids that has" {
  var plan = blank_plan(0)
  _ = add(edit plan, :story, [0])
  saved = json.encode(plan).replace("[[1,", "[[{Int.max_value()},")
  plan = json.decode<Plan>(saved)
  _ = add(edit plan, :story, [0])
  expect plan.items.keys() == [Int.max_value(), 2]
}
