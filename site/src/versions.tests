import ./helpers { add, at, blank_plan, put }

fn versions(plan: Plan, page: Size) -> List<List<Town>> { versions_of(plan, plan.pages[page]) }

test "towns share a page only if they match in every slot" {
  var plan = blank_plan(2)
  put(edit plan, at(0, 0), all_towns, add(edit plan, :story, all_towns))
  expect versions(plan, 0) == [all_towns]

  put(edit plan, at(0, 1), [0, 1], add(edit plan, :story, [0, 1]))
  put(edit plan, at(0, 4), [1, 2], add(edit plan, :ad, [1, 2]))
  expect versions(plan, 0) == [[0], [1], [2], [3, 4]]
  expect versions(plan, 1) == [all_towns]
}

test "the same stories in different slots make different pages" {
  var plan = blank_plan(1)
  story = add(edit plan, :story, all_towns)
  put(edit plan, at(0, 0), all_towns, story)
  plan.exchange(at(0, 0), at(0, 1), [3])
  expect versions(plan, 0) == [[0, 1, 2, 4], [3]]
}

test "a continuation's page number is part of what's printed, at both ends" {
  var plan = blank_plan(3)
  story = add(edit plan, :story, all_towns, parts: 2)
  put(edit plan, at(0, 0), all_towns, story)
  put(edit plan, at(2, 0), all_towns, story, part: 1)
  expect cost_of(plan) == Cost { plates: 3, local_pages: 0 }

  var ending_moved = copy plan
  ending_moved.exchange(at(2, 0), at(1, 0), [4])
  expect versions(ending_moved, 0) == [[0, 1, 2, 3], [4]]

  plan.exchange(at(0, 0), at(1, 0), [0])
  expect versions(plan, 2) == [[0], [1, 2, 3, 4]]
}

test "each edition's lines have its own pages, or none if it lacks the part" {
  var plan = blank_plan(5)
  story = add(edit plan, :story, all_towns, parts: 3)
  put(edit plan, at(0, 0), [0, 2, 4], story)
  put(edit plan, at(1, 0), [1, 4], story)
  put(edit plan, at(2, 0), all_towns, story, part: 1)
  put(edit plan, at(3, 0), [0, 3, 4], story, part: 2)
  put(edit plan, at(4, 0), [1, 4], story, part: 2)

  // The last town has the start and the ending twice each, and its lines give the first.
  prints = all_towns.filter_map(town => print_in(plan, plan.slot(at(2, 0)), town))
  expect prints.map(print => print.previous_page else -1) == [0, 1, 0, -1, 0]
  expect prints.map(print => print.next_page else -1) == [3, 4, -1, 3, 3]
  expect versions(plan, 2) == [[0, 4], [1], [2], [3]]
}

test "each version takes four plates in color, and one in black" {
  var plan = blank_plan(3)
  plan.set_up_page(0, "Front", :boxes, true)
  put(edit plan, at(0, 0), [0], add(edit plan, :story, [0]))
  put(edit plan, at(1, 0), [0], add(edit plan, :story, [0]))
  put(edit plan, at(1, 1), [1], add(edit plan, :story, [1]))
  expect cost_of(plan) == Cost { plates: 2 * 4 + 3 + 1, local_pages: 2 }
  expect cost_of(blank_plan(0)) == Cost { plates: 0, local_pages: 0 }
}
