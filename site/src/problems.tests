import ./helpers { add, at, blank_plan, confine, put, sell_in_color }

fn sentences(plan: Plan) -> List<Text> {
  review_of(plan).problems.map(problem => problem.in_words(plan))
}

test "an ad's faults are each said once, with their towns" {
  var plan = blank_plan(1)
  ad = add(edit plan, :ad, [0, 1, 2])
  put(edit plan, at(0, 0), [0, 3, 4], ad)
  put(edit plan, at(0, 1), [0], ad)
  expect sentences(plan) == [
    "It is repeated in A, on page 1.",
    "Sold for B and C, but not placed there.",
    "Runs in D and E, where it wasn't sold.",
  ]
}

test "a continued story's faults name the part" {
  var plan = blank_plan(3)
  story = add(edit plan, :story, [0, 1, 2], parts: 3)
  put(edit plan, at(1, 0), [0, 1, 4], story)
  put(edit plan, at(0, 0), [0], story, part: 1)
  put(edit plan, at(2, 0), [0, 1], story, part: 2)
  put(edit plan, at(1, 1), [0], story, part: 2)
  expect sentences(plan) == [
    "Its middle must be on a later page than its start in A.",
    "Its ending is repeated in A, on pages 2 and 3.",
    "It has no middle in B.",
    "Missing in C.",
    "Runs in E, where it isn't meant to.",
  ]
}

test "lost color names just the black pages of the towns that paid for it" {
  var plan = blank_plan(4)
  plan.set_up_page(1, "Color", :boxes, true)
  ad = add(edit plan, :ad, [0, 1])
  sell_in_color(edit plan, ad)
  put(edit plan, at(0, 0), [0], ad)
  put(edit plan, at(1, 0), [0], ad)
  put(edit plan, at(2, 0), [1], ad)
  put(edit plan, at(3, 0), [4], ad)
  expect sentences(plan) == [
    "It is repeated in A, on pages 1 and 2.",
    "Sold in color, but runs in black in A and B, on pages 1 and 3.",
    "Runs in E, where it wasn't sold.",
  ]
}

test "a wrong size or section names what was wanted, and just the pages that lack it" {
  var plan = blank_plan(4)
  for page in 0..2 { plan.set_up_page(page, "Sport", :boxes, false) }

  ad = add(edit plan, :ad, [0, 1])
  confine(edit plan, ad, size: :strip, section: "Sport")
  put(edit plan, at(0, 4), [0, 1], ad)
  put(edit plan, at(1, 0), [0], ad)
  put(edit plan, at(2, 4), [1], ad)
  put(edit plan, at(3, 0), [4], ad)

  story = add(edit plan, :story, [2], parts: 2)
  confine(edit plan, story, section: "Arts")
  put(edit plan, at(0, 1), [2], story)
  put(edit plan, at(1, 1), [2], story, part: 1)
  expect sentences(plan) == [
    "It is repeated in A and B, on pages 1, 2 and 3.",
    "Sold as a strip ad, but runs in another size in A, on page 2.",
    "Sold for Sport, but runs in another section in B, on page 3.",
    "Runs in E, where it wasn't sold.",
    "Meant for Arts, but starts in another section in C, on page 1.",
  ]
}
