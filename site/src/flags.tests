import ./helpers { add, at, blank_plan, confine, put, sell_in_color }
import ./model { Placement, confined, is_wrong, plan_of }

fn found(plan: Plan) -> List<(Int, Fault)> { flags_of(plan).map(flag => (flag.town, flag.fault)) }

test "an ad is flagged unless it runs once in each edition that it was sold for, and no other" {
  var plan = blank_plan(2)
  ad = add(edit plan, :ad, [0, 1, 2])
  put(edit plan, at(0, 0), [0, 1, 3], ad)
  put(edit plan, at(1, 0), [1], ad)
  expect found(plan) == [(1, :repeated(0)), (2, :missing), (3, :unwanted)]
}

test "a story twice on one page is repeated" {
  var plan = blank_plan(1)
  story = add(edit plan, :story, [4])
  put(edit plan, at(0, 0), [4], story)
  expect found(plan) == []
  put(edit plan, at(0, 1), [4], story)
  expect found(plan) == [(4, :repeated(0))]
}

test "a filler may run anywhere or nowhere, but not twice" {
  var plan = blank_plan(1)
  filler = add(edit plan, :filler, [0])
  put(edit plan, at(0, 0), [1, 2], filler)
  put(edit plan, at(0, 1), [2], filler)
  expect found(plan) == [(2, :repeated(0))]
}

test "a continued story needs its ending on a later page of the same edition" {
  var plan = blank_plan(3)
  story = add(edit plan, :story, all_towns, parts: 2)
  put(edit plan, at(1, 0), [0, 1, 2, 3], story)
  put(edit plan, at(2, 0), [0, 4], story, part: 1)
  put(edit plan, at(1, 1), [2], story, part: 1)
  put(edit plan, at(0, 0), [3], story, part: 1)
  expect found(plan) == [(1, :lacks(1)), (2, :too_early(1)), (3, :too_early(1)), (4, :lacks(0))]
}

test "a story in three parts is followed through its middle" {
  var plan = blank_plan(3)
  story = add(edit plan, :story, [0, 1, 2], parts: 3)
  put(edit plan, at(0, 0), [0, 1, 2], story)
  put(edit plan, at(1, 0), [0, 1], story, part: 1)
  put(edit plan, at(2, 0), [0, 1, 2], story, part: 2)
  plan.exchange(at(1, 0), at(2, 0), [1])
  expect found(plan) == [(1, :too_early(2)), (2, :lacks(1))]
}

test "a continued story that isn't placed at all is flagged once" {
  var plan = blank_plan(0)
  _ = add(edit plan, :story, [3], parts: 3)
  expect found(plan) == [(3, :missing)]
}

test "an ad sold in color is flagged where it's in black, but only in the editions it was sold for" {
  var plan = blank_plan(2)
  plan.set_up_page(1, "Color", :boxes, true)
  ad = add(edit plan, :ad, [0, 1, 2, 3])
  sell_in_color(edit plan, ad)
  put(edit plan, at(0, 0), [1, 2, 4], ad)
  put(edit plan, at(1, 0), [0, 2], ad)
  expect found(plan)
    == [(1, :in_black), (2, :repeated(0)), (2, :in_black), (3, :missing), (4, :unwanted)]
}

test "size and section are flagged apart, in just the editions that an ad was sold for" {
  var plan = blank_plan(2)
  plan.set_up_page(1, "Your town", :boxes, false)
  ad = add(edit plan, :ad, [0, 1, 2, 3])
  confine(edit plan, ad, size: :strip, section: "your\u{a0} TOWN")
  put(edit plan, at(1, 4), [0], ad)
  put(edit plan, at(1, 0), [1], ad)
  put(edit plan, at(0, 4), [2], ad)
  put(edit plan, at(0, 0), [3, 4], ad)
  expect found(plan) == [
    (1, :wrong_size), (2, :wrong_section), (3, :wrong_size), (3, :wrong_section), (4, :unwanted),
  ]
}

test "a story's section binds its start, and not its ending" {
  var plan = blank_plan(3)
  plan.set_up_page(1, "Sport", :boxes, false)
  story = add(edit plan, :story, [0, 1], parts: 2)
  confine(edit plan, story, section: "Sport")
  put(edit plan, at(1, 0), [0], story)
  put(edit plan, at(2, 0), [0], story, part: 1)
  put(edit plan, at(0, 0), [1], story)
  put(edit plan, at(1, 0), [1], story, part: 1)
  expect found(plan) == [(1, :wrong_section)]
}

test "with sizes and sections, the flags agree with the model" (placements: List<Placement>) {
  plan = confined(plan_of(placements))
  flags = flags_of(plan)
  for id, item in plan.items {
    for town in all_towns {
      expect is_flagged(flags, id, town) == is_wrong(plan, id, item, town)
    }
  }
}
