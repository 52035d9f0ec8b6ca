import ./helpers { add, at, blank_plan, confine, put, sell_in_color }
import ./items { Item }
import ./model { Placement, can_finish, confined, is_in_section, pages_with, plan_of }
import ./plan { Spot }
import ./sample { sample_plan }
import ./swaps { Swap }
import ./towns { Town, all_towns }
import ./versions { Cost }

fn add_local(edit plan: Plan, spot: Spot, town: Town) {
  put(edit plan, spot, [town], add(edit plan, :story, [town]))
}

test "nothing is suggested for an empty plan, or one that's already gathered" {
  var plan = blank_plan(0)
  expect suggestions_for(plan) == []
  plan = blank_plan(3)
  add_local(edit plan, at(1, 0), 0)
  add_local(edit plan, at(1, 1), 1)
  expect suggestions_for(plan) == []
}

test "two items are moved together when moving one would save nothing" {
  var plan = blank_plan(2)
  for spot in [at(0, 0), at(0, 1), at(1, 0), at(1, 1)] { add_local(edit plan, spot, 2) }

  plan.set_pinned(at(1, 0), true)
  expect suggestions_for(plan).map(found => (found.swaps, found.cost)) == [
    (
      [Swap { from: at(0, 0), to: at(1, 2) }, Swap { from: at(0, 1), to: at(1, 3) }],
      Cost { plates: 3, local_pages: 1 },
    ),
  ]
}

test "a local item is moved from a color page to a black one" {
  var plan = blank_plan(2)
  plan.set_up_page(0, "Front", :boxes, true)
  add_local(edit plan, at(0, 4), 3)
  expect suggestions_for(plan).map(found => (found.swaps, found.cost))
    == [([Swap { from: at(0, 4), to: at(1, 4) }], Cost { plates: 6, local_pages: 1 })]
}

test "a local story stays before its ending, though a later page would be cheaper" {
  var plan = blank_plan(4)
  plan.set_up_page(0, "Front", :boxes, true)
  story = add(edit plan, :story, [0], parts: 2)
  put(edit plan, at(0, 0), [0], story)
  put(edit plan, at(2, 0), [0], story, part: 1)
  plan.set_pinned(at(2, 0), true)
  expect suggestions_for(plan).map(found => found.swaps)
    == [[Swap { from: at(0, 0), to: at(1, 0) }]]
}

test "a story whose ending is still to be placed isn't moved to the last page" {
  var plan = blank_plan(3)
  plan.set_up_page(0, "Front", :boxes, true)
  story = add(edit plan, :story, [0], parts: 2)
  put(edit plan, at(0, 0), [0], story)
  add_local(edit plan, at(2, 0), 0)
  plan.set_pinned(at(2, 0), true)
  expect pages_with(gather_all(plan), story, 0, 0) == [2]
}

test "a story whose middle is still to be placed keeps a page for it, and its ending stays last" {
  var plan = blank_plan(5)
  story = add(edit plan, :story, [0], parts: 3)
  put(edit plan, at(2, 0), [0], story)
  put(edit plan, at(4, 0), [0], story, part: 2)
  add_local(edit plan, at(1, 0), 0)
  for slot in 0..4 { plan.set_pinned(at(2, slot), true) }

  plan.set_pinned(at(1, 0), true)
  expect pages_with(gather_all(plan), story, 2, 0) == [5]
}

test "gathering the sample leaves only the pinned sports lead in local color" {
  // Page 8 has two versions in color, and page 4 has five in black. One more black page has to hold
  // the two local columns, which don't fit on page 4, in two versions.
  expect cost_of(gather_all(sample_plan()))
    == Cost { plates: 3 * 4 + 8 + 5 + 2 + 2, local_pages: 3 }
}

type PageIndex = Size where it < 3
type SlotIndex = Size where it < 5

test "if any single swap would save something, there's a suggestion" (
  locals: List<(PageIndex, SlotIndex, Town)>,
) {
  var plan = blank_plan(3)
  plan.set_up_page(1, "Color", :boxes, true)
  for (page, slot, town) in locals { add_local(edit plan, at(page, slot), town) }

  spots = List.filled_by(15, i => at(i / 5, i % 5))
  can_save = spots.any(from => spots.any(to => check_swaps(plan, [Swap { from, to }]) is not none))
  if can_save { expect not suggestions_for(plan).is_empty() }
}

test "a story that could be finished still can, after any suggestion or Gather all" (
  placements: List<Placement>,
  unplaced: PageIndex,
  towns: List<Town>,
) {
  var plan = plan_of(placements)
  plan.assign(at(unplaced, 3), towns, none)
  for after in suggestions_for(plan).map(found => found.after) + [gather_all(plan)] {
    for id, item in plan.items {
      for town in all_towns {
        if can_finish(plan, id, item, town) { expect can_finish(after, id, item, town) }
      }
    }
  }
}

test "an ad sold in color is gathered onto a color page, though a black one would be cheaper" {
  var plan = blank_plan(3)
  for page in 0..2 { plan.set_up_page(page, "Color", :boxes, true) }

  ad = add(edit plan, :ad, [0])
  sell_in_color(edit plan, ad)
  put(edit plan, at(0, 0), [0], ad)
  add_local(edit plan, at(0, 0), 1)
  for spot in [at(1, 0), at(2, 0)] {
    add_local(edit plan, spot, 0)
    plan.set_pinned(spot, true)
  }

  add_local(edit plan, at(2, 0), 1)
  expect pages_with(gather_all(plan), ad, 0, 0) == [2]
}

fn color_runs(plan: Plan, ad: Int, town: Town) -> Int {
  pages_with(plan, ad, 0, town).count(number => plan.pages[number - 1].is_color)
}

test "no suggestion, nor Gather all, takes paid color from any edition" (
  placements: List<Placement>,
  color_page: PageIndex,
) {
  var plan = plan_of(placements)
  plan.set_up_page(color_page, "Color", :boxes, true)
  ads = plan.items.filter((_, item) => item.kind == :ad).keys()
  for ad in ads { sell_in_color(edit plan, ad) }

  for after in suggestions_for(plan).map(found => found.after) + [gather_all(plan)] {
    for ad in ads {
      for town in all_towns {
        expect color_runs(after, ad, town) >= color_runs(plan, ad, town)
      }
    }
  }
}

test "an item is gathered within its section, though another would be cheaper" {
  var plan = blank_plan(3)
  plan.set_up_page(0, "Sport", :boxes, true)
  plan.set_up_page(1, " SPORT", :boxes, true)
  story = add(edit plan, :story, [0])
  confine(edit plan, story, section: "sport")
  put(edit plan, at(0, 0), [0], story)
  for spot in [at(1, 0), at(2, 0)] {
    add_local(edit plan, spot, 0)
    plan.set_pinned(spot, true)
  }

  expect pages_with(gather_all(plan), story, 0, 0) == [2]
}

test "a story's ending may be gathered out of the section that its start is for" {
  var plan = blank_plan(3)
  for page in 0..2 { plan.set_up_page(page, "Sport", :boxes, true) }

  story = add(edit plan, :story, [0], parts: 2)
  confine(edit plan, story, section: "Sport")
  for part in 0..2 { put(edit plan, at(part, 0), [0], story, part) }

  expect pages_with(gather_all(plan), story, 1, 0) == [3]
}

fn section_runs(plan: Plan, id: Int, item: Item, town: Town) -> Int {
  pages_with(plan, id, 0, town).count(number => is_in_section(plan, number, item))
}

test "no suggestion, nor Gather all, takes an item out of its section in any edition" (
  placements: List<Placement>,
) {
  plan = confined(plan_of(placements))
  for after in suggestions_for(plan).map(found => found.after) + [gather_all(plan)] {
    for id, item in plan.items {
      for town in all_towns {
        expect section_runs(after, id, item, town) >= section_runs(plan, id, item, town)
      }
    }
  }
}
