import ./helpers { add, at, blank_plan, put }
import ./sample { sample_plan }

fn small_copy() -> Text {
  var plan = blank_plan(2)
  put(edit plan, at(0, 0), [2], add(edit plan, :story, [2]))
  _ = add(edit plan, :ad, [3])
  write_copy(plan)
}

fn opened_with(from: Str, to: Str) -> Opened {
  expect small_copy().contains(from)
  read_copy(small_copy().replace(from, to))
}

test "a copy of the sample opens as it was saved" {
  expect read_copy(write_copy(sample_plan())) == :plan(sample_plan())
}

test "a file is refused for what the dialogs would refuse" {
  expect opened_with(`"Test"`, `" "`) == :refused(:untitled_paper)
  expect opened_with(`"E"`, `""`) == :refused(:unnamed_town)
  expect opened_with(`"E"`, `"a"`) == :refused(:same_towns)
  expect opened_with(`"News"`, `""`) == :refused(:unnamed_section)
  expect opened_with(`"Item 2"`, `""`) == :refused(:unnamed_item)
  expect opened_with(`"Item 2"`, `"ITEM 1"`) == :refused(:same_items("ITEM 1"))
  expect opened_with(`"towns":[3]`, `"towns":[]`) == :refused(:for_no_town("Item 2"))
}

test "a file isn't a plan if two items or two pages have one id, or it has a sixth town" {
  expect opened_with(`[2,{`, `[1,{`) == :not_a_plan
  expect opened_with(`"id":2`, `"id":1`) == :not_a_plan
  expect opened_with(`"towns":[3]`, `"towns":[5]`) == :not_a_plan
  expect opened_with(`"E"`, `"E","F"`) == :not_a_plan
  expect read_copy("") == :not_a_plan
}

test "a copy from before ads could be sold in color opens, with its ads unmarked" {
  :plan(plan) = opened_with(`,"is_sold_in_color":false`, "") else panic("it opens")
  expect plan.items.values().map(item => (item.kind.name, item.is_sold_in_color))
    == [("story", false), ("ad", false)]
}

test "a file isn't a plan if a story in it is sold in color" {
  expect opened_with(`"is_sold_in_color":false`, `"is_sold_in_color":true`) == :not_a_plan
}

test "a copy from before sizes and sections opens, and its items have neither" {
  expect not small_copy().contains(`"size"`) and not small_copy().contains(`false,"section"`)
  :plan(plan) = read_copy(small_copy()) else panic("it opens")
  expect plan.items.size == 2
  expect plan.items.all((_, item) => item.size is none and item.section is none)
}

test "a file is refused if a story has a size, a filler has a section, or a section is blank" {
  expect opened_with(`"ad"`, `"ad","size":"box"`) is :plan(_)
  expect opened_with(`"story"`, `"story","size":"box"`) == :not_a_plan
  expect opened_with(`"story"`, `"story","section":"Sport"`) is :plan(_)
  expect opened_with(`"story"`, `"filler","section":"Sport"`) == :not_a_plan
  expect opened_with(`"story"`, `"story","section":" "`) == :refused(:blank_section("Item 1"))
}
