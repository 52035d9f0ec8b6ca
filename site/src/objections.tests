import ./helpers { add, blank_plan, invisibles, large_plan }
import ./sample { sample_plan }

fn objection_with(item: Item) -> Objection? {
  var plan = blank_plan(1)
  plan.add_item(Item { kind: :ad, title: "Café", towns: [0] })
  expect objection_to_item(plan, none, item) == objection_to_plan(plan.with_item(none, item))
  objection_to_item(plan, none, item)
}

test "the sample, an empty plan and a large one are in order" {
  for plan in [sample_plan(), blank_plan(0), large_plan(48)] {
    expect objection_to_plan(plan) is none
  }
}

test "names are the same if they differ in case, in outer spaces or in how an accent was typed" {
  for title in ["Café", "CAFÉ", "\u{a0}café ", "Cafe\u{301}"] {
    expect objection_with(Item { kind: :story, title, towns: [1] }) == Objection.same_items(title)
    expect objection_to_paper("Post", ["Café", "B", "C", "D", title]) == Objection.same_towns
  }

  expect objection_with(Item { kind: :story, title: "Cafe", towns: [1] }) is none
  expect objection_to_paper("Post", ["Café", "B", "C", "D", "Cafe"]) is none
}

test "a name can't be blank" {
  for blank in invisibles + ["", " ", "\u{a0}\u{feff}", invisibles.join(" ")] {
    expect objection_to_paper(blank, ["A", "B", "C", "D", "E"]) == Objection.untitled_paper
    expect objection_to_paper("Post", ["A", "B", blank, "D", "E"]) == Objection.unnamed_town
    expect objection_with(Item { kind: :filler, title: blank, towns: [1] })
      == Objection.unnamed_item

    var plan = blank_plan(1)
    plan.add_page(blank, :full, false)
    expect objection_to_plan(plan) == Objection.unnamed_section
  }
}

test "a story or an ad needs a town, and a filler doesn't" {
  expect objection_with(Item { kind: :story, title: "X", towns: [] }) == Objection.for_no_town("X")
  expect objection_with(Item { kind: :ad, title: "X", towns: [] }) == Objection.for_no_town("X")
  expect objection_with(Item { kind: :filler, title: "X", towns: [] }) is none
}

test "an item keeps its own name when it's edited" {
  var plan = blank_plan(0)
  (first, second) = (add(edit plan, :ad, [0]), add(edit plan, :ad, [0]))
  edited = Item { kind: :story, title: "item 1", towns: [2] }
  expect objection_to_item(plan, first, edited) is none
  expect objection_to_item(plan, second, edited) == Objection.same_items("item 1")
}
