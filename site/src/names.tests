import random
import ./helpers { add, blank_plan, invisibles, large_plan, respelled }
import ./sample { sample_plan }
import ./wording { town_marks }

fn objection_with(item: Item) -> Objection? {
  var plan = blank_plan(1)
  plan.add_item(Item { kind: :ad, title: "Café", towns: [0] })
  expect objection_to_item(plan, none, item) == objection_to_plan(with_item(plan, none, item))
  objection_to_item(plan, none, item)
}

test "the sample, an empty plan and a large one are in order" {
  for plan in [sample_plan(), blank_plan(0), large_plan(48)] {
    expect objection_to_plan(plan) is none
  }
}

test "names are the same if they differ in case, in outer spaces or in how an accent was typed" {
  for title in ["Café", "CAFÉ", "\u{a0}café ", "Cafe\u{301}"] {
    expect objection_with(Item { kind: :story, title, towns: [1] }) == Objection.same_items(title)
    expect objection_to_paper("Post", ["Café", "B", "C", "D", title]) == Objection.same_towns
  }

  expect objection_with(Item { kind: :story, title: "Cafe", towns: [1] }) is none
  expect objection_to_paper("Post", ["Café", "B", "C", "D", "Cafe"]) is none
}

// Every character that Unicode calls white space.
const spaces: List<Char> =
  List.filled_by(0x3001, code => Char(code)).filter(char => char.is_space())

fn gap(first: u8, others: [u8]) -> Text {
  ([first] + others).map(drawn => "{spaces[Int(drawn) % spaces.size]}").join("")
}

test "any run of white space counts as one space, wherever names are compared" (
  a: (u8, List<u8>),
  b: (u8, List<u8>),
) {
  (one, other) = ("A{gap(a.0, a.1)}B C", "A{gap(b.0, b.1)}B{gap(a.0, a.1)}C")
  expect objection_to_paper("Post", [one, "B", "C", "D", other]) == Objection.same_towns
  expect objection_to_paper("Post", [one, "B", "C", "AB C", "A BC"]) is none

  plan = with_item(blank_plan(0), none, Item { kind: :ad, title: one, towns: [0] })
  twin = Item { kind: :ad, title: other, towns: [0] }
  expect objection_to_item(plan, none, twin) == Objection.same_items(other)
  expect objection_to_plan(with_item(plan, none, twin)) == Objection.same_items(other)

  // Nor can badges be told apart by the kind of space that they end in.
  expect town_marks([one, "{other}D", "C", "D", "E"]) == ["1", "2", "C", "D", "E"]
}

test "quotes of either kind, and invisible characters, never make a name different" (seed: u32) {
  var rng = random.new(seed)
  name = "O'Dell's \"Cafe\u{301}\""
  (one, other) = (respelled(name, edit rng), respelled(name, edit rng))
  expect is_same_name(one, `o'dell's "café"`)
  expect objection_to_paper("Post", [one, "B", "C", "D", other]) == Objection.same_towns

  plan = with_item(blank_plan(0), none, Item { kind: :ad, title: one, towns: [0] })
  twin = Item { kind: :ad, title: other, towns: [0] }
  expect objection_to_item(plan, none, twin) == Objection.same_items(other)
  expect objection_to_plan(with_item(plan, none, twin)) == Objection.same_items(other)

  // Nor do they tell badges apart, or leave one blank.
  expect town_marks([one, "{other}s", respelled("Cam", edit rng), "D", "E"])
    == ["1", "2", "C", "D", "E"]
}

test "other look-alikes are different names, and an invisible character isn't a space" {
  for other in ["Pikeʼs", "Pike`s", "Pike′s", "Pike‚s", `Pike"s`, "Pikes", "Pi\u{200d}ke's"] {
    expect not is_same_name("Pike's", other)
  }

  for invisible in invisibles { expect not is_same_name("Oak{invisible}Vets", "Oak Vets") }
}

test "a name can't be blank" {
  for blank in invisibles + ["", " ", "\u{a0}\u{feff}", invisibles.join(" ")] {
    expect objection_to_paper(blank, ["A", "B", "C", "D", "E"]) == Objection.untitled_paper
    expect objection_to_paper("Post", ["A", "B", blank, "D", "E"]) == Objection.unnamed_town
    expect objection_with(Item { kind: :filler, title: blank, towns: [1] })
      == Objection.unnamed_item

    var plan = blank_plan(1)
    plan.add_page(blank, :full, false)
    expect objection_to_plan(plan) == Objection.unnamed_section
  }
}

test "a story or an ad needs a town, and a filler doesn't" {
  expect objection_with(Item { kind: :story, title: "X", towns: [] }) == Objection.for_no_town("X")
  expect objection_with(Item { kind: :ad, title: "X", towns: [] }) == Objection.for_no_town("X")
  expect objection_with(Item { kind: :filler, title: "X", towns: [] }) is none
}

test "an item keeps its own name when it's edited" {
  var plan = blank_plan(0)
  (first, second) = (add(edit plan, :ad, [0]), add(edit plan, :ad, [0]))
  edited = Item { kind: :story, title: "item 1", towns: [2] }
  expect objection_to_item(plan, first, edited) is none
  expect objection_to_item(plan, second, edited) == Objection.same_items("item 1")
}
