import random
import ./helpers { blank_plan, invisibles, respelled }
import ./items { Item }
import ./objections { Objection, objection_to_item, objection_to_paper, objection_to_plan }
import ./wording { town_marks }

// Every character that Unicode calls white space.
const spaces: List<Char> =
  List.filled_by(0x3001, code => Char(code)).filter(char => char.is_space())

fn gap(first: u8, others: [u8]) -> Text {
  ([first] + others).map(drawn => "{spaces[Int(drawn) % spaces.size]}").join("")
}

test "any run of white space counts as one space, wherever names are compared" (
  a: (u8, List<u8>),
  b: (u8, List<u8>),
) {
  (one, other) = ("A{gap(a.0, a.1)}B C", "A{gap(b.0, b.1)}B{gap(a.0, a.1)}C")
  expect objection_to_paper("Post", [one, "B", "C", "D", other]) == Objection.same_towns
  expect objection_to_paper("Post", [one, "B", "C", "AB C", "A BC"]) is none

  plan = blank_plan(0).with_item(none, Item { kind: :ad, title: one, towns: [0] })
  twin = Item { kind: :ad, title: other, towns: [0] }
  expect objection_to_item(plan, none, twin) == Objection.same_items(other)
  expect objection_to_plan(plan.with_item(none, twin)) == Objection.same_items(other)

  // Nor can badges be told apart by the kind of space that they end in.
  expect town_marks([one, "{other}D", "C", "D", "E"]) == ["1", "2", "C", "D", "E"]
}

test "quotes of either kind, and invisible characters, never make a name different" (seed: u32) {
  var rng = random.new(seed)
  name = "O'Dell's \"Cafe\u{301}\""
  (one, other) = (respelled(name, edit rng), respelled(name, edit rng))
  expect is_same_name(one, `o'dell's "café"`)
  expect objection_to_paper("Post", [one, "B", "C", "D", other]) == Objection.same_towns

  plan = blank_plan(0).with_item(none, Item { kind: :ad, title: one, towns: [0] })
  twin = Item { kind: :ad, title: other, towns: [0] }
  expect objection_to_item(plan, none, twin) == Objection.same_items(other)
  expect objection_to_plan(plan.with_item(none, twin)) == Objection.same_items(other)

  // Nor do they tell badges apart, or leave one blank.
  expect town_marks([one, "{other}s", respelled("Cam", edit rng), "D", "E"])
    == ["1", "2", "C", "D", "E"]
}

test "other look-alikes are different names, and an invisible character isn't a space" {
  for other in ["Pikeʼs", "Pike`s", "Pike′s", "Pike‚s", `Pike"s`, "Pikes", "Pi\u{200d}ke's"] {
    expect not is_same_name("Pike's", other)
  }

  for invisible in invisibles { expect not is_same_name("Oak{invisible}Vets", "Oak Vets") }
}
