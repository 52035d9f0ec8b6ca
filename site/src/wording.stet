// How the page names towns, pieces and slots.
import unicode
import ./items { Item, Part, Piece }
import ./plan { Plan, Spot }
import ./towns { Town, all_towns, town_count }

// Joins names as a sentence would: "A", "A and B" or "A, B and C".
pub fn listed(names: [Text]) -> Text {
  if names.size < 2 { return names.join("") }
  "{names[..names.size - 1].join(", ")} and {names[names.size - 1]}"
}

pub fn towns_in_words(plan: Plan, towns: [Town]) -> Text {
  names = all_towns.filter(town => towns.has(town)).map(town => plan.town_names[town])
  if names.size == town_count {
    "all towns"
  } else if names.is_empty() {
    "no town"
  } else {
    listed(names)
  }
}

// What goes on a town's badge. That's as few letters as tell the towns apart, or else a number.
pub fn town_mark(names: [Text], town: Town) -> Text {
  for length in 1..=2 {
    mark = unicode.upper(first_letters(names[town], length))
    if names.count(name => unicode.upper(first_letters(name, length)) == mark) == 1 { return mark }
  }

  "{town + 1}"
}

// Whatever the towns are called, a badge says which one is meant.
pub proof fn marks_tell_towns_apart(names: [Text; town_count], a: Town, b: Town) {
  require a != b
  claim town_mark(names, a) != town_mark(names, b)
}

fn first_letters(name: Str, length: Int) -> Text {
  var letters = ""
  for letter in name.chars {
    if letters.char_count() < length { letters.push_char(letter) }
  }

  letters
}

pub fn shortened(name: Str, length: Int) -> Text {
  if name.char_count() <= length { name } else { "{first_letters(name, length - 1)}…" }
}

pub fn part_name(item: Item, part: Part) -> Str {
  if part == 0 { "start" } else if part == item.parts - 1 { "ending" } else { "middle" }
}

// An item's title, and which part of it this is if it has several.
pub fn piece_name(plan: Plan, piece: Piece) -> Text {
  item = plan.items.get(piece.item) else return ""
  if item.parts == 1 { item.title } else { "{item.title} ({part_name(item, piece.part)})" }
}

pub fn spot_name(plan: Plan, spot: Spot) -> Text { "Page {spot.page + 1}, {plan.frame(spot).name}" }

// Everything that a slot holds in these editions.
pub fn contents_in_words(plan: Plan, spot: Spot, towns: [Town] = all_towns) -> Text {
  pieces = Set.of(towns.filter_map(town => plan.slot(spot).pieces[town]))
  if pieces.is_empty() { "Empty" } else { pieces.map(piece => piece_name(plan, piece)).join(" / ") }
}

expect listed([]) == "" and listed(["A"]) == "A" and listed(["A", "B", "C"]) == "A, B and C"

test "towns with the same initial still get different marks" {
  names: List<Text> = ["Ashby", "Alton", "émile", "Stow", "Stoke"]
  expect all_towns.map(town => town_mark(names, town)) == ["AS", "AL", "É", "4", "5"]
}

test "a town's number isn't another's initial, and a space in a file doesn't make a mark blank" {
  wards: List<Text> = ["Stow", "Stoke", "1st Ward", "2nd Ward", "Ely"]
  expect all_towns.map(town => town_mark(wards, town)) == ["1", "2", "3", "4", "5"]

  spaced: List<Text> = [" Ashby", "B", "C", "D", "E"]
  expect all_towns.map(town => town_mark(spaced, town)) == ["A", "B", "C", "D", "E"]
}
