// How the page names towns, pieces and slots.
import unicode
import ./items { Item, Part, Piece }
import ./names { compared_form }
import ./plan { Plan, Spot }
import ./towns { Town, all_towns, town_count }

// Joins names as a sentence would: "A", "A and B" or "A, B and C".
pub fn listed(names: [Text]) -> Text {
  if names.size < 2 { return names.join("") }
  "{names[..names.size - 1].join(", ")} and {names[names.size - 1]}"
}

pub fn towns_in_words(plan: Plan, towns: [Town]) -> Text {
  names = all_towns.filter(town => towns.has(town)).map(town => plan.town_names[town])
  if names.size == town_count {
    "all towns"
  } else if names.is_empty() {
    "no town"
  } else {
    listed(names)
  }
}

// What goes on each town's badge. If their short marks clash, they all go by their numbers.
pub fn town_marks(names: [Text; town_count]) -> List<Text> {
  // Whatever the towns are called, a badge says which one is meant.
  claim result.size == town_count and every a: Town {
    every b: Town { a == b or result[a] != result[b] }
  }

  marks = all_towns.map(town => short_mark(names, town))
  has_clash = all_towns.any(a => all_towns.any(b => a != b and marks[a] == marks[b]))
  if has_clash { ["1", "2", "3", "4", "5"] } else { marks }
}

// As few letters as tell this town from the others, or else its number.
fn short_mark(names: [Text], town: Town) -> Text {
  for length in 1..=2 {
    marks = names.map(name => unicode.upper(first_letters(compared_form(name), length)))
    if marks.count(mark => mark == marks[town]) == 1 { return marks[town] }
  }

  "{town + 1}"
}

fn first_letters(name: Str, length: Int) -> Text {
  var letters = ""
  for letter in name.chars {
    if letters.char_count() < length { letters.push_char(letter) }
  }

  letters
}

pub fn shortened(name: Str, length: Int) -> Text {
  if name.char_count() <= length { name } else { "{first_letters(name, length - 1)}…" }
}

pub fn part_name(item: Item, part: Part) -> Str {
  if part == 0 { "start" } else if part == item.parts - 1 { "ending" } else { "middle" }
}

// An item's title, and which part of it this is if it has several.
pub fn piece_name(plan: Plan, piece: Piece) -> Text {
  item = plan.items.get(piece.item) else return ""
  if item.parts == 1 { item.title } else { "{item.title} ({part_name(item, piece.part)})" }
}

// A piece's name among others in a line of text, where its color mark can't be drawn.
pub fn marked_name(plan: Plan, piece: Piece) -> Text {
  name = piece_name(plan, piece)
  if plan.is_sold_in_color(piece.item) { "{name} (sold in color)" } else { name }
}

// Such as "box · Sport". It's none if the item has neither.
pub fn size_and_section(item: Item) -> Text? {
  var words = List<Text>()
  if item.size is some(size) { words.push(size.label) }
  if item.section is some(section) {
    words.push(if item.parts > 1 { "starts in {section}" } else { section })
  }

  if words.is_empty() { none } else { words.join(" · ") }
}

pub fn spot_name(plan: Plan, spot: Spot) -> Text { "Page {spot.page + 1}, {plan.frame(spot).name}" }

// Everything that a slot holds in these editions.
pub fn contents_in_words(plan: Plan, spot: Spot, towns: [Town] = all_towns) -> Text {
  pieces = Set.of(towns.filter_map(town => plan.slot(spot).pieces[town]))
  if pieces.is_empty() {
    "Empty"
  } else {
    pieces.map(piece => marked_name(plan, piece)).join(" / ")
  }
}

expect listed([]) == "" and listed(["A"]) == "A" and listed(["A", "B", "C"]) == "A, B and C"

test "towns with the same initial still get different marks" {
  expect town_marks(["Ashby", "Alton", "émile", "Stow", "Stoke"]) == ["AS", "AL", "É", "4", "5"]
}

test "a town's number isn't another's initial, and a space in a file doesn't make a mark blank" {
  expect town_marks(["Stow", "Stoke", "1st Ward", "2nd Ward", "Ely"]) == ["1", "2", "3", "4", "5"]
  expect town_marks([" Ashby", "B", "C", "D", "E"]) == ["A", "B", "C", "D", "E"]
}
