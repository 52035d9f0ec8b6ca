// Small plans for the tests of the rules.
import random
import ./items { Item, Kind, Piece, Part, PartCount }
import ./layouts { Shape }
import ./plan { Plan, Spot }
import ./towns { Town, all_towns }

// Black-only pages of five slots. The first four are boxes, and the last is a strip.
pub fn blank_plan(page_count: Int) -> Plan {
  var plan = Plan("Test", ["A", "B", "C", "D", "E"])
  for _ in 0..page_count { plan.add_page("News", :boxes, false) }

  plan
}

pub fn at(page: Size, slot: Size) -> Spot { Spot { page, slot } }

pub fn add(edit plan: Plan, kind: Kind, towns: List<Town>, parts: PartCount = 1) -> Int {
  plan.add_item(Item { kind, title: "Item {plan.items.size + 1}", towns, parts })
}

pub fn sell_in_color(edit plan: Plan, id: Int) {
  ad = plan.items.get(id) else panic("the plan has that ad")
  plan.replace_item(id, Item { ..ad, is_sold_in_color: true })
}

pub fn confine(edit plan: Plan, id: Int, size: Shape? = none, section: Text? = none) {
  item = plan.items.get(id) else panic("the plan has that item")
  plan.replace_item(id, Item { ..item, size, section })
}

pub fn put(edit plan: Plan, spot: Spot, towns: List<Town>, item: Int, part: Part = 0) {
  plan.assign(spot, towns, Piece { item, part })
}

// A full paper in which every third page is in color, every seventh slot is local, and each of the
// first few pages starts a story that ends near the back.
pub fn large_plan(page_count: Size) -> Plan {
  var plan = blank_plan(page_count)
  for page in 0..page_count {
    plan.set_up_page(page, "News", :boxes, page % 3 == 0)
    for slot in 0..5 {
      number = page * 5 + slot
      put(edit plan, at(page, slot), all_towns, add(edit plan, :filler, []))
      if number % 7 == 0 {
        put(edit plan, at(page, slot), [number % 5], add(edit plan, :ad, [number % 5]))
      }
    }
  }

  for page in 0..page_count / 6 {
    story = add(edit plan, :story, all_towns, parts: 2)
    put(edit plan, at(page, 1), all_towns, story)
    put(edit plan, at(page_count - 1 - page, 1), all_towns, story, part: 1)
  }

  plan
}

pub const invisibles: List<Text> = ["\u{200b}", "\u{2060}", "\u{feff}", "\u{ad}"]

// The same name, with any kind of quote for each of its own, and invisible characters anywhere.
pub fn respelled(name: Str, edit rng: random.Rng) -> Text {
  var spelling = any_invisibles(edit rng)
  for char in name.chars {
    choices: List<Text> = match char {
      '\'' => ["'", "‘", "’"]
      '"' => [`"`, "“", "”"]
      ' ' => [" ", " {any_invisibles(edit rng)} "]
      else => ["{char}"]
    }

    spelling.add(choices[rng.below(choices.size)] + any_invisibles(edit rng))
  }

  spelling
}

fn any_invisibles(edit rng: random.Rng) -> Text {
  var run = ""
  while rng.below(3) == 0 { run.add(invisibles[rng.below(invisibles.size)]) }

  run
}
