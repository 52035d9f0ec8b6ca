// A slow, plain reading of the brief, for the tests to compare the page with. It looks only at a
// plan's fields, and shares no code with the rules.
import random
import ./helpers { add, at, blank_plan, confine, invisibles, put, sell_in_color }
import ./items { Item, Part, Piece }
import ./plan { Plan }
import ./towns { Town }

pub const editions: List<Town> = [0, 1, 2, 3, 4]

// There are few pages, slots and items, so that repeats and continuations often meet.
pub type PageIndex = Size where it < 4
pub type SlotIndex = Size where it < 3
pub type PieceIndex = Size where it < 8

// Each bit of `towns` stands for one.
pub type TownBits = u8 where 1 <= it < 32
pub data Placement { page: PageIndex, slot: SlotIndex, piece: PieceIndex, towns: TownBits }

pub fn towns_from(bits: TownBits) -> List<Town> {
  editions.filter(town => ((bits >> town) & 1) == 1)
}

pub fn plan_of(placements: [Placement]) -> Plan {
  var plan = blank_plan(4)
  plan.town_names = ["Ash", "Bay", "Cam", "Dee", "Ely"]
  plan.set_up_page(1, "Color", :boxes, true)
  long = add(edit plan, :story, editions, parts: 3)
  short = add(edit plan, :story, [0, 2, 4], parts: 2)
  (wide_ad, local_ad) = (add(edit plan, :ad, editions), add(edit plan, :ad, [1, 4]))
  sell_in_color(edit plan, local_ad)
  filler = add(edit plan, :filler, [])
  pieces: List<(Int, Part)> = [
    (long, 0),
    (long, 1),
    (long, 2),
    (short, 0),
    (short, 1),
    (wide_ad, 0),
    (local_ad, 0),
    (filler, 0),
  ]

  // The long story starts out whole, since chance would seldom make it so.
  for part in 0..3 { put(edit plan, at(part, 3), editions, long, part) }

  for placement in placements {
    (item, part) = pieces[placement.piece]
    put(edit plan, at(placement.page, placement.slot), towns_from(placement.towns), item, part)
  }

  plan
}

// A page test takes too long for hundreds of generated plans, so it takes a few of these. The
// larger the seed, the more is placed.
pub fn random_plan(seed: Size) -> Plan {
  var rng = random.new(seed), placements = List<Placement>()
  for _ in 0..seed {
    placements.push(Placement {
      page: rng.below(4),
      slot: rng.below(3),
      piece: rng.below(8),
      towns: u8(1 + rng.below(31)),
    })
  }

  plan_of(placements)
}

// The same plan with sizes and sections to keep to. Its last page is in Sport, and has what was in
// its first box in its strip.
pub fn confined(take plan: Plan) -> Plan {
  plan.set_up_page(3, "Sport", :boxes, false)
  plan.exchange(at(3, 0), at(3, 4), editions)
  confine(edit plan, 1, section: "NEWS")
  confine(edit plan, 2, section: "color")
  confine(edit plan, 3, size: :box, section: "Ne\u{ad}ws")
  confine(edit plan, 4, size: :box)
  plan
}

pub fn is_in_section(plan: Plan, page_number: Int, item: Item) -> Bool {
  section = item.section else return true
  as_read(plan.pages[page_number - 1].section) == as_read(section)
}

fn as_read(name: Str) -> Text {
  var text = name.replace("‘", "'").replace("’", "'").replace("“", `"`).replace("”", `"`)
  for invisible in invisibles { text = text.replace(invisible, "") }

  text.lower_ascii()
}

// The page numbers, from 1, of each slot in which an edition prints a part.
pub fn pages_with(plan: Plan, item: Int, part: Int, town: Town) -> List<Int> {
  var numbers = List<Int>()
  for index, page in plan.pages {
    for slot in page.slots {
      if slot.pieces[town] is some(piece) and piece.item == item and piece.part == part {
        numbers.push(index + 1)
      }
    }
  }

  numbers
}

pub fn is_wrong(plan: Plan, id: Int, item: Item, town: Town) -> Bool {
  parts = List.filled_by(item.parts, part => pages_with(plan, id, part, town))
  numbers = parts.flatten()
  if item.kind == :filler { return numbers.size > 1 }
  if not item.towns.has(town) { return numbers.size > 0 }
  if parts.any(found => found.size != 1) { return true }
  if item.is_sold_in_color and not plan.pages[numbers[0] - 1].is_color { return true }
  if not is_in_section(plan, numbers[0], item) { return true }
  page = plan.pages[numbers[0] - 1]
  slot = page.slots.find_where(slot => slot.pieces[town]?.item == id) else panic("it's there")
  if item.size is some(size) and page.layout.frames()[slot].shape != size { return true }
  numbers != numbers.sorted() or Set.of(numbers).size < numbers.size
}

// Whether the parts that an edition lacks could be given pages, so that the story runs in order
// from this part and this page number on. It tries every way.
pub fn can_finish(
  plan: Plan,
  id: Int,
  item: Item,
  town: Town,
  part: Int = 0,
  from: Int = 1,
) -> Bool {
  if part == item.parts { return true }
  placed = pages_with(plan, id, part, town).first()
  for number in from..=plan.pages.size {
    if (placed else number) == number
        and can_finish(plan, id, item, town, part: part + 1, from: number + 1) {
      return true
    }
  }

  false
}

// The words on one page of one edition, slot by slot.
pub fn printed(plan: Plan, page: Size, town: Town) -> List<Text> {
  plan.pages[page].slots.flat_map(slot => words_for(plan, slot.pieces[town], town))
}

fn words_for(plan: Plan, held: Piece?, town: Town) -> List<Text> {
  piece = held else return ["Empty"]
  item = plan.items.get(piece.item) else panic("a slot holds a known item")
  var words: List<Text> = [item.title]
  if piece.part > 0 {
    from = pages_with(plan, piece.item, piece.part - 1, town).first()
    words.push(if from is some(number) { "From page {number}" } else { "From nowhere" })
  }

  if piece.part + 1 < item.parts {
    to = pages_with(plan, piece.item, piece.part + 1, town).first()
    words.push(if to is some(number) { "Turn to page {number}" } else { "Turns nowhere" })
  }

  words
}

// Towns share a page if it reads the same.
pub fn versions(plan: Plan, page: Size) -> List<List<Town>> {
  editions.group_by(town => printed(plan, page, town)).values()
}

pub fn inks(plan: Plan, page: Size) -> List<Text> {
  if plan.pages[page].is_color { ["Cyan", "Magenta", "Yellow", "Black"] } else { ["Black"] }
}

pub fn plates(plan: Plan, page: Size) -> Int { versions(plan, page).size * inks(plan, page).size }
