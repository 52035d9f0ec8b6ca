// Looks for swaps that would take the local items off a page. It works on a quick sketch of the
// plan, and only proposes: swaps.stet decides.
import ./layouts { Shape }
import ./names { name_key }
import ./needs { is_right_color, is_right_section }
import ./plan { Plan, Spot }
import ./room { pages_open_to }
import ./swaps { Swap, is_saving }
import ./towns { all_towns, town_count }
import ./versions { Cost, plates_per_version, print_in }

// A bit for each pair of towns, which is set if they differ. A page's are its slots' put together.
type Differences = u32

// A section is known by its first page.
type Section = Int

// What the search knows of a slot's contents. They can go on any page from `earliest` to `latest`
// and leave room for the rest of their stories, in order. They need color if they have it now, and
// an ad among them was sold in color. Likewise they need their section if one of them is for it.
data Contents {
  differences: Differences,
  earliest: Int,
  latest: Int,
  has_ad: Bool,
  needs_color: Bool,
  needed_section: Section?,
}

data SketchedSlot {
  spot: Spot,
  shape: Shape,
  is_color: Bool,
  section: Section,
  is_free: Bool,
  contents: Contents,
}

data SketchedPage { plates_per_version: Int, slots: List<SketchedSlot> }

pub type Sketch { pages: List<SketchedPage> }

pub fn Sketch.new(plan: Plan) -> Sketch {
  var sections = Map<Text, Section>(), pages = List<SketchedPage>()
  for index, page in plan.pages {
    pages.push(sketch_page(plan, index, sections.get_or_insert(name_key(page.section), index)))
  }

  Sketch { pages }
}

fn sketch_page(plan: Plan, index: Size, section: Section) -> SketchedPage {
  page = plan.pages[index]
  slots = List.filled_by(page.slots.size, slot => SketchedSlot {
    spot: Spot { page: index, slot },
    shape: page.layout.frames()[slot].shape,
    is_color: page.is_color,
    section,
    is_free: not page.slots[slot].is_pinned,
    contents: contents_of(plan, Spot { page: index, slot }, section),
  })

  SketchedPage { plates_per_version: plates_per_version(page), slots }
}

fn contents_of(plan: Plan, spot: Spot, section: Section) -> Contents {
  prints = all_towns.map(town => print_in(plan, plan.slot(spot), town))
  var differences: Differences = 0
  for a in all_towns {
    for b in 0..a {
      if prints[a] != prints[b] { differences |= pair_bit(a, b) }
    }
  }

  page = plan.pages[spot.page]
  var earliest = 0, latest = plan.pages.size - 1
  var needs_color = false, needed_section: Section? = none
  for town in all_towns {
    piece = plan.slot(spot).pieces[town] else continue
    item = plan.items.get(piece.item) else panic("a slot holds a known item")
    (first, last) = pages_open_to(plan, piece.item, item, piece.part, town)
    (earliest, latest) = (max(earliest, first), min(latest, last))
    if piece.part > 0 { continue }
    if item.is_sold_in_color and is_right_color(item, page) { needs_color = true }
    if item.section is not none and is_right_section(item, page) { needed_section = section }
  }

  Contents {
    differences,
    earliest,
    latest,
    has_ad: plan.has_ad_at(spot),
    needs_color,
    needed_section,
  }
}

fn pair_bit(a: Int, b: Int) -> Differences { u32(1) << (a * town_count + b) }

// A town starts a new version if it differs from every town before it.
fn version_count(differences: Differences) -> Int {
  all_towns.count(town => {
    earlier_towns = ((u32(1) << town) - 1) << (town * town_count)
    (differences & earlier_towns) == earlier_towns
  })
}

// How the cost would change if one slot of the page had other contents.
fn SketchedPage.change_with(self, index: Size, contents: Contents) -> Cost {
  var others: Differences = 0
  for slot in @slots {
    if slot.spot.slot != index { others |= slot.contents.differences }
  }

  before = version_count(others | @slots[index].contents.differences)
  after = version_count(others | contents.differences)
  Cost {
    plates: (after - before) * @plates_per_version,
    local_pages: min(after, 2) - min(before, 2),
  }
}

data Move { swap: Swap, change: Cost, awkwardness: (Bool, Bool, Int) }

// Swaps that take local items off one page.
pub data Proposal { page: Size, swaps: List<Swap>, change: Cost }

// Returns what seems to save something, best first.
pub fn Sketch.proposals(self) -> List<Proposal> {
  var proposals = List<Proposal>()
  for page in 0..@pages.size {
    proposals.append(clearing_steps(copy self, page))

    // The steps begin with the move that saves most plates, which may make another page local.
    if @moves_from(page).first_where(move => is_saving(Cost.zero(), move.change)) is some(move) {
      proposals.push(Proposal { page, swaps: [move.swap], change: move.change })
    }
  }

  proposals.retain(proposal => is_saving(Cost.zero(), proposal.change))
  proposals.sorted_by(proposal => (proposal.change.plates, proposal.change.local_pages))
}

// Moves a page's local items off it one at a time, and gives a proposal for each stage. It goes on
// past moves that save nothing, since the saving often comes only when the last item has gone.
fn clearing_steps(take sketch: Sketch, page: Size) -> List<Proposal> {
  var steps = List<Proposal>()
  var so_far = Proposal { page, swaps: [], change: Cost.zero() }
  loop {
    moves = sketch.moves_from(page)
    move = moves.first() else return steps
    sketch.make(move.swap)
    so_far.swaps.push(move.swap)
    so_far.change = so_far.change.plus(move.change)
    steps.push(so_far)
  }
}

// Every way to move one local item off the page, best first.
fn Sketch.moves_from(self, page: Size) -> List<Move> {
  var moves = List<Move>()
  for from in @pages[page].slots {
    if not from.is_free or from.contents.differences == 0 { continue }
    for other in @pages {
      for to in other.slots {
        if can_trade(from, to) { moves.push(@move_between(from, to)) }
      }
    }
  }

  moves.sorted_by(move => (move.change.plates, move.change.local_pages, move.awkwardness))
}

fn can_trade(from: SketchedSlot, to: SketchedSlot) -> Bool {
  to.is_free
    and to.spot.page != from.spot.page
    and to.shape == from.shape
    and from.contents.can_go_in(to)
    and to.contents.can_go_in(from)
}

fn Contents.can_go_in(self, slot: SketchedSlot) -> Bool {
  @earliest <= slot.spot.page <= @latest
    and (slot.is_color or not @needs_color)
    and (@needed_section is none or @needed_section == slot.section)
}

// Of moves that save the same, it's best to bring back something that all towns share, then to
// trade an ad for an ad, and then to stay close by.
fn Sketch.move_between(self, from: SketchedSlot, to: SketchedSlot) -> Move {
  leaving = @pages[from.spot.page].change_with(from.spot.slot, to.contents)
  arriving = @pages[to.spot.page].change_with(to.spot.slot, from.contents)
  Move {
    swap: Swap { from: from.spot, to: to.spot },
    change: leaving.plus(arriving),
    awkwardness: (
      to.contents.differences != 0,
      to.contents.has_ad != from.contents.has_ad,
      (to.spot.page - from.spot.page).abs(),
    ),
  }
}

// Neither slot is used again, so the search has to end.
fn Sketch.make(edit self, swap: Swap) {
  (from, to) = (@contents_at(swap.from), @contents_at(swap.to))
  @settle(swap.from, to)
  @settle(swap.to, from)
}

fn Sketch.contents_at(self, spot: Spot) -> Contents { @pages[spot.page].slots[spot.slot].contents }

fn Sketch.settle(edit self, spot: Spot, contents: Contents) {
  edit slot = @pages[spot.page].slots[spot.slot]
  slot.contents = contents
  slot.is_free = false
}
