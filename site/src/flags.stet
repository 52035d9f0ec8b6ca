// What's wrong in each edition: things that are missing, repeated, unwanted or cut short.
import ./items { Item, Part, Piece }
import ./plan { Plan, Spot }
import ./towns { Town, all_towns }

pub type Fault =
  | missing   // None of it is in an edition that should have it.
  | unwanted  // It's in an edition that it isn't meant or sold for.
  | repeated(Part)
  | lacks(Part)      // Another part of the story is there, but this one isn't.
  | too_early(Part)  // This part isn't on a later page than the one that it follows.

pub data Flag { item: Int, town: Town, fault: Fault }

// The rule for one item in one edition. Either it's left out and may be, or it's allowed there and
// is whole: each part runs exactly once, on a later page than the part before.
spec fn is_right(plan: Plan, id: Int, item: Item, town: Town) -> Bool {
  is_absent = every part in 0..item.parts { plan.count(Piece { item: id, part }, town) == 0 }
  is_whole = every part in 0..item.parts {
    plan.count(Piece { item: id, part }, town) == 1 and not is_too_early(plan, id, part, town)
  }

  if is_absent { not item.must_run_in(town) } else { item.may_run_in(town) and is_whole }
}

fn is_too_early(plan: Plan, item: Int, part: Part, town: Town) -> Bool {
  if part == 0 { return false }
  page = plan.page_of(Piece { item, part }, town) else return false
  previous = plan.page_of(Piece { item, part: part - 1 }, town) else return false
  page <= previous
}

pub fn faults_of(plan: Plan, id: Int, item: Item, town: Town) -> List<Fault> {
  claim result.is_empty() == is_right(plan, id, item, town)

  counts = List.filled_by(item.parts, part => plan.count(Piece { item: id, part }, town))
  if counts.all(count => count == 0) {
    return if item.must_run_in(town) { [:missing] } else { [] }
  }

  if not item.may_run_in(town) { return [:unwanted] }

  var faults = List<Fault>()
  for part, count in counts {
    if count == 0 { faults.push(:lacks(part)) }
    if count > 1 { faults.push(:repeated(part)) }
    if is_too_early(plan, id, part, town) { faults.push(:too_early(part)) }
  }

  faults
}

pub fn flags_of(plan: Plan) -> List<Flag> {
  claim every id, item in plan.items {
    every town in all_towns {
      is_flagged(result, id, town) == not is_right(plan, id, item, town)
    }
  }

  var flags = List<Flag>()
  for id, item in plan.items {
    invariant every other, checked in plan.items {
      every town in all_towns {
        is_flagged(flags, other, town)
          == (not _rest.has(other) and not is_right(plan, other, checked, town))
      }
    }

    flags.append(flags_on(plan, id, item))
  }

  flags
}

fn flags_on(plan: Plan, id: Int, item: Item) -> List<Flag> {
  claim every flag in result { flag.item == id }
  claim every town in all_towns {
    is_flagged(result, id, town) == not is_right(plan, id, item, town)
  }

  all_towns.flat_map(town => faults_of(plan, id, item, town)
    .map(fault => Flag { item: id, town, fault }))
}

pub fn is_flagged(flags: [Flag], item: Int, town: Town) -> Bool {
  flags.any(flag => flag.item == item and flag.town == town)
}

// An ad goes unflagged in an edition just when it's there once and was sold for it, or isn't there
// and wasn't.
pub proof fn ads_run_as_sold(plan: Plan, id: Int, ad: Item, town: Town) {
  require plan.items.get(id) == ad and ad.kind == :ad
  claim is_flagged(flags_of(plan), id, town)
    == (plan.count(Piece { item: id }, town) != if ad.towns.has(town) { 1 } else { 0 })
}

// Nor is any part of a story missing, repeated or in the wrong town, unless it's flagged there.
pub proof fn stories_run_once(plan: Plan, id: Int, story: Item, town: Town, part: Part) {
  require plan.items.get(id) == story and story.kind == :story and part < story.parts
  require not is_flagged(flags_of(plan), id, town)
  claim plan.count(Piece { item: id, part }, town) == if story.towns.has(town) { 1 } else { 0 }
}

// A reader who meets a continued story finds its next part further on in the same edition, unless
// the story is flagged there.
pub proof fn readers_find_the_ending(
  plan: Plan,
  spot: Spot,
  town: Town,
  piece: Piece,
  story: Item,
) {
  require plan.has_spot(spot) and plan.slot(spot).pieces[town] == piece
  require plan.items.get(piece.item) == story and piece.part + 1 < story.parts
  require not is_flagged(flags_of(plan), piece.item, town)
  claim any later in spot.page + 1..plan.pages.size {
    plan.pages[later].count(Piece { item: piece.item, part: piece.part + 1 }, town) > 0
  }

  // Each part runs once, so this slot's page is the one that the next part was checked against.
  next = Piece { item: piece.item, part: piece.part + 1 }
  only_page(plan, piece, town, spot.page)
  prove plan.count(piece, town) == 1 and plan.count(next, town) == 1
  prove not is_too_early(plan, piece.item, next.part, town)
}

proof fn only_page(plan: Plan, piece: Piece, town: Town, page: Size) {
  require page < plan.pages.size and plan.pages[page].count(piece, town) > 0
  claim plan.count(piece, town) > 0
  claim if plan.count(piece, town) == 1 { plan.page_of(piece, town) == page }
}
