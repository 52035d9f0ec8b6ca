// What's wrong in each edition: things that are missing, repeated, unwanted, cut short, or not in
// the color, size or section that they should have.
import ./items { Item, Part, Piece }
import ./names { is_same_name }
import ./needs { is_wrong_color_on, is_wrong_section_on, is_wrong_size_on }
import ./plan { Plan, Spot }
import ./towns { Town, all_towns, town_count }

pub type Fault =
  | missing   // None of it is in an edition that should have it.
  | unwanted  // It's in an edition that it isn't meant or sold for.
  | repeated(Part)
  | lacks(Part)      // Another part of the story is there, but this one isn't.
  | too_early(Part)  // This part isn't on a later page than the one that it follows.
  | in_black         // It was sold in color for this edition, which has it on a black page.
  | wrong_size       // This edition has it in a slot of another size than was sold.
  | wrong_section    // This edition has it, or its start, outside its section.

pub data Flag { item: Int, town: Town, fault: Fault }

// The rule for one item in one edition. Either it's left out and may be, or it's allowed there and
// is whole: each part runs exactly once, on a later page than the part before. It also has any
// color, size and section that it was given.
spec fn is_right(plan: Plan, id: Int, item: Item, town: Town) -> Bool {
  is_absent = every part in 0..item.parts { plan.count(Piece { item: id, part }, town) == 0 }
  is_whole = every part in 0..item.parts {
    plan.count(Piece { item: id, part }, town) == 1 and not is_too_early(plan, id, part, town)
  }

  if is_absent { return not item.must_run_in(town) }
  item.may_run_in(town)
    and is_whole
    and not lacks_paid_color(plan, id, item, town)
    and not is_missized(plan, id, item, town)
    and not is_astray(plan, id, item, town)
}

// What each fault says of an edition.
pub spec fn has_fault(plan: Plan, id: Int, item: Item, town: Town, fault: Fault) -> Bool {
  is_absent = every part in 0..item.parts { plan.count(Piece { item: id, part }, town) == 0 }
  is_for_town = item.towns.has(town)
  belongs = not is_absent and (is_for_town or item.kind == :filler)
  match fault {
    :missing => is_absent and is_for_town and item.kind != :filler
    :unwanted => not is_absent and not belongs
    :repeated(part) =>
      belongs and part < item.parts and plan.count(Piece { item: id, part }, town) > 1
    :lacks(part) =>
      belongs and part < item.parts and plan.count(Piece { item: id, part }, town) == 0
    :too_early(part) => belongs and part < item.parts and is_out_of_order(plan, id, part, town)
    :in_black => belongs and lacks_paid_color(plan, id, item, town)
    :wrong_size => belongs and is_missized(plan, id, item, town)
    :wrong_section => belongs and is_astray(plan, id, item, town)
  }
}

spec fn lacks_paid_color(plan: Plan, id: Int, item: Item, town: Town) -> Bool {
  item.is_sold_in_color
    and any page in plan.pages { not page.is_color and page.has(Piece { item: id }, town) }
}

spec fn is_missized(plan: Plan, id: Int, item: Item, town: Town) -> Bool {
  item.size is some(size) and any page in plan.pages {
    any index, slot in page.slots {
      slot.pieces[town] == Piece { item: id } and page.layout.frames()[index].shape != size
    }
  }
}

spec fn is_astray(plan: Plan, id: Int, item: Item, town: Town) -> Bool {
  item.section is some(section) and any page in plan.pages {
    page.has(Piece { item: id }, town) and not is_same_name(page.section, section)
  }
}

fn runs_in_wrong_color(plan: Plan, id: Int, item: Item, town: Town) -> Bool {
  claim result == lacks_paid_color(plan, id, item, town)

  item.is_sold_in_color and plan.pages.any(page => is_wrong_color_on(page, id, item, town))
}

fn runs_in_wrong_size(plan: Plan, id: Int, item: Item, town: Town) -> Bool {
  claim result == is_missized(plan, id, item, town)

  item.size is not none and plan.pages.any(page => is_wrong_size_on(page, id, item, town))
}

fn runs_in_wrong_section(plan: Plan, id: Int, item: Item, town: Town) -> Bool {
  claim result == is_astray(plan, id, item, town)

  item.section is not none and plan.pages.any(page => is_wrong_section_on(page, id, item, town))
}

// Whether the edition has this part and the one before it, and a reader meets this one no later.
spec fn is_out_of_order(plan: Plan, item: Int, part: Part, town: Town) -> Bool {
  if part == 0 { return false }
  page = plan.page_of(Piece { item, part }, town) else return false
  previous = Piece { item, part: part - 1 }
  plan.count(previous, town) > 0
    and every earlier in 0..page { not plan.pages[earlier].has(previous, town) }
}

fn is_too_early(plan: Plan, item: Int, part: Part, town: Town) -> Bool {
  claim result == is_out_of_order(plan, item, part, town)

  if part == 0 { return false }
  page = plan.page_of(Piece { item, part }, town) else return false
  previous = plan.page_of(Piece { item, part: part - 1 }, town) else return false
  page <= previous
}

pub fn faults_of(plan: Plan, id: Int, item: Item, town: Town) -> List<Fault> {
  claim result.is_empty() == is_right(plan, id, item, town)
  claim every fault: Fault { result.has(fault) == has_fault(plan, id, item, town, fault) }

  counts = List.filled_by(item.parts, part => plan.count(Piece { item: id, part }, town))
  if counts.all(count => count == 0) {
    return if item.must_run_in(town) { [:missing] } else { [] }
  }

  if not item.may_run_in(town) { return [:unwanted] }

  var faults = List<Fault>()
  for part, count in counts {
    if count == 0 { faults.push(:lacks(part)) }
    if count > 1 { faults.push(:repeated(part)) }
    if is_too_early(plan, id, part, town) { faults.push(:too_early(part)) }
  }

  if runs_in_wrong_color(plan, id, item, town) { faults.push(:in_black) }
  if runs_in_wrong_size(plan, id, item, town) { faults.push(:wrong_size) }
  if runs_in_wrong_section(plan, id, item, town) { faults.push(:wrong_section) }
  faults
}

pub fn flags_of(plan: Plan) -> List<Flag> {
  claim every id, item in plan.items {
    every town in all_towns {
      is_flagged(result, id, town) == not is_right(plan, id, item, town)
    }
  }

  // Each flag names a fault that its edition has, and each fault has a flag.
  claim every flag: Flag { result.has(flag) == is_true(plan, flag) }

  var flags = List<Flag>()
  for id, item in plan.items {
    invariant every flag: Flag {
      flags.has(flag) == (not _rest.has(flag.item) and is_true(plan, flag))
    }

    invariant every other, checked in plan.items {
      every town in all_towns {
        is_flagged(flags, other, town)
          == (not _rest.has(other) and not is_right(plan, other, checked, town))
      }
    }

    flags.append(flags_on(plan, id, item))
  }

  flags
}

pub spec fn is_true(plan: Plan, flag: Flag) -> Bool {
  plan.items.get(flag.item) is some(item)
    and has_fault(plan, flag.item, item, flag.town, flag.fault)
}

fn flags_on(plan: Plan, id: Int, item: Item) -> List<Flag> {
  claim every flag: Flag {
    result.has(flag) == (flag.item == id and has_fault(plan, id, item, flag.town, flag.fault))
  }

  claim every flag in result { flag.item == id }
  claim every town in all_towns {
    is_flagged(result, id, town) == not is_right(plan, id, item, town)
  }

  var flags = List<Flag>()
  for town in 0..town_count {
    invariant every flag: Flag {
      flags.has(flag)
        == (flag.item == id
          and flag.town < town
          and has_fault(plan, id, item, flag.town, flag.fault))
    }

    invariant every other in all_towns {
      is_flagged(flags, id, other) == (other < town and not is_right(plan, id, item, other))
    }

    flags.append(flags_in(plan, id, item, town))
  }

  flags
}

fn flags_in(plan: Plan, id: Int, item: Item, town: Town) -> List<Flag> {
  claim result.is_empty() == is_right(plan, id, item, town)
  claim every flag: Flag {
    result.has(flag)
      == (flag.item == id and flag.town == town and has_fault(plan, id, item, town, flag.fault))
  }

  faults_of(plan, id, item, town).map(fault => Flag { item: id, town, fault })
}

pub fn is_flagged(flags: [Flag], item: Int, town: Town) -> Bool {
  claim result == any flag in flags { flag.item == item and flag.town == town }

  flags.any(flag => flag.item == item and flag.town == town)
}

// An ad goes unflagged in an edition just when it's there once and was sold for it, with any color,
// size and section that were sold too, or isn't there and wasn't.
pub proof fn ads_run_as_sold(plan: Plan, id: Int, ad: Item, town: Town) {
  require plan.items.get(id) == ad and ad.kind == :ad
  claim is_flagged(flags_of(plan), id, town)
    == (plan.count(Piece { item: id }, town) != if ad.towns.has(town) { 1 } else { 0 }
      or (ad.towns.has(town)
        and (lacks_paid_color(plan, id, ad, town)
          or is_missized(plan, id, ad, town)
          or is_astray(plan, id, ad, town))))
}

// Nor is any part of a story missing, repeated or in the wrong town, unless it's flagged there.
pub proof fn stories_run_once(plan: Plan, id: Int, story: Item, town: Town, part: Part) {
  require plan.items.get(id) == story and story.kind == :story and part < story.parts
  require not is_flagged(flags_of(plan), id, town)
  claim plan.count(Piece { item: id, part }, town) == if story.towns.has(town) { 1 } else { 0 }
}

// Said of the slots themselves, with no counting: nobody gets the same thing twice unless it's
// flagged.
pub proof fn nothing_runs_twice(plan: Plan, piece: Piece, town: Town, a: Spot, b: Spot) {
  require plan.prints(piece, town, a) and plan.prints(piece, town, b)
  require not is_flagged(flags_of(plan), piece.item, town)
  claim a == b

  only_page(plan, piece, town, a.page)
  only_page(plan, piece, town, b.page)
}

// Nor does an advertiser pay for an edition and get no slot in it, or get a slot in one for
// nothing.
pub proof fn advertisers_get_what_they_bought(plan: Plan, id: Int, ad: Item, town: Town) {
  require plan.items.get(id) == ad and ad.kind == :ad
  require not is_flagged(flags_of(plan), id, town)
  claim ad.towns.has(town) == any page in plan.pages { page.has(Piece { item: id }, town) }

  ads_run_as_sold(plan, id, ad, town)
  is_counted(plan, Piece { item: id }, town)
}

// Nor does one pay for color in an edition and go without it, or get black as well.
pub proof fn advertisers_get_their_color(plan: Plan, id: Int, ad: Item, town: Town) {
  require plan.items.get(id) == ad and ad.is_sold_in_color and ad.towns.has(town)
  require not is_flagged(flags_of(plan), id, town)
  claim any page in plan.pages { page.is_color and page.has(Piece { item: id }, town) }
  claim every page in plan.pages { page.is_color or not page.has(Piece { item: id }, town) }

  ads_run_as_sold(plan, id, ad, town)
}

// Nor does one get another size or section than they bought, or a story start outside its section,
// in any slot of any edition.
pub proof fn items_run_where_they_should(plan: Plan, id: Int, item: Item, town: Town, spot: Spot) {
  require plan.items.get(id) == item and plan.prints(Piece { item: id }, town, spot)
  require not is_flagged(flags_of(plan), id, town)
  claim if item.size is some(size) { plan.frame(spot).shape == size }
  claim if item.section is some(section) { is_same_name(plan.pages[spot.page].section, section) }

  only_page(plan, Piece { item: id }, town, spot.page)
  prove not is_missized(plan, id, item, town) and not is_astray(plan, id, item, town)
}

proof fn is_counted(plan: Plan, piece: Piece, town: Town) {
  claim (plan.count(piece, town) > 0) == any page in plan.pages { page.has(piece, town) }
}

// A reader who meets a continued story finds its next part further on in the same edition, unless
// the story is flagged there.
pub proof fn readers_find_the_ending(
  plan: Plan,
  spot: Spot,
  town: Town,
  piece: Piece,
  story: Item,
) {
  require plan.has_spot(spot) and plan.slot(spot).pieces[town] == piece
  require plan.items.get(piece.item) == story and piece.part + 1 < story.parts
  require not is_flagged(flags_of(plan), piece.item, town)
  claim any later in spot.page + 1..plan.pages.size {
    plan.pages[later].count(Piece { item: piece.item, part: piece.part + 1 }, town) > 0
  }

  // Each part runs once, so this slot's page is the one that the next part was checked against.
  next = Piece { item: piece.item, part: piece.part + 1 }
  only_page(plan, piece, town, spot.page)
  prove plan.count(piece, town) == 1 and plan.count(next, town) == 1
  prove not is_too_early(plan, piece.item, next.part, town)
}

proof fn only_page(plan: Plan, piece: Piece, town: Town, page: Size) {
  require page < plan.pages.size and plan.pages[page].count(piece, town) > 0
  claim plan.count(piece, town) > 0
  claim if plan.count(piece, town) == 1 { plan.page_of(piece, town) == page }
}
