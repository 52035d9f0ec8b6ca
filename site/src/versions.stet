// Which editions can share a page, and the plates that follow from that.
import ./items { Piece, max_parts }
import ./pages { Page, Slot }
import ./plan { Plan }
import ./towns { Town, all_towns, group_alike }

// What an edition prints in a slot. A line such as "Continued on page 7" is on the plate too, so
// the pages of the parts before and after this one count as much as the piece does.
pub data Print { piece: Piece, previous_page: Int? = none, next_page: Int? = none }

// It's none if the slot is empty in that edition.
pub fn print_in(plan: Plan, slot: Slot, town: Town) -> Print? {
  claim result?.piece == slot.pieces[town]

  // The "From" and "Turn to" lines give this edition's own pages, and never another's.
  claim if result is some(print) {
    leads_to(plan, town, print.piece.item, print.piece.part - 1, print.previous_page)
      and leads_to(plan, town, print.piece.item, print.piece.part + 1, print.next_page)
  }

  piece = try slot.pieces[town]
  Print {
    piece,
    previous_page: page_of_part(plan, piece.item, piece.part - 1, town),
    next_page: page_of_part(plan, piece.item, piece.part + 1, town),
  }
}

// Whether a line has the page on which this edition first prints that part of a story. It has none
// if the edition lacks the part, or there's no such part.
spec fn leads_to(plan: Plan, town: Town, item: Int, part: Int, line: Int?) -> Bool {
  if part < 0 or part >= max_parts { return line is none }
  plan.is_first_page(line, Piece { item, part }, town)
}

fn page_of_part(plan: Plan, item: Int, part: Int, town: Town) -> Int? {
  parts = plan.items.get(item)?.parts else 0
  if 0 <= part < parts { plan.page_of(Piece { item, part }, town) } else { none }
}

// The towns that match in one slot.
pub fn slot_groups(plan: Plan, slot: Slot) -> List<List<Town>> {
  claim every town in all_towns { result.count(group => group.has(town)) == 1 }
  claim every group in result {
    not group.is_empty() and every a in group {
      every b in all_towns {
        group.has(b) == (print_in(plan, slot, a) == print_in(plan, slot, b))
      }
    }
  }

  group_alike(all_towns.map(town => print_in(plan, slot, town)))
}

// The distinct versions of a page, each as the towns that print it.
pub fn versions_of(plan: Plan, page: Page) -> List<List<Town>> {
  claim every version in result { not version.is_empty() }
  claim every town in all_towns { result.count(version => version.has(town)) == 1 }

  // Two editions share a page when every slot on it matches, and only then.
  claim every version in result {
    every a in version {
      every b in all_towns { version.has(b) == every_slot_matches(plan, page, a, b) }
    }
  }

  // No town is ever sent another's story or ad.
  claim every version in result {
    every a in version {
      every b in version {
        every slot in page.slots { slot.pieces[a] == slot.pieces[b] }
      }
    }
  }

  group_alike(all_towns.map(town => page.slots.map(slot => print_in(plan, slot, town))))
}

spec fn every_slot_matches(plan: Plan, page: Page, a: Town, b: Town) -> Bool {
  every slot in page.slots { print_in(plan, slot, a) == print_in(plan, slot, b) }
}

// No reader is sent to another town's page. Whichever of a version's towns its plate is made from,
// the "Turn to" line is right for them all.
pub proof fn shared_lines_lead_home(
  plan: Plan,
  page: Page,
  version: List<Town>,
  slot: Slot,
  maker: Town,
  reader: Town,
) {
  require versions_of(plan, page).has(version) and page.slots.has(slot)
  require version.has(maker) and version.has(reader)
  claim if print_in(plan, slot, maker) is some(print) {
    leads_to(plan, reader, print.piece.item, print.piece.part - 1, print.previous_page)
      and leads_to(plan, reader, print.piece.item, print.piece.part + 1, print.next_page)
  }
}

// A color page takes a plate each for cyan, magenta, yellow and black.
pub fn plates_per_version(page: Page) -> Int {
  if page.is_color { 4 } else { 1 }
}

// `local_pages` counts the pages that have more than one version.
pub data Cost { plates: Int, local_pages: Int }

pub fn Cost.zero() -> Cost { Cost { plates: 0, local_pages: 0 } }

pub fn Cost.plus(self, other: Cost) -> Cost {
  Cost { plates: @plates + other.plates, local_pages: @local_pages + other.local_pages }
}

pub fn cost_of(plan: Plan) -> Cost {
  // A page is in common just when all five towns match in every slot.
  claim result.local_pages == plan.pages.count(page => not is_common(plan, page))

  prove every page in plan.pages {
    (versions_of(plan, page).size > 1) == not is_common(plan, page)
  } by {
    one_version_is_common(plan, page)
  }

  Cost {
    plates: plan.pages.sum(page => plates_for(plan, page)),
    local_pages: plan.pages.count(page => versions_of(plan, page).size > 1),
  }
}

spec fn is_common(plan: Plan, page: Page) -> Bool {
  every town in all_towns { every_slot_matches(plan, page, 0, town) }
}

proof fn one_version_is_common(plan: Plan, page: Page) {
  claim (versions_of(plan, page).size > 1) == not is_common(plan, page)

  versions = versions_of(plan, page)
  if versions.size > 1 {
    in_one_group(versions, versions[0][0])
    prove not every_slot_matches(plan, page, versions[1][0], versions[0][0])
  }
}

proof fn in_one_group(groups: [List<Town>], town: Town) {
  require groups.size > 1 and groups[0].has(town) and groups.count(group => group.has(town)) == 1
  claim not groups[1].has(town)
}

pub fn plates_for(plan: Plan, page: Page) -> Int {
  versions_of(plan, page).size * plates_per_version(page)
}
