// Which editions can share a page, and the plates that follow from that.
import ./items { Piece }
import ./pages { Page, Slot }
import ./plan { Plan }
import ./towns { Town, all_towns, group_alike }

// What an edition prints in a slot. A line such as "Continued on page 7" is on the plate too, so
// the pages of the parts before and after this one count as much as the piece does.
pub data Print { piece: Piece, previous_page: Int? = none, next_page: Int? = none }

// It's none if the slot is empty in that edition.
pub fn print_in(plan: Plan, slot: Slot, town: Town) -> Print? {
  claim result?.piece == slot.pieces[town]

  piece = try slot.pieces[town]
  Print {
    piece,
    previous_page: page_of_part(plan, piece.item, piece.part - 1, town),
    next_page: page_of_part(plan, piece.item, piece.part + 1, town),
  }
}

fn page_of_part(plan: Plan, item: Int, part: Int, town: Town) -> Int? {
  parts = plan.items.get(item)?.parts else 0
  if 0 <= part < parts { plan.page_of(Piece { item, part }, town) } else { none }
}

// The towns that match in one slot.
pub fn slot_groups(plan: Plan, slot: Slot) -> List<List<Town>> {
  group_alike(all_towns.map(town => print_in(plan, slot, town)))
}

// The distinct versions of a page, each as the towns that print it.
pub fn versions_of(plan: Plan, page: Page) -> List<List<Town>> {
  claim every version in result { not version.is_empty() }
  claim every town in all_towns { result.count(version => version.has(town)) == 1 }

  // Two editions share a page when every slot on it matches, and only then.
  claim every version in result {
    every a in version {
      every b in all_towns { version.has(b) == every_slot_matches(plan, page, a, b) }
    }
  }

  // No town is ever sent another's story or ad.
  claim every version in result {
    every a in version {
      every b in version {
        every slot in page.slots { slot.pieces[a] == slot.pieces[b] }
      }
    }
  }

  group_alike(all_towns.map(town => page.slots.map(slot => print_in(plan, slot, town))))
}

spec fn every_slot_matches(plan: Plan, page: Page, a: Town, b: Town) -> Bool {
  every slot in page.slots { print_in(plan, slot, a) == print_in(plan, slot, b) }
}

// A color page takes a plate each for cyan, magenta, yellow and black.
pub fn plates_per_version(page: Page) -> Int {
  if page.is_color { 4 } else { 1 }
}

// `local_pages` counts the pages that have more than one version.
pub data Cost { plates: Int, local_pages: Int }

pub fn Cost.zero() -> Cost { Cost { plates: 0, local_pages: 0 } }

pub fn Cost.plus(self, other: Cost) -> Cost {
  Cost { plates: @plates + other.plates, local_pages: @local_pages + other.local_pages }
}

pub fn cost_of(plan: Plan) -> Cost {
  Cost {
    plates: plan.pages.sum(page => plates_for(plan, page)),
    local_pages: plan.pages.count(page => versions_of(plan, page).size > 1),
  }
}

pub fn plates_for(plan: Plan, page: Page) -> Int {
  versions_of(plan, page).size * plates_per_version(page)
}
