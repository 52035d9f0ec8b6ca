// One page of the paper, with what each of its slots holds in each edition.
import json { Json }
import ./items { Piece }
import ./layouts { Layout }
import ./towns { Town, town_count }

// `pieces` has an entry for each town. Suggestions leave a pinned slot alone.
pub data Slot { pieces: [Piece?; town_count] = [none; town_count], is_pinned: Bool = false }
pub Slot is Json

// `id` stays with a page when it's moved, which its number doesn't.
pub data Page { id: Int, section: Text, is_color: Bool, layout: Layout, slots: List<Slot> }
  where slots.size == layout.frames().size, "must have a slot for each frame of its layout"

pub Page is Json

// How many of the page's slots hold this piece in this edition.
pub fn Page.count(self, piece: Piece, town: Town) -> Int {
  @slots.count(slot => slot.pieces[town] == piece)
}

pub spec fn Page.has(self, piece: Piece, town: Town) -> Bool {
  any slot in @slots { slot.pieces[town] == piece }
}

// The same page in another layout. Slots keep their contents in order, as far as there's room.
pub fn Page.laid_out(self, layout: Layout) -> Page {
  slots = List.filled_by(layout.frames().size, i => @slots.get(i) else Slot {})
  Page { ..self, layout, slots }
}

// Whether the two pages are the same in all but what their slots hold.
pub spec fn Page.is_set_up_as(self, other: Page) -> Bool {
  @id == other.id
    and @section == other.section
    and @is_color == other.is_color
    and @layout == other.layout
    and @slots.size == other.slots.size
    and every index, slot in @slots { slot.is_pinned == other.slots[index].is_pinned }
}
