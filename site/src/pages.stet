// One page of the paper, with what each of its slots holds in each edition.
import json { Json }
import ./items { Piece }
import ./layouts { Layout }
import ./towns { Town, town_count }

// `pieces` has an entry for each town. Suggestions leave a pinned slot alone.
pub data Slot { pieces: [Piece?; town_count] = [none; town_count], is_pinned: Bool = false }
pub Slot is Json

// `id` stays with a page when it's moved, which its number doesn't.
pub data Page { id: Int, section: Text, is_color: Bool, layout: Layout, slots: List<Slot> }
  where slots.size == layout.frames().size, "must have a slot for each frame of its layout"

pub Page is Json

// How many of the page's slots hold this piece in this edition.
pub fn Page.count(self, piece: Piece, town: Town) -> Int {
  @slots.count(slot => slot.pieces[town] == piece)
}

pub spec fn Page.has(self, piece: Piece, town: Town) -> Bool {
  any slot in @slots { slot.pieces[town] == piece }
}

// The same page in another layout. Slots keep their contents in order, as far as there's room.
pub fn Page.laid_out(self, layout: Layout) -> Page {
  claim result.is_laid_out_from(self)

  slots = List.filled_by(layout.frames().size, i => @slots.get(i) else Slot {})
  Page { ..self, layout, slots }
}

// What the designer can count on, whichever two layouts they are.
pub spec fn Page.is_laid_out_from(self, before: Page) -> Bool {
  (frames, old_frames) = (@layout.frames(), before.layout.frames())

  // Whatever is on the page has come whole, with its pin, from a slot of the same size.
  keeps_sizes = every to, slot in @slots {
    slot == Slot {} or any from, source in before.slots {
      slot == source and frames[to].shape == old_frames[from].shape
    }
  }

  keeps_names = every from, source in before.slots {
    every to, slot in @slots {
      is_namesake =
        frames[to].name == old_frames[from].name and frames[to].shape == old_frames[from].shape
      if is_namesake and source != Slot {} { slot == source }
    }
  }

  // Nothing comes off while a slot of its size is free.
  wastes_no_room = every from, source in before.slots {
    @slots.has(source) or every to, slot in @slots {
      slot != Slot {} or frames[to].shape != old_frames[from].shape
    }
  }

  keeps_sizes and keeps_names and wastes_no_room
}

// Whether the two pages are the same in all but what their slots hold.
pub spec fn Page.is_set_up_as(self, other: Page) -> Bool {
  @id == other.id
    and @section == other.section
    and @is_color == other.is_color
    and @layout == other.layout
    and @slots.size == other.slots.size
    and every index, slot in @slots { slot.is_pinned == other.slots[index].is_pinned }
}
