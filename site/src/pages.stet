// One page of the paper, with what each of its slots holds in each edition.
import json { Json }
import ./items { Piece }
import ./layouts { Frame, Layout, Shape, names_differ }
import ./towns { Town, all_towns, town_count }

// `pieces` has an entry for each town. Suggestions leave a pinned slot alone.
pub data Slot { pieces: [Piece?; town_count] = [none; town_count], is_pinned: Bool = false }
pub Slot is Json

// `id` stays with a page when it's moved, which its number doesn't.
pub data Page { id: Int, section: Text, is_color: Bool, layout: Layout, slots: List<Slot> }
  where slots.size == layout.frames().size, "must have a slot for each frame of its layout"

pub Page is Json

// How many of the page's slots hold this piece in this edition.
pub fn Page.count(self, piece: Piece, town: Town) -> Int {
  @slots.count(slot => slot.pieces[town] == piece)
}

pub spec fn Page.has(self, piece: Piece, town: Town) -> Bool {
  any slot in @slots { slot.pieces[town] == piece }
}

// The same page in another layout. Each slot goes to its namesake, or else to the first free slot
// of its size, pinned ones first. One that's empty and unpinned leaves its new slot free.
pub fn Page.laid_out(self, layout: Layout) -> Page {
  claim keeps_sizes(self, layout, result.slots) and keeps_namesakes(self, layout, result.slots)
  claim every from in 0..@slots.size { stays_if_it_can(self, from, layout, result.slots) }
  claim if layout == @layout { result.slots == @slots }

  (frames, old_frames) = (layout.frames(), @layout.frames())
  proof names_differ(@layout)
  var slots = frames.map(frame => if frame.namesake_in(old_frames) is some(from) {
    @slots[from]
  } else {
    Slot {}
  })

  turns = List.filled_by(@slots.size, from => from).sorted_by(from => not @slots[from].is_pinned)
  for turn, from in turns {
    invariant keeps_sizes(self, layout, slots) and keeps_namesakes(self, layout, slots)
    invariant every done in turns[..turn] { stays_if_it_can(self, done, layout, slots) }
    invariant if layout == @layout { slots == @slots }

    if old_frames[from].namesake_in(frames) is none
        and first_free(slots, frames, old_frames[from].shape) is some(to) {
      slots[to] = @slots[from]
    }

    prove stays_if_it_can(self, from, layout, slots)
  }

  Page { ..self, layout, slots }
}

// Whether all that's in the new slots has come whole, with its pin, from a slot of the same size.
spec fn keeps_sizes(before: Page, layout: Layout, slots: [Slot]) -> Bool {
  slots.size == layout.frames().size and every to, slot in slots {
    slot == Slot {} or any from, source in before.slots {
      slot == source and layout.frames()[to].shape == before.layout.frames()[from].shape
    }
  }
}

spec fn keeps_namesakes(before: Page, layout: Layout, slots: [Slot]) -> Bool {
  slots.size == layout.frames().size and every from, source in before.slots {
    every to, frame in layout.frames() {
      old_frame = before.layout.frames()[from]
      if frame.name == old_frame.name and frame.shape == old_frame.shape and source != Slot {} {
        slots[to] == source
      }
    }
  }
}

// A slot's contents don't come off while one of their size is free.
spec fn stays_if_it_can(before: Page, from: Int, layout: Layout, slots: [Slot]) -> Bool {
  0 <= from < before.slots.size
    and slots.size == layout.frames().size
    and (slots.has(before.slots[from]) or every to, slot in slots {
      slot != Slot {} or layout.frames()[to].shape != before.layout.frames()[from].shape
    })
}

fn first_free(slots: [Slot], frames: [Frame], shape: Shape) -> Size? {
  require slots.size == frames.size
  claim if result is some(to) {
    to < slots.size and slots[to] == Slot {} and frames[to].shape == shape
  } else {
    every to, slot in slots { slot != Slot {} or frames[to].shape != shape }
  }

  for index, slot in slots {
    if slot == Slot {} and frames[index].shape == shape { return index }
  }

  none
}

// The pieces that some edition would print fewer times on this page than it does now.
pub fn Page.pieces_lost_in(self, after: Page) -> List<Piece> {
  claim every piece: Piece {
    result.has(piece) == any town in all_towns { after.count(piece, town) < @count(piece, town) }
  }

  @pieces().filter(piece => all_towns.any(town => after.count(piece, town) < @count(piece, town)))
}

// Each is listed once, in the order of the slots.
fn Page.pieces(self) -> List<Piece> {
  claim every piece: Piece {
    every town: Town {
      if @count(piece, town) > 0 { result.has(piece) }
    }
  }

  var pieces = List<Piece>()
  for index, slot in @slots {
    invariant every done in @slots[..index] { has_all(pieces, done.pieces) }

    for held in slot.pieces {
      if held is some(piece) and not pieces.has(piece) { pieces.push(piece) }
    }
  }

  pieces
}

spec fn has_all(pieces: [Piece], contents: [Piece?]) -> Bool {
  every held in contents {
    if held is some(piece) { pieces.has(piece) }
  }
}

// Whether the two pages are the same in all but what their slots hold.
pub spec fn Page.is_set_up_as(self, other: Page) -> Bool {
  @id == other.id
    and @section == other.section
    and @is_color == other.is_color
    and @layout == other.layout
    and @slots.size == other.slots.size
    and every index, slot in @slots { slot.is_pinned == other.slots[index].is_pinned }
}
