// The things that go in slots.
import json { Json }
import ./layouts { Shape }
import ./towns { Town }

// A filler, such as a house ad, plugs a hole in any edition and is never missed.
pub table Kind | label: Str      | plural: Str {
  story        | "Story"         | "Stories"
  ad           | "Advertisement" | "Advertisements"
  filler       | "Filler"        | "Fillers"
}

pub const max_parts = 3

pub type PartCount = Size where 1 <= it <= max_parts
pub type Part = Size where it < max_parts

// `towns` has the editions that a story is meant for, or that an ad was sold for. A story with
// several parts is continued, and each part takes a slot of its own. `section` is where its start
// has to run, and `size` is the slot that an ad was sold.
pub data Item {
  kind: Kind,
  title: Text,
  towns: List<Town>,
  parts: PartCount = 1,
  is_sold_in_color: Bool = false,
  size: Shape? = none,
  section: Text? = none,
}
  where kind == :story or parts == 1, "only a story can be continued",
    kind == :ad or not is_sold_in_color, "only an ad can be sold in color",
    kind == :ad or size is none, "only an ad can have a size",
    kind != :filler or section is none, "a filler can't have a section"

pub Item is Json

// One part of an item, which is what a slot holds. Part 0 is its start, or the whole of it.
pub data Piece { item: Int, part: Part = 0 }
pub Piece is Json

pub fn Item.must_run_in(self, town: Town) -> Bool { @kind != :filler and @towns.has(town) }

pub fn Item.may_run_in(self, town: Town) -> Bool { @kind == :filler or @towns.has(town) }
