// The plan of one issue, and every change that can be made to it.
import json { Json }
import ./items { Item, Kind, Piece }
import ./layouts { Frame, Layout }
import ./pages { Page, Slot }
import ./towns { Town, all_towns, town_count }

// Where a slot is. Both parts count from 0.
pub data Spot { page: Size, slot: Size }

pub type Plan {
  pub title: Text,
  pub town_names: [Text; town_count],
  pub readonly items: Map<Int, Item>,
  pub readonly pages: List<Page>,
}
  // No slot holds an item that has been deleted, or a part that its story no longer has.
  claim every page in @pages {
    every slot in page.slots {
      every held in slot.pieces { is_known(@items, held) }
    }
  }

  // allow(slow-guard): A newspaper has a few dozen pages.
  claim every later in 0..@pages.size {
    every earlier in 0..later { @pages[earlier].id != @pages[later].id }
  }

pub Plan is Json

fn is_known(items: Map<Int, Item>, held: Piece?) -> Bool {
  piece = held else return true
  items.get(piece.item) is some(item) and piece.part < item.parts
}

pub fn Plan.new(take title: Text, take town_names: [Text; town_count]) -> Plan {
  Plan { title, town_names, items: Map(), pages: [] }
}

pub fn Plan.has_spot(self, spot: Spot) -> Bool {
  spot.page < @pages.size and spot.slot < @pages[spot.page].slots.size
}

pub fn Plan.has_piece(self, piece: Piece) -> Bool { is_known(@items, piece) }

pub fn Plan.slot(self, spot: Spot) -> read Slot {
  require @has_spot(spot)

  @pages[spot.page].slots[spot.slot]
}

pub fn Plan.frame(self, spot: Spot) -> read Frame {
  require @has_spot(spot)

  @pages[spot.page].layout.frames()[spot.slot]
}

pub fn Plan.has_ad_at(self, spot: Spot) -> Bool {
  require @has_spot(spot)

  @slot(spot).pieces.any(held => held is some(piece) and @items.get(piece.item)?.kind == Kind.ad)
}

pub fn Plan.is_sold_in_color(self, id: Int) -> Bool {
  @items.get(id) is some(item) and item.is_sold_in_color
}

// Whether an edition prints this piece in this slot. Claims use it to speak of the slots
// themselves.
pub spec fn Plan.prints(self, piece: Piece, town: Town, spot: Spot) -> Bool {
  spot.page < @pages.size
    and spot.slot < @pages[spot.page].slots.size
    and @pages[spot.page].slots[spot.slot].pieces[town] == piece
}

// How many times an edition prints this piece.
pub fn Plan.count(self, piece: Piece, town: Town) -> Int {
  claim result == @pages.sum(page => page.slots.count(slot => slot.pieces[town] == piece))

  @pages.sum(page => page.count(piece, town))
}

// The first page on which an edition prints this piece.
pub fn Plan.page_of(self, piece: Piece, town: Town) -> Int? {
  claim @is_first_page(result, piece, town)

  @pages.find_where(page => page.count(piece, town) > 0)
}

// Whether that's where a reader of this edition first meets the piece. None says that they never
// do.
pub spec fn Plan.is_first_page(self, found: Int?, piece: Piece, town: Town) -> Bool {
  first = found else return every page in @pages { not page.has(piece, town) }
  0 <= first < @pages.size
    and @pages[first].has(piece, town)
    and every earlier in 0..first { not @pages[earlier].has(piece, town) }
}

// The first slot that holds any part of an item in one of these towns.
pub fn Plan.first_spot_of(self, item: Int, towns: [Town]) -> Spot? {
  for index, page in @pages {
    slot = page.slots.find_where(slot => towns.any(town => slot.pieces[town]?.item == item))
      else continue
    return Spot { page: index, slot }
  }

  none
}

// Puts a piece in a slot for some towns, in place of what they had there. None empties it.
pub fn Plan.assign(edit self, spot: Spot, towns: [Town], held: Piece?) {
  require @has_spot(spot) and is_known(@items, held)
  claim @is_set_up_as(old self)
  claim every town in all_towns {
    @slot(spot).pieces[town]
      == if towns.has(town) { held } else { (old self).slot(spot).pieces[town] }
  }

  claim every other: Spot {
    if other != spot and (old self).has_spot(other) { @slot(other) == (old self).slot(other) }
  }

  for town in towns { @pages[spot.page].slots[spot.slot].pieces[town] = held }
}

// Swaps what two slots hold in some towns.
pub fn Plan.exchange(edit self, a: Spot, b: Spot, towns: [Town]) {
  require @has_spot(a) and @has_spot(b)
  claim @is_set_up_as(old self) and @has_contents_of(old self)
  claim @differs_only_at(old self, a, b)

  // The chosen towns get the swap, and the others keep what they had.
  claim every town: Town {
    @held_at(a, b, town)
      == if towns.has(town) {
        (old self).held_at(b, a, town)
      } else {
        (old self).held_at(a, b, town)
      }
  }

  for town in 0..town_count {
    invariant every other: Town {
      @held_at(a, b, other)
        == if other < town and towns.has(other) {
          (old self).held_at(b, a, other)
        } else {
          (old self).held_at(a, b, other)
        }
    }

    if towns.has(town) { @exchange_in(town, a, b) }
  }
}

fn Plan.exchange_in(edit self, town: Town, a: Spot, b: Spot) {
  require @has_spot(a) and @has_spot(b)
  claim @is_set_up_as(old self) and @has_contents_of(old self)
  claim @differs_only_at(old self, a, b)
  claim @held_at(a, b, town) == (old self).held_at(b, a, town)
  claim every other: Town {
    other == town or @held_at(a, b, other) == (old self).held_at(a, b, other)
  }

  (at_a, at_b) = (@slot(a).pieces[town], @slot(b).pieces[town])
  @pages[a.page].slots[a.slot].pieces[town] = at_b
  @pages[b.page].slots[b.slot].pieces[town] = at_a
}

spec fn Plan.held_at(self, first: Spot, second: Spot, town: Town) -> (Piece?, Piece?) {
  require @has_spot(first) and @has_spot(second)

  (@slot(first).pieces[town], @slot(second).pieces[town])
}

// Whether the two plans are the same in all but what their slots hold.
pub spec fn Plan.is_set_up_as(self, other: Plan) -> Bool {
  @keeps_all_but_pages_of(other) and are_set_up_alike(@pages, other.pages)
}

spec fn Plan.keeps_all_but_pages_of(self, other: Plan) -> Bool {
  @has_names_of(other) and identical(@items, other.items)
}

pub spec fn Plan.has_names_of(self, other: Plan) -> Bool {
  @title == other.title and @town_names == other.town_names
}

pub spec fn are_set_up_alike(pages: [Page], others: [Page]) -> Bool {
  pages.size == others.size and every index, page in pages { page.is_set_up_as(others[index]) }
}

// Whether every edition prints just what it does in the other plan, wherever that may be.
pub spec fn Plan.has_contents_of(self, other: Plan) -> Bool {
  identical(@items, other.items) and every piece: Piece {
    every town in all_towns { @count(piece, town) == other.count(piece, town) }
  }
}

pub spec fn Plan.differs_only_at(self, other: Plan, a: Spot, b: Spot) -> Bool {
  every spot: Spot {
    if other.has_spot(spot) {
      @has_spot(spot) and (spot == a or spot == b or @slot(spot) == other.slot(spot))
    }
  }
}

pub fn Plan.set_pinned(edit self, spot: Spot, is_pinned: Bool) {
  require @has_spot(spot)
  claim @slot(spot) == Slot { ..(old self).slot(spot), is_pinned }
  claim @keeps_all_but_pages_of(old self) and @differs_only_at(old self, spot, spot)

  @pages[spot.page].slots[spot.slot].is_pinned = is_pinned
}

// Returns the new item's id.
pub fn Plan.add_item(edit self, take item: Item) -> ignorable Int {
  claim not (old @items).has(result) and @items.get(result) == old item
  claim @has_other_items_of(old self, result)
  claim @has_names_of(old self) and @pages == old @pages

  id = unused_id(@items.keys())
  @items[id] = item
  id
}

// If a story has fewer parts than before, those that it has lost are taken off the pages.
pub fn Plan.replace_item(edit self, id: Int, take item: Item) {
  claim @items.get(id) == old item and @has_other_items_of(old self, id)
  claim @has_names_of(old self) and only_loses(@pages, old @pages, id, from_part: (old item).parts)

  @items[id] = item
  @pages = without_unknown(@pages, @items)
}

// The plan with an item added or changed. `id` is none for a new one.
pub fn Plan.with_item(self, id: Int?, item: Item) -> Plan {
  // What was entered is saved, under its own id or a new one, and no other item changes.
  claim any saved, found in result.items {
    found == item
      and result.has_other_items_of(self, saved)
      and if id is some(known) { saved == known } else { not @items.has(saved) }
  }

  var after = self
  if id is some(known) { after.replace_item(known, item) } else { after.add_item(item) }
  after
}

pub fn Plan.remove_item(edit self, id: Int) {
  claim not @items.has(id) and @has_other_items_of(old self, id)
  claim @has_names_of(old self) and only_loses(@pages, old @pages, id, from_part: 0)

  @items.retain((other, _) => other != id)
  @pages = without_unknown(@pages, @items)
}

// Whether every item but this one is as it is in the other plan.
pub spec fn Plan.has_other_items_of(self, other: Plan, changed: Int) -> Bool {
  every id: Int { id == changed or @items.get(id) == other.items.get(id) }
}

// Whether an item's parts from this one on have left the pages, and all else is where it was. That
// includes what other towns have in the same slots.
spec fn only_loses(pages: [Page], before: [Page], item: Int, from_part: Int) -> Bool {
  are_set_up_alike(pages, before) and every index, page in before {
    every at, slot in page.slots {
      every town: Town {
        is_lost =
          slot.pieces[town] is some(piece) and piece.item == item and piece.part >= from_part
        pages[index].slots[at].pieces[town] == if is_lost { none } else { slot.pieces[town] }
      }
    }
  }
}

fn without_unknown(pages: [Page], items: Map<Int, Item>) -> List<Page> {
  pages.map(page => Page { ..page, slots: page.slots.map(slot => known_only(slot, items)) })
}

fn known_only(slot: Slot, items: Map<Int, Item>) -> Slot {
  var kept = slot
  for town in 0..town_count {
    if not is_known(items, slot.pieces[town]) { kept.pieces[town] = none }
  }

  kept
}

// Adds an empty page at the end.
pub fn Plan.add_page(edit self, take section: Text, layout: Layout, is_color: Bool) {
  claim @keeps_all_but_pages_of(old self)
  claim @pages.size == old @pages.size + 1 and @pages[..old @pages.size] == old @pages
  claim every slot in @pages[old @pages.size].slots { slot == Slot {} }
  claim @pages[old @pages.size].section == old section
  claim @pages[old @pages.size].layout == layout and @pages[old @pages.size].is_color == is_color

  id = unused_id(@pages.map(page => page.id))
  slots = List.filled(layout.frames().size, Slot {})
  @pages.push(Page { id, section, is_color, layout, slots })
}

pub fn Plan.set_up_page(
  edit self,
  index: Size,
  take section: Text,
  layout: Layout,
  is_color: Bool,
) {
  require index < @pages.size
  claim @keeps_all_but_pages_of(old self) and @pages.size == old @pages.size
  claim every other, page in old @pages { other == index or @pages[other] == page }
  claim @pages[index].section == old section
  claim @pages[index].layout == layout and @pages[index].is_color == is_color
  claim @pages[index].slots == (old @pages)[index].laid_out(layout).slots

  @pages[index] = Page { ..@pages[index].laid_out(layout), section, is_color }
}

pub fn Plan.move_page(edit self, from: Size, to: Size) {
  require from < @pages.size and to < @pages.size
  claim @keeps_all_but_pages_of(old self) and @pages.size == old @pages.size
  claim @pages[to] == (old @pages)[from]
  claim all_but(@pages, to) == all_but(old @pages, from)

  page = @pages.remove(from)
  @pages.insert(to, page)
}

pub fn Plan.remove_page(edit self, index: Size) {
  require index < @pages.size
  claim @keeps_all_but_pages_of(old self) and @pages == all_but(old @pages, index)

  @pages.remove(index)
}

spec fn all_but(pages: [Page], index: Int) -> [Page] {
  require 0 <= index < pages.size

  pages[..index] + pages[index + 1..]
}

fn unused_id(ids: [Int]) -> Int {
  claim not ids.has(result)

  var id = ids.size + 1
  while ids.has(id) { id += 1 }

  id
}
