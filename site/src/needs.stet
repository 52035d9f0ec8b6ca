// Whether an item is in the right color, size and section. One that wasn't given a color, a size or
// a section is right in any. All three bind only an item's start.
import ./items { Item, Piece }
import ./layouts { Frame }
import ./names { is_same_name }
import ./pages { Page }
import ./towns { Town }

pub fn is_right_color(item: Item, page: Page) -> Bool { page.is_color or not item.is_sold_in_color }

pub fn is_right_size(item: Item, frame: Frame) -> Bool {
  item.size is none or item.size == frame.shape
}

pub fn is_right_section(item: Item, page: Page) -> Bool {
  section = item.section else return true
  is_same_name(page.section, section)
}

// These three say whether an edition starts an item on this page, somewhere that's wrong for it.
pub fn is_wrong_color_on(page: Page, id: Int, item: Item, town: Town) -> Bool {
  not is_right_color(item, page) and page.count(Piece { item: id }, town) > 0
}

pub fn is_wrong_size_on(page: Page, id: Int, item: Item, town: Town) -> Bool {
  for index, frame in page.layout.frames() {
    if not is_right_size(item, frame) and page.slots[index].pieces[town] == Piece { item: id } {
      return true
    }
  }

  false
}

// Names are slow to compare, so that's left for the few pages that have the item.
pub fn is_wrong_section_on(page: Page, id: Int, item: Item, town: Town) -> Bool {
  page.count(Piece { item: id }, town) > 0 and not is_right_section(item, page)
}
