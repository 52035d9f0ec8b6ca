// The ways in which a page can be divided into named slots.

// A page is a grid of 6 columns and 8 rows, and each shape covers a block of it.
pub table Shape | label: Str  | columns: Int | rows: Int {
  large         | "large"     | 4            | 5
  column        | "column"    | 2            | 5
  box           | "box"       | 3            | 3
  strip         | "strip"     | 6            | 2
  full          | "full page" | 6            | 8
}

// `column` and `row` are those of its top left corner, counted from 1.
pub data Frame { name: Text, shape: Shape, column: Int, row: Int }

// Where another layout has the slot of this name and size.
pub fn Frame.namesake_in(self, frames: [Frame]) -> Size? {
  frames.find_where(other => other.name == @name and other.shape == @shape)
}

pub table Layout | label: Str {
  lead_left      | "Lead on the left"
  lead_right     | "Lead on the right"
  boxes          | "Four boxes"
  columns        | "Three columns"
  full           | "Full page"
}

const lead_left: List<Frame> = [
  Frame { name: "Lead", shape: :large, column: 1, row: 1 },
  Frame { name: "Side", shape: :column, column: 5, row: 1 },
  Frame { name: "Foot left", shape: :box, column: 1, row: 6 },
  Frame { name: "Foot right", shape: :box, column: 4, row: 6 },
]

const lead_right: List<Frame> = [
  Frame { name: "Lead", shape: :large, column: 3, row: 1 },
  Frame { name: "Side", shape: :column, column: 1, row: 1 },
  Frame { name: "Foot left", shape: :box, column: 1, row: 6 },
  Frame { name: "Foot right", shape: :box, column: 4, row: 6 },
]

const boxes: List<Frame> = [
  Frame { name: "Top left", shape: :box, column: 1, row: 1 },
  Frame { name: "Top right", shape: :box, column: 4, row: 1 },
  Frame { name: "Middle left", shape: :box, column: 1, row: 4 },
  Frame { name: "Middle right", shape: :box, column: 4, row: 4 },
  Frame { name: "Banner", shape: :strip, column: 1, row: 7 },
]

const columns: List<Frame> = [
  Frame { name: "Left", shape: :column, column: 1, row: 1 },
  Frame { name: "Center", shape: :column, column: 3, row: 1 },
  Frame { name: "Right", shape: :column, column: 5, row: 1 },
  Frame { name: "Foot left", shape: :box, column: 1, row: 6 },
  Frame { name: "Foot right", shape: :box, column: 4, row: 6 },
]

const full: List<Frame> = [Frame { name: "Whole page", shape: :full, column: 1, row: 1 }]

pub fn Layout.frames(self) -> [Frame] {
  match self {
    :lead_left => lead_left
    :lead_right => lead_right
    :boxes => boxes
    :columns => columns
    :full => full
  }
}

pub proof fn names_differ(layout: Layout) {
  claim every a, first in layout.frames() {
    every b, second in layout.frames() { a == b or first.name != second.name }
  }
}

test "a layout's slots cover the page once, and have different names" (layout: Layout) {
  frames = layout.frames()
  expect Set.of(frames.map(frame => frame.name)).size == frames.size
  expect frames.sum(frame => frame.shape.columns * frame.shape.rows) == 6 * 8
  for column in 1..=6 {
    for row in 1..=8 {
      covering = frames.count(
        frame => frame.column <= column < frame.column + frame.shape.columns
          and frame.row <= row < frame.row + frame.shape.rows
      )
      expect covering == 1
    }
  }
}
