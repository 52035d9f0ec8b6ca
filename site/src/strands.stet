// The geometry of the sharing map, where each town is a line that runs through the pages.
import ./towns { Town, town_count }

pub const names_width = 88
pub const column_width = 80
pub const middle = 56

// Lines lie this close in a version that they share, and versions have a further gap between them.
const line_spacing = 6
const version_gap = 14

// A line runs level for this far on each side of a page's center.
pub const half_level = 14

pub fn center_of(page: Int) -> Int { names_width + page * column_width + column_width / 2 }

// Where a town's line starts, beside its name.
pub fn start_height(town: Town) -> Int { middle + (town - town_count / 2) * 20 }

// Where a town's line crosses a page that has these versions.
pub fn height_in(versions: [List<Town>], town: Town) -> Int {
  version = versions.find_where(towns => towns.has(town)) else panic("every town has a version")
  lines_above =
    versions[..version].sum(towns => towns.size) + versions[version].count(other => other < town)
  spread = (town_count - 1) * line_spacing + (versions.size - 1) * version_gap
  middle - spread / 2 + lines_above * line_spacing + version * version_gap
}

// An SVG path through the versions of each page in turn.
pub fn strand_path(pages: [List<List<Town>>], town: Town) -> Text {
  var x = names_width - 10, y = start_height(town)
  var path = "M{x} {y}"
  for page, versions in pages {
    (next_x, next_y) = (center_of(page) - half_level, height_in(versions, town))
    bend = (x + next_x) / 2
    path.add(" C{bend} {y} {bend} {next_y} {next_x} {next_y} h{2 * half_level}")
    (x, y) = (next_x + 2 * half_level, next_y)
  }

  path
}

test "lines that share a page lie together, and the others apart" {
  towns: List<Town> = [0, 1, 2, 3, 4]
  expect towns.map(town => height_in([[0, 1, 2, 3, 4]], town)) == [44, 50, 56, 62, 68]
  expect towns.map(town => height_in([[0, 3], [1, 2, 4]], town)) == [37, 63, 69, 43, 75]
}
