// The editions as five lines, which run together through the pages that they share.
import ./desk
import ./session
import ./strands { center_of, column_width, half_level, height_in, names_width, start_height }
import ./towns { Town, all_towns }
import ./versions { plates_for, versions_of }
import ./wording { shortened, towns_in_words }

const height = 140

// A short paper's map is as wide as this many pages would be, so that it isn't blown up.
const least_columns = 8

pub view SharingMap() {
  live pages = desk.plan.pages.map(page => versions_of(desk.plan, page))
  live width = names_width + max(@pages.size, least_columns) * column_width
  live description = @pages.size.with_noun("page", "pages")

  <figure class="sharing-map">
    <svg
      viewBox="0 0 {@width} {height}"
      style.min-width="{@width * 85 / 100}px"
      style.max-width="{@width * 130 / 100}px"
      role="img"
      aria-label="The five editions as lines through {@description}, joined where they share one"
    >
      for index, versions in @pages key index { <Crossing index={index} versions={versions}/> }
      for town in all_towns {
        <g class="strand town-{town}" class.dimmed={not session.shown_towns.has(town)}>
          <text x={names_width - 16} y={start_height(town) + 4}>
            {shortened(desk.plan.town_names[town], 10)}
          </text>
          <path d={strands.strand_path(@pages, town)}/>
        </g>
      }
    </svg>
    <figcaption>
      "Lines run together through the pages that they share. Each bundle is a set of plates."
    </figcaption>
  </figure>
}

// One page's column, with a frame round each of its versions.
view Crossing(index: Size, versions: [List<Town>]) {
  page = desk.plan.pages.get(index) else return
  x = center_of(index)

  <g
    class="crossing"
    role="presentation"
    class.local={versions.size > 1}
    on.click={Window.scroll_into_view("page-{index}")}
  >
    <rect
      class="target"
      x={x - column_width / 2}
      y="0"
      width={column_width}
      height={height}
      rx="6"
    />
    for towns in versions key towns[0] {
      top = height_in(versions, towns[0]) - 7
      bottom = height_in(versions, towns[towns.size - 1]) + 7
      <rect
        class="bundle"
        x={x - half_level}
        y={top}
        width={2 * half_level}
        height={bottom - top}
        rx="4"
        data-tip="Page {index + 1} for {towns_in_words(desk.plan, towns)}"
      />
    }
    <text class="page-number" x={x} y={height - 19}>"Page {index + 1}"</text>
    <text x={x} y={height - 6}>{plates_for(desk.plan, page).with_noun("plate", "plates")}</text>
  </g>
}
