// The marks that show all over the page: initials for towns, and tags for what an item must have.
import ./desk
import ./towns { Town, all_towns }
import ./wording { size_and_section, town_marks, towns_in_words }

live marks = town_marks(desk.plan.town_names)

pub view TownBadge(town: Town) {
  <span class="town town-{town}" aria-hidden="true">{@marks[town]}</span>
}

pub view TownBadges(towns: [Town]) {
  live names = towns_in_words(desk.plan, towns)

  <span class="towns" role="img" aria-label={@names} data-tip={@names}>
    for town in all_towns {
      if towns.has(town) { <TownBadge town={town}/> }
    }
  </span>
}

// It draws nothing unless the item is an ad that was sold in color.
pub view ColorMark(item: Int) {
  if desk.plan.is_sold_in_color(item) { <span class="color-mark">"Sold in color"</span> }
}

// An item's size, section and color, wherever it's listed or waiting.
pub view ItemMarks(item: Int) {
  if desk.plan.items.get(item) is some(found) and size_and_section(found) is some(words) {
    <span class="place-mark">{words}</span>
  }
  <ColorMark item={item}/>
}
