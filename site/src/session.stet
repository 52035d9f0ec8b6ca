// What the designer is looking at and working on. None of this is saved.
import ./desk
import ./towns { Town, all_towns }

// The edition that the pages show, or none for all of them at once.
pub var edition: Town? = none
pub live shown_towns: List<Town> = if @edition is some(town) { [town] } else { all_towns }

pub fn show_edition(town: Town?) { @edition = town }

// The item whose places are marked on the pages.
pub var traced: Int? = none

// Marks an item, and scrolls to where it first runs in one of these towns.
pub fn trace(item: Int, towns: [Town]) {
  @traced = item
  if @edition is some(town) and not towns.has(town) { @edition = none }
  if desk.plan.first_spot_of(item, towns) is some(spot) {
    Window.scroll_into_view("page-{spot.page}")
  }
}

pub fn let_go() { @traced = none }
