// What the designer is looking at and working on. None of this is saved.
import ./towns { Town, all_towns }

// The edition that the pages show, or none for all of them at once.
pub var edition: Town? = none
pub live shown_towns: List<Town> = if @edition is some(town) { [town] } else { all_towns }

pub fn show_edition(town: Town?) { @edition = town }
