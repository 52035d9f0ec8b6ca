// The order for the plate room.
import csv
import ./pages { Page }
import ./plan { Plan }
import ./towns { Town, all_towns }
import ./versions { cost_of, plates_for, plates_per_version, versions_of }

// The plates for one version of one page. Both count from 0.
pub data PlateSet { page: Int, version: Int, towns: List<Town>, plates: Int }

pub fn plate_sets(plan: Plan) -> List<PlateSet> {
  claim result.sum(set => set.plates) == cost_of(plan).plates

  // Every edition has one set of plates for each page, so none is forgotten or made twice.
  claim every page in 0..plan.pages.size {
    every town in all_towns { sets_serving(result, page, town) == 1 }
  }

  claim every set in result { is_right(plan, set) }

  var sets = List<PlateSet>()
  for index, page in plan.pages {
    invariant every set in sets { is_right(plan, set) }

    // The sets so far are those of the pages so far.
    invariant sets.sum(set => set.plates) == plan.pages[..index].sum(done => plates_for(plan, done))
    invariant every other in 0..plan.pages.size {
      every town in all_towns {
        sets_serving(sets, other, town) == if other < index { 1 } else { 0 }
      }
    }

    sets.append(sets_for(plan, page, index))
  }

  sets
}

// Whether the set is for just the towns that share one version of its page, in that page's inks.
spec fn is_right(plan: Plan, set: PlateSet) -> Bool {
  page = plan.pages.get(set.page) else return false
  versions_of(plan, page).get(set.version) == set.towns
    and set.plates == if page.is_color { 4 } else { 1 }
}

spec fn sets_serving(sets: [PlateSet], page: Int, town: Town) -> Int {
  sets.count(set => set.page == page and set.towns.has(town))
}

fn sets_for(plan: Plan, page: Page, index: Int) -> List<PlateSet> {
  claim result.sum(set => set.plates) == plates_for(plan, page)
  claim result.map(set => set.towns) == versions_of(plan, page)
  claim every set in result { set.page == index }
  claim every version, set in result {
    set.version == version and set.plates == plates_per_version(page)
  }

  claim every town in all_towns { sets_serving(result, index, town) == 1 }

  var sets = List<PlateSet>()
  for version, towns in versions_of(plan, page) {
    sets.push(PlateSet { page: index, version, towns, plates: plates_per_version(page) })
  }

  sets
}

// Such as "P7-2", for the second version of page 7.
pub fn PlateSet.code(self) -> Text { "P{@page + 1}-{@version + 1}" }

pub fn inks_of(page: Page) -> List<Text> {
  claim result.size == plates_per_version(page) and result.has("Black")
  claim if page.is_color {
    result.has("Cyan") and result.has("Magenta") and result.has("Yellow")
  }

  if page.is_color { ["Cyan", "Magenta", "Yellow", "Black"] } else { ["Black"] }
}

// A spreadsheet with a row for each plate.
pub fn plate_order(plan: Plan) -> Text {
  var sheet = csv.Writer.for_people(',')
  sheet.write_row(["Set", "Page", "Section", "Ink", "Editions"])
  for set in plate_sets(plan) {
    page = plan.pages[set.page]
    editions = set.towns.map(town => plan.town_names[town]).join(", ")
    for ink in inks_of(page) {
      sheet.write_row([set.code(), "{set.page + 1}", page.section, ink, editions])
    }
  }

  // Excel needs this mark to read the text as UTF-8.
  "\u{feff}{sheet.take_text()}"
}
