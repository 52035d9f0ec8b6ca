// Place all ads: finds each waiting ad an empty slot that's right for it.
import ./items { Item, Piece }
import ./names { is_same_name }
import ./pages { Page }
import ./placing { towns_lacking }
import ./plan { Plan, Spot }
import ./towns { Town }
import ./versions { plates_for }

// `towns` are those that lacked the ad, and `spot` is none if it keeps waiting.
pub data Outcome { ad: Int, towns: List<Town>, spot: Spot? }
pub data Placing { outcomes: List<Outcome>, after: Plan }

pub fn place_all_ads(plan: Plan) -> Placing {
  var after = plan, outcomes = List<Outcome>()
  for id in ads_waiting(plan) {
    towns = towns_lacking(after, Piece { item: id })
    spot = best_spot(after, id, towns)
    if spot is some(found) { after.assign(found, towns, Piece { item: id }) }
    outcomes.push(Outcome { ad: id, towns, spot })
  }

  Placing { outcomes, after }
}

// Their ids, in the order that they pick. Those with the fewest slots to choose from go first.
pub fn ads_waiting(plan: Plan) -> List<Int> {
  plan.items
    .map((id, item) => (id, item))
    .filter(
      ((id, item)) => item.kind == :ad and not towns_lacking(plan, Piece { item: id }).is_empty()
    )
    .sorted_by(((_, ad)) => (ad.section is none, not ad.is_sold_in_color))
    .map(((id, _)) => id)
}

// A tie goes to the last page, which keeps the front for news.
fn best_spot(plan: Plan, id: Int, towns: [Town]) -> Spot? {
  ad = try plan.items.get(id)
  open_spots(plan, ad, towns)
    .min_by(spot => (plates_added(plan, id, towns, spot), -spot.page, spot.slot))
}

fn open_spots(plan: Plan, ad: Item, towns: [Town]) -> List<Spot> {
  var spots = List<Spot>()
  for index, page in plan.pages {
    if not suits(page, ad) { continue }
    for at, slot in page.slots {
      if ad.size == page.layout.frames()[at].shape
          and not slot.is_pinned
          and towns.all(town => slot.pieces[town] is none) {
        spots.push(Spot { page: index, slot: at })
      }
    }
  }

  spots
}

fn suits(page: Page, ad: Item) -> Bool {
  if ad.is_sold_in_color and not page.is_color { return false }
  if ad.section is some(section) { is_same_name(page.section, section) } else { true }
}

// An ad in empty space moves no turn line, so no other page's plates can change.
fn plates_added(plan: Plan, id: Int, towns: [Town], spot: Spot) -> Int {
  var page = plan.pages[spot.page]
  for town in towns { page.slots[spot.slot].pieces[town] = Piece { item: id } }

  plates_for(plan, page) - plates_for(plan, plan.pages[spot.page])
}
