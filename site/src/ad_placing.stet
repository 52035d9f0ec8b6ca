// Place all ads: finds each waiting ad an empty slot that's right for it.
import ./as_sold { is_as_sold, placing_raises_no_flag, raises_no_flag, runs_alike }
import ./items { Item, Piece }
import ./needs { is_right_color, is_right_section, is_right_size }
import ./placing { is_owed, towns_lacking }
import ./plan { Plan, Spot }
import ./towns { Town }
import ./versions { plates_for }

// `towns` are those that lacked the ad, and `spot` is none if it keeps waiting.
pub data Outcome { ad: Int, towns: List<Town>, spot: Spot? }
pub data Placing { outcomes: List<Outcome>, after: Plan }

pub fn place_all_ads(plan: Plan) -> Placing {
  claim fills_as_listed(plan, result.after, result.outcomes)
  claim raises_no_flag(plan, result.after)

  // Every waiting ad has its turn for the towns that lack it, and none is left while there's a slot
  // for it.
  claim result.outcomes.map(outcome => outcome.ad) == ads_waiting(plan)
  claim every outcome in result.outcomes { is_for_lacking_towns(plan, outcome) }
  claim every outcome in result.outcomes { is_settled(result.after, outcome) }

  var after = plan, outcomes = List<Outcome>()
  waiting = ads_waiting(plan)
  for turn, id in waiting {
    invariant every outcome in outcomes { is_for_lacking_towns(plan, outcome) }
    invariant every other: Int {
      waiting[..turn].has(other) or is_owed_alike(plan, after, other)
    }

    invariant fills_as_listed(plan, after, outcomes)
    invariant every outcome in outcomes { is_settled(after, outcome) }

    prove not waiting[..turn].has(id)
    outcomes.push(place_ad(edit after, id))
  }

  Placing { outcomes, after }
}

// Whether all that has changed is empty, unpinned space, which now has the ads listed for it.
spec fn fills_as_listed(before: Plan, after: Plan, outcomes: [Outcome]) -> Bool {
  after.is_set_up_as(before) and every spot: Spot {
    every town: Town {
      if before.has_spot(spot) and after.slot(spot).pieces[town] != before.slot(spot).pieces[town] {
        before.slot(spot).pieces[town] is none
          and not before.slot(spot).is_pinned
          and any outcome in outcomes {
            outcome.spot == spot
              and outcome.towns.has(town)
              and after.slot(spot).pieces[town] == Piece { item: outcome.ad }
          }
      }
    }
  }
}

spec fn is_for_lacking_towns(plan: Plan, outcome: Outcome) -> Bool {
  every town: Town {
    outcome.towns.has(town) == is_owed(plan, Piece { item: outcome.ad }, town)
  }
}

spec fn is_owed_alike(before: Plan, after: Plan, item: Int) -> Bool {
  every town: Town {
    is_owed(after, Piece { item }, town) == is_owed(before, Piece { item }, town)
  }
}

// Whether the ad is where its outcome says, or else has nowhere to go.
spec fn is_settled(plan: Plan, outcome: Outcome) -> Bool {
  ad = plan.items.get(outcome.ad) else return false
  if outcome.spot is some(spot) {
    every town in outcome.towns { plan.prints(Piece { item: outcome.ad }, town, spot) }
  } else {
    every spot: Spot { not is_open_to(plan, ad, outcome.towns, spot) }
  }
}

spec fn is_open_to(plan: Plan, ad: Item, towns: [Town], spot: Spot) -> Bool {
  plan.has_spot(spot)
    and not plan.slot(spot).is_pinned
    and (every town in towns { plan.slot(spot).pieces[town] is none })
    and is_as_sold(plan, ad, spot)
}

// Their ids, in the order that they pick. The map has them in the order that they were added.
pub fn ads_waiting(plan: Plan) -> List<Int> {
  claim every id: Int {
    result.has(id)
      == (plan.items.get(id) is some(item)
        and item.kind == :ad
        and not towns_lacking(plan, Piece { item: id }).is_empty())
  }

  claim every later, id in result { not result[..later].has(id) }

  plan.items
    .filter(
      (id, item) => item.kind == :ad and not towns_lacking(plan, Piece { item: id }).is_empty()
    )
    .keys()
    .sorted_by(id => (plan.items.get(id)?.section is none, not plan.is_sold_in_color(id)))
}

fn place_ad(edit plan: Plan, id: Int) -> Outcome {
  proved require plan.items.get(id) is some(item) and item.kind == :ad
  claim fills_as_listed(old plan, plan, [result])
  claim raises_no_flag(old plan, plan)
  claim result.ad == id and is_for_lacking_towns(old plan, result) and is_settled(plan, result)
  claim every other: Int { other == id or is_owed_alike(old plan, plan, other) }

  ad = copy (plan.items.get(id) else panic("a waiting ad is in the plan"))
  towns = towns_lacking(plan, Piece { item: id })

  // A tie goes to the last page, which keeps the front for news.
  best = open_spots(plan, ad, towns)
    .min_by(spot => (plates_added(plan, id, towns, spot), -spot.page, spot.slot))
  if best is some(spot) {
    spec before = plan
    plan.assign(spot, towns, Piece { item: id })
    proof placing_raises_no_flag(before, plan, id, ad, towns, spot)
    prove every item: Int {
      every town: Town {
        item == id or plan.count(Piece { item }, town) == before.count(Piece { item }, town)
      }
    } by {
      if item != id { runs_alike(before, plan, Piece { item }, town) }
    }
  }

  Outcome { ad: id, towns, spot: best }
}

fn open_spots(plan: Plan, ad: Item, towns: [Town]) -> List<Spot> {
  claim every spot: Spot { result.has(spot) == is_open_to(plan, ad, towns, spot) }

  // There's no telling how much space was sold, so that's left to the designer.
  if ad.size is none { return [] }

  var spots = List<Spot>()
  for index, page in plan.pages {
    if not is_right_color(ad, page) or not is_right_section(ad, page) { continue }
    for at, slot in page.slots {
      invariant every spot: Spot {
        spots.has(spot)
          == ((spot.page < index or (spot.page == index and spot.slot < at))
            and is_open_to(plan, ad, towns, spot))
      }

      if is_right_size(ad, page.layout.frames()[at])
          and not slot.is_pinned
          and towns.all(town => slot.pieces[town] is none) {
        spots.push(Spot { page: index, slot: at })
      }
    }
  }

  spots
}

// An ad in empty space moves no turn line, so no other page's plates can change.
fn plates_added(plan: Plan, id: Int, towns: [Town], spot: Spot) -> Int {
  var page = plan.pages[spot.page]
  for town in towns { page.slots[spot.slot].pieces[town] = Piece { item: id } }

  plates_for(plan, page) - plates_for(plan, plan.pages[spot.page])
}
