// The check that a suggestion has to pass before it's offered.
import ./flags { flags_of }
import ./plan { Plan, Spot }
import ./towns { all_towns }
import ./versions { Cost, cost_of }

// Two slots trade their contents in every edition. The local item is the one at `from`.
pub data Swap { from: Spot, to: Spot }

// `after` is the plan with the swaps made, and `cost` is what that takes.
pub data Suggestion { swaps: List<Swap>, after: Plan, cost: Cost }

// What the designer can count on, whichever suggestions are taken.
pub spec fn does_no_harm(before: Plan, after: Plan) -> Bool {
  after.has_contents_of(before)
    and keeps_pins(before, after)
    and every flag in flags_of(after) { flags_of(before).has(flag) }
}

spec fn keeps_pins(before: Plan, after: Plan) -> Bool {
  every spot: Spot {
    if before.has_spot(spot) and before.slot(spot).is_pinned {
      after.has_spot(spot) and after.slot(spot) == before.slot(spot)
    }
  }
}

// Returns none unless the swaps are allowed, save something, and raise no new flag.
pub fn check_swaps(plan: Plan, swaps: [Swap]) -> Suggestion? {
  claim if result is some(found) { does_no_harm(plan, found.after) }
  claim if result is some(found) { found.cost == cost_of(found.after) }
  claim if result is some(found) {
    found.cost.plates <= cost_of(plan).plates
      and found.cost.local_pages <= cost_of(plan).local_pages
      and found.cost != cost_of(plan)
  }

  after = try with_swaps(plan, swaps)
  cost = cost_of(after)
  if not is_saving(cost_of(plan), cost) { return none }
  old_flags = flags_of(plan)
  if not flags_of(after).all(flag => old_flags.has(flag)) { return none }
  Suggestion { swaps, after, cost }
}

// Gathering is worth it if it takes fewer plates or fewer local pages, and no more of the other.
pub fn is_saving(before: Cost, after: Cost) -> Bool {
  after.plates <= before.plates and after.local_pages <= before.local_pages and after != before
}

fn with_swaps(plan: Plan, swaps: [Swap]) -> Plan? {
  claim if result is some(after) { after.has_contents_of(plan) and keeps_pins(plan, after) }

  var after = plan
  for swap in swaps {
    if not can_swap(after, swap) { return none }
    after.exchange(swap.from, swap.to, all_towns)
  }

  after
}

fn can_swap(plan: Plan, swap: Swap) -> Bool {
  plan.has_spot(swap.from)
    and plan.has_spot(swap.to)
    and plan.frame(swap.from).shape == plan.frame(swap.to).shape
    and not plan.slot(swap.from).is_pinned
    and not plan.slot(swap.to).is_pinned
}
