// The check that a suggestion has to pass before it's offered.
import ./flags { flags_of }
import ./losses { keeps_paid_color, keeps_sections, takes_paid_color_or_section }
import ./plan { Plan, Spot }
import ./room { keeps_room, takes_room }
import ./towns { all_towns }
import ./versions { Cost, cost_of }

// Two slots trade their contents in every edition. The local item is the one at `from`.
pub data Swap { from: Spot, to: Spot }

// `after` is the plan with the swaps made, and `cost` is what that takes.
pub data Suggestion { swaps: List<Swap>, after: Plan, cost: Cost }

// What the designer can count on, whichever suggestions are taken.
pub spec fn does_no_harm(before: Plan, after: Plan) -> Bool {
  after.is_set_up_as(before)
    and after.has_contents_of(before)
    and keeps_pins(before, after)
    and keeps_sizes(before, after)
    and keeps_room(before, after)
    and keeps_paid_color(before, after)
    and keeps_sections(before, after)
    and every flag in flags_of(after) { flags_of(before).has(flag) }
}

spec fn keeps_pins(before: Plan, after: Plan) -> Bool {
  every spot: Spot {
    if before.has_spot(spot) and before.slot(spot).is_pinned {
      after.has_spot(spot) and after.slot(spot) == before.slot(spot)
    }
  }
}

// Whether each slot's contents are still together, in a slot of the same size.
spec fn keeps_sizes(before: Plan, after: Plan) -> Bool {
  every spot: Spot {
    if before.has_spot(spot) {
      any home: Spot { is_rehoused(before, spot, after, home) }
    }
  }
}

spec fn is_rehoused(before: Plan, spot: Spot, after: Plan, home: Spot) -> Bool {
  before.has_spot(spot)
    and after.has_spot(home)
    and after.slot(home) == before.slot(spot)
    and after.frame(home).shape == before.frame(spot).shape
}

// Whether these swaps are the whole difference between the plans. Each is listed with what its
// slots hold now, so no slot may be in two of them.
pub spec fn is_just_swapped(before: Plan, after: Plan, swaps: [Swap]) -> Bool {
  after.is_set_up_as(before)
    and (every swap in swaps { is_made(before, after, swap) })
    and (every later, swap in swaps {
      not is_listed(swaps[..later], swap.from) and not is_listed(swaps[..later], swap.to)
    })
    and every spot: Spot {
      if before.has_spot(spot) and not is_listed(swaps, spot) {
        after.slot(spot) == before.slot(spot)
      }
    }
}

spec fn is_made(before: Plan, after: Plan, swap: Swap) -> Bool {
  before.has_spot(swap.from)
    and before.has_spot(swap.to)
    and after.has_spot(swap.from)
    and after.has_spot(swap.to)
    and swap.from != swap.to
    and before.frame(swap.from).shape == before.frame(swap.to).shape
    and after.slot(swap.from) == before.slot(swap.to)
    and after.slot(swap.to) == before.slot(swap.from)
}

spec fn is_listed(swaps: [Swap], spot: Spot) -> Bool {
  any swap in swaps { spot == swap.from or spot == swap.to }
}

// Returns none unless the swaps are allowed, save something, raise no new flag, and leave each
// story its room, each ad its paid color and each item its section.
pub fn check_swaps(plan: Plan, swaps: [Swap]) -> Suggestion? {
  claim if result is some(found) { does_no_harm(plan, found.after) }
  claim if result is some(found) {
    found.swaps == swaps and is_just_swapped(plan, found.after, swaps)
  }

  claim if result is some(found) { found.cost == cost_of(found.after) }
  claim if result is some(found) {
    found.cost.plates <= cost_of(plan).plates
      and found.cost.local_pages <= cost_of(plan).local_pages
      and found.cost != cost_of(plan)
  }

  after = try with_swaps(plan, swaps)
  proof swaps_keep_sizes(plan, after, swaps)
  cost = cost_of(after)
  if not is_saving(cost_of(plan), cost) { return none }
  old_flags = flags_of(plan)
  if not flags_of(after).all(flag => old_flags.has(flag)) { return none }
  if takes_room(plan, after) or takes_paid_color_or_section(plan, after) { return none }
  Suggestion { swaps, after, cost }
}

proof fn swaps_keep_sizes(before: Plan, after: Plan, swaps: [Swap]) {
  require is_just_swapped(before, after, swaps)
  claim keeps_sizes(before, after)

  prove every swap in swaps {
    is_rehoused(before, swap.from, after, swap.to)
      and is_rehoused(before, swap.to, after, swap.from)
  }
}

// Gathering is worth it if it takes fewer plates or fewer local pages, and no more of the other.
pub fn is_saving(before: Cost, after: Cost) -> Bool {
  after.plates <= before.plates and after.local_pages <= before.local_pages and after != before
}

fn with_swaps(plan: Plan, swaps: [Swap]) -> Plan? {
  claim if result is some(after) { after.has_contents_of(plan) and keeps_pins(plan, after) }
  claim if result is some(after) { is_just_swapped(plan, after, swaps) }

  var after = plan
  for done, swap in swaps {
    invariant is_just_swapped(plan, after, swaps[..done])

    if not can_swap(plan, swap) { return none }
    if swaps[..done].any(earlier => earlier.touches(swap.from) or earlier.touches(swap.to)) {
      return none
    }

    after.exchange(swap.from, swap.to, all_towns)
  }

  after
}

fn Swap.touches(self, spot: Spot) -> Bool { @from == spot or @to == spot }

fn can_swap(plan: Plan, swap: Swap) -> Bool {
  swap.from != swap.to
    and plan.has_spot(swap.from)
    and plan.has_spot(swap.to)
    and plan.frame(swap.from).shape == plan.frame(swap.to).shape
    and not plan.slot(swap.from).is_pinned
    and not plan.slot(swap.to).is_pinned
}
