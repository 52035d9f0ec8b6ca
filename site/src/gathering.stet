// Suggestions for gathering local items onto fewer pages.
import ./plan { Plan }
import ./search { Sketch }
import ./swaps { Suggestion, check_swaps, does_no_harm, is_just_swapped }
import ./versions { cost_of }

// The few that look best, with at most one for each page. Each is an alternative to the others.
pub fn suggestions_for(plan: Plan, limit: Size = 5) -> List<Suggestion> {
  claim every suggestion in result { is_sound(plan, suggestion) }

  var found = List<Suggestion>(), served_pages = Set<Size>()
  for proposal in Sketch(plan).proposals() {
    invariant every suggestion in found { is_sound(plan, suggestion) }

    if found.size == limit { break }
    if served_pages.has(proposal.page) { continue }
    suggestion = check_swaps(plan, proposal.swaps) else continue
    served_pages.add(proposal.page)
    if not found.any(other => other.after == suggestion.after) { found.push(suggestion) }
  }

  found.sort_by(suggestion => (suggestion.cost.plates, suggestion.cost.local_pages))
  found
}

spec fn is_sound(plan: Plan, suggestion: Suggestion) -> Bool {
  does_no_harm(plan, suggestion.after)
    and is_just_swapped(plan, suggestion.after, suggestion.swaps)
    and suggestion.cost == cost_of(suggestion.after)
    and suggestion.cost.plates <= cost_of(plan).plates
    and suggestion.cost.local_pages <= cost_of(plan).local_pages
    and suggestion.cost != cost_of(plan)
}

// Takes the best suggestion again and again. Each lowers the cost, so they run out.
pub fn gather_all(plan: Plan) -> Plan {
  claim does_no_harm(plan, result)
  claim cost_of(result).plates <= cost_of(plan).plates
  claim cost_of(result).local_pages <= cost_of(plan).local_pages
  claim suggestions_for(result, limit: 1).is_empty()

  var gathered = plan
  loop {
    invariant does_no_harm(plan, gathered)

    suggestions = suggestions_for(gathered, limit: 1)
    best = suggestions.first() else return gathered
    gathered = best.after
  }
}
