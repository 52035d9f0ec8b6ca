// Suggestions for gathering local items onto fewer pages.
import ./plan { Plan }
import ./search { Sketch }
import ./swaps { Suggestion, check_swaps, does_no_harm }
import ./versions { cost_of }

// At most one for each page, with the cheapest first. Each is an alternative to the others.
pub fn suggestions_for(plan: Plan) -> List<Suggestion> {
  claim every suggestion in result { is_sound(plan, suggestion) }

  sketch = Sketch(plan)
  var found = List<Suggestion>()
  for page in 0..plan.pages.size {
    invariant every suggestion in found { is_sound(plan, suggestion) }

    suggestion = best_for_page(plan, sketch, page) else continue
    if not found.any(other => other.after == suggestion.after) { found.push(suggestion) }
  }

  found.sort_by(suggestion => (suggestion.cost.plates, suggestion.cost.local_pages))
  found
}

spec fn is_sound(plan: Plan, suggestion: Suggestion) -> Bool {
  does_no_harm(plan, suggestion.after)
    and suggestion.cost == cost_of(suggestion.after)
    and suggestion.cost.plates <= cost_of(plan).plates
    and suggestion.cost.local_pages <= cost_of(plan).local_pages
    and suggestion.cost != cost_of(plan)
}

fn best_for_page(plan: Plan, sketch: Sketch, page: Size) -> Suggestion? {
  claim if result is some(suggestion) { is_sound(plan, suggestion) }

  for swaps in sketch.proposals_for(page) {
    if check_swaps(plan, swaps) is some(suggestion) { return suggestion }
  }

  none
}

// Takes the best suggestion again and again. Each lowers the cost, so they run out.
pub fn gather_all(plan: Plan) -> Plan {
  claim does_no_harm(plan, result)
  claim cost_of(result).plates <= cost_of(plan).plates

  var gathered = plan
  loop {
    invariant does_no_harm(plan, gathered) and cost_of(gathered).plates <= cost_of(plan).plates

    suggestions = suggestions_for(gathered)
    best = suggestions.first() else return gathered
    gathered = best.after
  }
}
