// A plan as a file. What's opened may have been written by hand, so it has to pass the dialogs'
// rules.
import json
import ./objections { Objection, is_well_named, objection_to_plan }
import ./plan { Plan }

pub type Opened = plan(Plan) | not_a_plan | refused(Objection)

pub fn write_copy(plan: Plan) -> Text { json.encode(plan) }

pub fn read_copy(text: Str) -> Opened {
  claim if result is :plan(plan) { is_well_named(plan) }

  plan = json.try_decode<Plan>(text) else return :not_a_plan
  if objection_to_plan(plan) is some(objection) { :refused(objection) } else { :plan(plan) }
}

// The check costs nobody a good file: a copy whose names are in order opens as it was saved.
pub proof fn copies_open_again(plan: Plan) {
  require is_well_named(plan)
  claim read_copy(write_copy(plan)) == :plan(plan)
}
