// Tells the designer what a change would do, before it's made.
import ./desk
import ./plan { Plan }
import ./problems { problems_raised }
import ./versions { cost_of }

pub view Effects(after: Plan) {
  live plates = cost_of(after).plates
  live raised = problems_raised(desk.flags, after)

  <div class="effects" role="status">
    <p>{plates_in_words(desk.cost.plates, @plates)}</p>
    for problem in @raised key (problem.item, problem.fault) {
      <p class="caution">
        "New flag on “{after.items.get(problem.item)?.title else ""}”: {problem.in_words(after)}"
      </p>
    }
  </div>
}

pub fn plates_in_words(before: Int, after: Int) -> Text {
  if after == before { "Plates stay at {before}." } else { "Plates go from {before} to {after}." }
}
