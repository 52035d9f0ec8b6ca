// The plan that's open, its history, and what follows from it.
import extra/undo
import ./plan { Plan }
import ./problems { review_of }
import ./saving
import ./session
import ./versions { cost_of }

var history = undo.History<Plan>.new(max_steps: 200)

live review = review_of(@plan)

pub live plan = saving.latest_plan
pub live cost = cost_of(@plan)
pub live flags = @review.flags
pub live problems = @review.problems
pub live can_undo = @history.can_undo()
pub live can_redo = @history.can_redo()

// This is one step for Undo, unless nothing has changed.
pub fn replace_plan(next: Plan) {
  if next == @plan { return }
  @history.record(@plan)
  make_current(next)
}

pub fn change(make_change: fn(edit Plan)) {
  var next = copy @plan
  make_change(edit next)
  replace_plan(next)
}

pub fn undo_change() {
  var earlier = copy @plan
  if @history.undo(edit earlier) { make_current(earlier) }
}

pub fn redo_change() {
  var later = copy @plan
  if @history.redo(edit later) { make_current(later) }
}

pub fn forget_history() { @history.clear() }

// What was marked or picked up may no longer be where it was.
fn make_current(next: Plan) {
  saving.store_soon(next)
  session.clear_hand_and_marks()
}
