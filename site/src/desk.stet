// The plan that's open, its history, and what follows from it. Every change is saved at once.
import browser
import storage
import extra/undo
import widgets/toasts
import ./plan { Plan }
import ./problems { review_of }
import ./sample { sample_plan }
import ./session
import ./versions { cost_of }

// Unlike the usual area, :unsent outlasts a crash of the browser.
live saved = storage.slot(
  "plan",
  sample_plan(),
  area: :unsent,
  shows_notice: false,
  on.outside_change: follow_other_tab(),
)

// A plan that an older release kept stands in until the first change. It isn't copied over as the
// page opens, since after a crash that could overwrite a newer one that's about to be put back.
live older =
  storage.slot("plan", sample_plan(), on.outside_change: if @uses_older { follow_other_tab() })

live uses_older = @saved.found is none and not @saved.is_unreadable

var history = undo.History<Plan>.new(max_steps: 200)

live review = review_of(@plan)

pub live plan = if @uses_older { @older.value } else { @saved.value }
pub live is_unreadable = if @uses_older { @older.is_unreadable } else { @saved.is_unreadable }
pub live is_unsaved = @saved.has_failed
pub live cost = cost_of(@plan)
pub live flags = @review.flags
pub live problems = @review.problems
pub live can_undo = @history.can_undo()
pub live can_redo = @history.can_redo()

// This doesn't use router.ask_before_leaving. With the router in the page, the question that Open
// asks is declined by itself, as if the page had moved on.
task ask_before_losing_changes {
  window.on_beforeunload(event => if @is_unsaved { event.prevent_default() })
}

// This is one step for Undo, unless nothing has changed.
pub fn replace_plan(next: Plan) {
  if next == @plan { return }
  @history.record(@plan)
  save(next)
}

pub fn change(make_change: fn(edit Plan)) {
  var next = copy @plan
  make_change(edit next)
  replace_plan(next)
}

pub fn undo_change() {
  var earlier = copy @plan
  if @history.undo(edit earlier) { save(earlier) }
}

pub fn redo_change() {
  var later = copy @plan
  if @history.redo(edit later) { save(later) }
}

// What was marked or picked up may no longer be where it was.
fn save(next: Plan) {
  @saved.set(next)
  session.let_go()
}

// Undo would now erase the other tab's work, and an open dialog may be about something that's gone.
fn follow_other_tab() {
  @history.clear()
  session.let_go()
  if session.is_dialog_stale() {
    toasts.show("The plan was changed in another tab.")
    session.close()
  }
}
