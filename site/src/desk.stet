// The plan that's open, its history, and what follows from it. Every change is saved as soon as
// it's drawn, unless that would replace another tab's work.
import browser
import storage
import extra/undo
import widgets/toasts
import ./plan { Plan }
import ./problems { review_of }
import ./sample { sample_plan }
import ./session
import ./versions { cost_of }

// Unlike the usual area, :unsent outlasts a crash of the browser.
live saved = storage.slot("plan", sample_plan(), area: :unsent, on.outside_change: catch_up())

// A slot whose save has failed stops following other tabs, so saves go through this second one.
live writer = storage.slot("plan", sample_plan(), area: :unsent, shows_notice: false)

// A plan that an older release kept stands in until the first change. It isn't copied over as the
// page opens, since after a crash that could overwrite a newer one that's about to be put back.
live older = storage.slot("plan", sample_plan(), on.outside_change: catch_up())

live uses_older = @saved.found is none and not @saved.is_unreadable

live stored_plan = if @uses_older { @older.value } else { @saved.value }

// What was stored when this tab last saved or looked.
var seen_text = stored_text()

// This tab's plan, while it has changes that aren't stored.
var unsaved: Plan? = none

// Whether the last try left them unstored.
pub var has_failed = false

// Whether another tab has saved since. If so, nothing is stored until the designer has chosen.
pub var has_conflict = false

tested claim if @has_conflict or @has_failed { @unsaved is not none }

var history = undo.History<Plan>.new(max_steps: 200)

live is_unsaved = @unsaved is not none
live review = review_of(@plan)

pub live plan = @unsaved else @stored_plan
pub live is_unreadable = if @uses_older { @older.is_unreadable } else { @saved.is_unreadable }
pub live cost = cost_of(@plan)
pub live flags = @review.flags
pub live problems = @review.problems
pub live can_undo = @history.can_undo()
pub live can_redo = @history.can_redo()

// This doesn't use router.ask_before_leaving. With the router in the page, the question that Open
// asks is declined by itself, as if the page had moved on.
task ask_before_losing_changes {
  window.on_beforeunload(event => if @is_unsaved { event.prevent_default() })
}

// This is one step for Undo, unless nothing has changed.
pub fn replace_plan(next: Plan) {
  if next == @plan { return }
  @history.record(@plan)
  save(next)
}

pub fn change(make_change: fn(edit Plan)) {
  var next = copy @plan
  make_change(edit next)
  replace_plan(next)
}

pub fn undo_change() {
  var earlier = copy @plan
  if @history.undo(edit earlier) { save(earlier) }
}

pub fn redo_change() {
  var later = copy @plan
  if @history.redo(edit later) { save(later) }
}

pub fn keep_own_plan() {
  @has_conflict = false
  store()
}

pub fn take_other_plan() {
  store.stop()
  (@unsaved, @has_failed, @has_conflict) = (none, false, false)
  @saved.read_again()
  @older.read_again()
  follow_other_tab()
}

// What was marked or picked up may no longer be where it was.
fn save(next: Plan) {
  @unsaved = next
  store()
  session.let_go()
}

// Stores this tab's plan, if there's room and no conflict.
action store() {
  restart if running

  await wait_for_fresh_storage()
  catch_up()  // News of another tab's save may not have come yet.
  if not @has_conflict { @writer.set(@plan) }
  @has_failed = @has_conflict or @writer.has_failed
  if @has_failed { return }
  (@unsaved, @seen_text) = (none, stored_text())
  @saved.read_again()
}

// A tab reads its own copy of storage, which stands still for as long as the tab is working or
// drawing. The browser then takes two turns to bring it up to date, and a slow turn puts it behind
// again. The turns are limited, since a hidden tab's may all be slow, though it's idle.
fn wait_for_fresh_storage() {
  var quick_turns = 0
  for _ in 0..8 {
    started = Clock.monotonic()
    await sleep(0ms)
    quick_turns = if Clock.monotonic() - started < 5ms { quick_turns + 1 } else { 0 }
    if quick_turns == 2 { return }
  }
}

fn stored_text() -> Text? {
  if Storage.get(:unsent, "plan") is some(text) { text } else { Storage.get(:local, "plan") }
}

// Storage that has been cleared, perhaps to make room, has nobody's work in it to protect.
fn catch_up() {
  text = stored_text()
  if text == @seen_text { return }
  @seen_text = text
  if @is_unsaved { @has_conflict = text is not none } else { follow_other_tab() }
}

// Undo would now erase the other tab's work, and an open dialog may be about something that's gone.
fn follow_other_tab() {
  @history.clear()
  session.let_go()
  if session.is_dialog_stale() {
    toasts.show("The plan was changed in another tab.")
    session.close()
  }
}
