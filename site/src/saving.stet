// Stores each change as soon as it's drawn, unless that would replace another tab's work.
import browser
import widgets/toasts
import ./desk
import ./plan { Plan }
import ./plan_storage { plan_storage, stored_text }
import ./session

// Why a change is being held up. It's reported until the change is stored or dropped.
pub type Trouble =
  | not_kept  // It's tried again at the next change.
  | conflict  // Another tab has saved since, so nothing is stored until the designer has chosen.

// This tab's plan, while it has changes that aren't stored. It has no trouble while it only waits.
data Unsaved { plan: Plan, trouble: Trouble? }

var unsaved: Unsaved? = none

live stored = plan_storage(on.outside_change: catch_up())

// What was stored when this tab last saved or looked.
var seen_text = stored_text()

pub live latest_plan = @unsaved?.plan else @stored.plan
pub live trouble = @unsaved?.trouble
pub live is_unreadable = @stored.is_unreadable

// This doesn't use router.ask_before_leaving. With the router in the page, the question that Open
// asks is declined by itself, as if the page had moved on.
task ask_before_losing_changes {
  window.on_beforeunload(event => if @unsaved is not none { event.prevent_default() })
}

// It's the latest plan at once, and is stored a few milliseconds later.
pub fn store_soon(next: Plan) {
  @unsaved = Unsaved { plan: next, trouble: @trouble }
  try_to_store()
}

pub fn keep_own_plan() {
  end_conflict()
  try_to_store()
}

pub fn take_other_plan() {
  try_to_store.stop()
  @unsaved = none
  @stored.read_again()
  follow_other_tab()
}

action try_to_store() {
  restart if running

  await wait_for_fresh_storage()
  catch_up()  // News of another tab's save may not have come yet.
  if @trouble == Trouble.conflict { return }
  if @stored.write(@latest_plan) {
    (@unsaved, @seen_text) = (none, stored_text())
    @stored.read_again()
  } else {
    report(:not_kept)
  }
}

// A tab reads its own copy of storage, which stands still for as long as the tab is working or
// drawing. The browser then takes two turns to bring it up to date, and a slow turn puts it behind
// again. The turns are limited, since a hidden tab's may all be slow, though it's idle.
fn wait_for_fresh_storage() {
  var quick_turns = 0
  for _ in 0..8 {
    started = Clock.monotonic()
    await sleep(0ms)
    quick_turns = if Clock.monotonic() - started < 5ms { quick_turns + 1 } else { 0 }
    if quick_turns == 2 { return }
  }
}

fn catch_up() {
  text = stored_text()
  if text == @seen_text { return }
  @seen_text = text
  if @unsaved is none {
    follow_other_tab()
  } else if text is not none {
    report(:conflict)
  } else {
    // Storage that has been cleared, perhaps to make room, has nobody's work in it to protect.
    end_conflict()
  }
}

// The change still isn't stored.
fn end_conflict() {
  if @trouble == Trouble.conflict { report(:not_kept) }
}

fn report(trouble: Trouble) { @unsaved = Unsaved { plan: @latest_plan, trouble } }

// Undo would now erase the other tab's work, and an open dialog may be about something that's gone.
fn follow_other_tab() {
  desk.forget_history()
  session.clear_hand_and_marks()
  if session.is_dialog_stale() {
    toasts.show("The plan was changed in another tab.")
    session.close()
  }
}
