// Putting what has been picked up into a slot, and the bar that says what that would do.
import page
import ./desk
import ./effects { Effects }
import ./plan { Plan, Spot }
import ./session { Held }
import ./wording { contents_in_words, piece_name, spot_name, towns_in_words }

// A click on a slot puts down what's held, and otherwise opens the slot.
pub fn click_slot(spot: Spot) {
  if session.held is none { session.open(:slot(spot)) } else { put_down(spot) }
}

pub fn put_down(spot: Spot) {
  held = copy (session.held else return)
  desk.replace_plan(outcome(desk.plan, held, spot))
  session.clear_hand_and_marks()
}

fn outcome(take plan: Plan, held: Held, spot: Spot) -> Plan {
  match held {
    :piece(piece) => plan.assign(spot, session.towns_for(piece, spot), piece)
    :slot(from) => plan.exchange(from, spot, session.shown_towns)
  }

  plan
}

pub fn held_name(held: Held) -> Text {
  match held {
    :piece(piece) => piece_name(desk.plan, piece)
    :slot(spot) => contents_in_words(desk.plan, spot, session.shown_towns)
  }
}

pub view HandBar(held: Held) {
  var tallest = 0.0

  // The bar never shrinks, or a click that was meant for it could land on a slot.
  task keep_height {
    await page.watch_rect(".hand-bar", box => @tallest = max(@tallest, box?.height else 0.0))
  }

  <div class="hand-bar" style.--tallest="{@tallest}px">
    <div>
      <p class="instruction" role="status">{instruction(held, session.aim)}</p>
      if session.aim is some(spot) { <Effects after={outcome(desk.plan, held, spot)}/> }
    </div>
    <button class="small" on.click={session.clear_hand_and_marks()}>"Cancel"</button>
  </div>
}

fn instruction(held: Held, aim: Spot?) -> Text {
  (plan, name) = (copy desk.plan, held_name(held))
  match (held, aim) {
    (:piece(_), none) => "Choose a slot for “{name}”."
    (:slot(_), none) => "Choose a slot to swap with “{name}”."
    (:piece(piece), some(spot)) => "Put “{name}” in {spot_name(plan, spot)}, for {towns_in_words(plan, session.towns_for(piece, spot))}."
    (:slot(_), some(spot)) =>
      "Swap “{name}” with {spot_name(plan, spot)}, in {towns_in_words(plan, session.shown_towns)}."
  }
}
