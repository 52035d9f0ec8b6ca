// A press on a slot or a waiting item, from the pointer's coming down to its release. One that
// becomes a drag picks up and puts down in one gesture.
import browser
import extra/sortable/dragging { Point }
import ./hand { held_name, put_down }
import ./items { Piece }
import ./plan { Spot }
import ./session { Held }

// How many pixels a pointer may stray from its press, and still be resting.
const wobble = 16.0

// How far a press has got. A finger lifts a thing by staying on it, and a mouse by moving a little.
type Press =
  | down(start: Point)     // It hasn't lifted anything.
  | resting(start: Point)  // It has, but aims at no slot, since pages may scroll under it.
  | dragging               // It has since moved more than a wobble.

// The latest press. It's kept after the release, which comes before a touch's end.
var press: Press? = none

live drag = dragging.drag<Held>(
  on.lift: lift(value),
  on.follow: follow(),
  on.drop: drop(),
  on.cancel: session.clear_hand_and_marks(),
)

// All that things can be dragged over. A finger that has lifted one would otherwise scroll the
// page, and the browser would then call off its drag.
pub view DragArea(children: view(), ...div) {
  <div on.touchmove={if @drag.is_lifted { event.prevent_default() }} ...>
    children()
  </div>
}

pub view DraggableSlot(spot: Spot, children: view(), ...button) {
  <button on.pointerdown={press_slot(spot, event)} ...>children()</button>
}

pub view DraggablePiece(piece: Piece, children: view(), ...button) {
  <button
    on.pointerdown={begin(:piece(piece), event)}
    // A slow tap would otherwise end in a click on whatever has come under the finger.
    on.touchend={if @press is some(:resting(_) | :dragging) { event.prevent_default() }}
    ...
  >
    children()
  </button>
}

// While something is held, a press on a slot is only the start of the click that puts it there.
fn press_slot(spot: Spot, event: PointerEvent) {
  if session.held is none {
    begin(:slot(spot), event)
  } else if event.touch {
    // Otherwise a tap aims first, and the bar may grow over the slot and take the click.
    event.prevent_default()
  }
}

fn begin(held: Held, event: PointerEvent) {
  if @drag.begin(held, event.handle) {
    @press = :down(Point { x: event.client_x, y: event.client_y })
  }
}

fn lift(held: Held) {
  if @press is some(:down(start)) { @press = :resting(start) }
  session.pick_up(held)

  // The release would otherwise count as a click on whatever was pressed.
  if document.query_selector("main") is some(main) { @drag.capture_in(main) }
}

fn follow() {
  if @press is some(:resting(start)) {
    if (@drag.pointer.x - start.x).hypot(@drag.pointer.y - start.y) <= wobble { return }
    @press = :dragging
  }

  session.aim_at(spot_under_pointer())
}

fn drop() {
  follow()
  if @press is some(:resting(_)) {
    // That was only a slow click, which leaves a waiting item picked up.
    if session.held is some(:slot(_)) { session.clear_hand_and_marks() }
  } else if spot_under_pointer() is some(spot) {
    put_down(spot)
  } else {
    session.clear_hand_and_marks()
  }
}

fn element_under_pointer() -> Element? {
  document.element_from_point(@drag.pointer.x, @drag.pointer.y)
}

fn spot_under_pointer() -> Spot? {
  slot = try element_under_pointer()?.closest(".slot")
  Spot { page: try index_in(slot, "data-page"), slot: try index_in(slot, "data-slot") }
}

fn index_in(element: Element, attribute: Str) -> Size? {
  Size.of(try element.get_attribute(attribute)?.to_int())
}

task scroll_while_dragging {
  run while @drag.is_lifted and @press is some(:dragging)

  var last_frame = await Window.next_frame()
  loop {
    now = await Window.next_frame()
    if document.query_selector("main") is some(main) {
      @drag.scroll_near_edges(main, now - last_frame)
    }

    last_frame = now
    session.aim_at(spot_under_pointer())
  }
}

// What's being dragged, beside the pointer.
pub view Ghost(held: Held) {
  if @drag.is_lifted {
    <div class="ghost-slip" style.left="{@drag.pointer.x}px" style.top="{@drag.pointer.y}px">
      {held_name(held)}
    </div>
  }
}
