// Dragging, which is picking up and putting down in one gesture.
import browser
import extra/sortable/dragging { Point }
import ./hand { held_name, put_down }
import ./plan { Spot }
import ./session { Held }

// How many pixels a pointer may stray from its press, and still be resting.
const wobble = 16.0

// Pages may scroll under a resting pointer, so it chooses no slot until it has left this point.
var resting_at: Point? = none

// Whether the latest press has picked something up. It's still true after the release.
pub var has_lifted = false

live drag = dragging.drag<Held>(
  on.lift: lift(value),
  on.follow: follow(),
  on.drop: drop(),
  on.cancel: session.let_go(),
)

pub live is_dragging = @drag.is_lifted

pub fn begin(held: Held, event: PointerEvent) {
  @has_lifted = false
  if @drag.begin(held, event.handle) {
    @resting_at = Point { x: event.client_x, y: event.client_y }
  }
}

fn lift(held: Held) {
  @has_lifted = true
  session.pick_up(held)

  // The release would otherwise count as a click on whatever was pressed.
  if document.query_selector("main") is some(main) { @drag.capture_in(main) }
}

fn follow() {
  if @resting_at is some(start) {
    if (@drag.pointer.x - start.x).hypot(@drag.pointer.y - start.y) <= wobble { return }
    @resting_at = none
  }

  session.aim_at(spot_under_pointer())
}

fn drop() {
  follow()
  if @resting_at is not none {
    // That was only a slow click, which leaves a waiting item picked up.
    if session.held is some(:slot(_)) { session.let_go() }
  } else if spot_under_pointer() is some(spot) {
    put_down(spot)
  } else {
    session.let_go()
  }
}

fn element_under_pointer() -> Element? {
  document.element_from_point(@drag.pointer.x, @drag.pointer.y)
}

fn spot_under_pointer() -> Spot? {
  slot = try element_under_pointer()?.closest(".slot")
  Spot { page: try index_in(slot, "data-page"), slot: try index_in(slot, "data-slot") }
}

fn index_in(element: Element, attribute: Str) -> Size? {
  Size.of(try element.get_attribute(attribute)?.to_int())
}

task scroll_while_dragging {
  run while @drag.is_lifted and @resting_at is none

  var last_frame = await Window.next_frame()
  loop {
    now = await Window.next_frame()
    if document.query_selector("main") is some(main) {
      @drag.scroll_near_edges(main, now - last_frame)
    }

    last_frame = now
    session.aim_at(spot_under_pointer())
  }
}

// What's being dragged, beside the pointer.
pub view Ghost(held: Held) {
  if @drag.is_lifted {
    <div class="ghost-slip" style.left="{@drag.pointer.x}px" style.top="{@drag.pointer.y}px">
      {held_name(held)}
    </div>
  }
}
