// Dragging, which is picking up and putting down in one gesture.
import browser
import extra/sortable/dragging
import ./hand { held_name, put_down }
import ./plan { Spot }
import ./session { Held }

live drag = dragging.drag<Held>(
  on.lift: lift(value),
  on.follow: session.aim_at(spot_under_pointer()),
  on.drop: drop(),
  on.cancel: session.let_go(),
)

pub live is_dragging = @drag.is_lifted

pub fn begin(held: Held, event: PointerEvent) { @drag.begin(held, event.handle) }

fn lift(held: Held) {
  session.pick_up(held)

  // The release would otherwise count as a click on whatever was pressed.
  if document.query_selector("main") is some(main) { @drag.capture_in(main) }
}

fn drop() {
  if spot_under_pointer() is some(spot) { put_down(spot) } else { session.let_go() }
}

fn element_under_pointer() -> Element? {
  document.element_from_point(@drag.pointer.x, @drag.pointer.y)
}

fn spot_under_pointer() -> Spot? {
  slot = try element_under_pointer()?.closest(".slot")
  Spot { page: try index_in(slot, "data-page"), slot: try index_in(slot, "data-slot") }
}

fn index_in(element: Element, attribute: Str) -> Size? {
  Size.of(try element.get_attribute(attribute)?.to_int())
}

task scroll_while_dragging {
  run while @drag.is_lifted

  var last_frame = await Window.next_frame()
  loop {
    now = await Window.next_frame()
    if document.query_selector("main") is some(main) {
      @drag.scroll_near_edges(main, now - last_frame)
    }

    last_frame = now
    session.aim_at(spot_under_pointer())
  }
}

// What's being dragged, beside the pointer.
pub view Ghost(held: Held) {
  if @drag.is_lifted {
    <div class="ghost-slip" style.left="{@drag.pointer.x}px" style.top="{@drag.pointer.y}px">
      {held_name(held)}
    </div>
  }
}
