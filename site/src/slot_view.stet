// One slot on a page. If the towns differ in it, it has a band for each group that agrees.
import icons { Icon }
import ./badges { ColorMark, TownBadges }
import ./desk
import ./dragged { DraggableSlot }
import ./flags { is_flagged }
import ./hand
import ./layouts { Frame }
import ./pages { Slot }
import ./plan { Spot }
import ./session { Held }
import ./towns { Town }
import ./versions { Print, print_in, slot_groups }

pub view SlotView(spot: Spot, slot: Slot, frame: Frame) {
  var has_focus = false

  live groups = slot_groups(desk.plan, slot)
  live shown = @groups.filter(towns => towns.any(town => session.shown_towns.has(town)))

  <DraggableSlot
    spot={spot}
    id="slot-{spot.page}-{spot.slot}"
    data-page={spot.page}
    data-slot={spot.slot}
    class="slot plain {frame.shape.name}"
    class.local={@groups.size > 1}
    class.pointed-out={session.pointed_out.has(spot)}
    class.lifted={session.held == Held.slot(spot)}
    class.aimed={session.aim == spot}
    class.divided={@shown.size > 1}
    style.grid-column="{frame.column} / span {frame.shape.columns}"
    style.grid-row="{frame.row} / span {frame.shape.rows}"
    on.click={hand.click_slot(spot)}
    // Tab scrolls slots under a resting mouse, which mustn't take the aim from the focused one.
    // This isn't pointermove, since the slot would then capture the pointer during a drag.
    on.mousemove={session.aim_at(spot)}
    on.mouseleave={if session.aim == spot and not @has_focus { session.aim_at(none) }}
    on.focus={
      @has_focus = true
      session.aim_at(spot)
    }
    on.blur={@has_focus = false}
  >
    <span class="slot-name">
      {frame.name}
      if slot.is_pinned { <Icon name={icons.pin}/> }
    </span>
    for towns in @shown key towns[0] {
      <Band
        towns={towns}
        print={print_in(desk.plan, slot, towns[0])}
        flag_towns={towns.filter(town => session.shown_towns.has(town))}
        has_badges={@groups.size > 1}
      />
    }
  </DraggableSlot>
}

// A slot as one version of its page prints it.
pub view SlotProof(slot: Slot, frame: Frame, towns: [Town]) {
  <div
    class="slot {frame.shape.name}"
    class.local={slot_groups(desk.plan, slot).size > 1}
    style.grid-column="{frame.column} / span {frame.shape.columns}"
    style.grid-row="{frame.row} / span {frame.shape.rows}"
  >
    <span class="slot-name">{frame.name}</span>
    <Band towns={towns} print={print_in(desk.plan, slot, towns[0])} flag_towns={towns}/>
  </div>
}

// The band is marked if its item is flagged in any of `flag_towns`.
view Band(towns: [Town], print: Print?, flag_towns: [Town], has_badges: Bool = false) {
  live item = if print is some(found) { desk.plan.items.get(found.piece.item) } else { none }
  live has_flag =
    print is some(found) and flag_towns.any(town => is_flagged(desk.flags, found.piece.item, town))

  <span
    class="band {@item?.kind.name else "blank"}"
    class.flagged={@has_flag}
    class.traced={print is some(found) and session.traced == found.piece.item}
  >
    if has_badges { <TownBadges towns={towns}/> }
    <span class="headline">{@item?.title else "Empty"}</span>
    if print is some(found) {
      <ColorMark item={found.piece.item}/>
      <TurnLines print={found} parts={@item?.parts else 1}/>
    }
  </span>
}

view TurnLines(print: Print, parts: Int) {
  if print.piece.part > 0 {
    <span class="turn from" class.broken={print.previous_page is none}>
      if print.previous_page is some(page) { "From page {page + 1}" } else { "From nowhere" }
    </span>
  }
  if print.piece.part + 1 < parts {
    <span class="turn on" class.broken={print.next_page is none}>
      if print.next_page is some(page) { "Turn to page {page + 1}" } else { "Turns nowhere" }
    </span>
  }
}
