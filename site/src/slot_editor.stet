// The dialog for one slot: what each town has in it, and a form to put something else there.
import text_search
import widgets/combobox { Combobox }
import ./badges { ItemMarks, TownBadges }
import ./controls { Editor, TownPicker }
import ./desk
import ./effects { Effects }
import ./items { Piece }
import ./names { compared_form }
import ./placing { all_pieces, towns_lacking }
import ./plan { Plan, Spot }
import ./session
import ./towns { Town, group_alike }
import ./wording { piece_name, spot_name, towns_in_words }

pub view SlotEditor(spot: Spot) {
  if not desk.plan.has_spot(spot) { return }

  slot = desk.plan.slot(spot)
  subtitle = "{desk.plan.pages[spot.page].section} · {desk.plan.frame(spot).shape.label} slot"

  <Editor title={spot_name(desk.plan, spot)} subtitle={subtitle}>
    <ul class="occupants" tabindex="-1">
      for towns in group_alike(slot.pieces) key towns[0] {
        <Occupant spot={spot} towns={towns} held={slot.pieces[towns[0]]}/>
      }
    </ul>
    <label>
      <input
        type="checkbox"
        checked={slot.is_pinned}
        on.change={desk.change(plan => plan.set_pinned(spot, checked))}
      />
      "Pin it, so that suggestions and Place all ads leave it alone"
    </label>
    <PlaceForm spot={spot}/>
  </Editor>
}

view Occupant(spot: Spot, towns: [Town], held: Piece?) {
  live shown = towns.filter(town => session.shown_towns.has(town))

  <li>
    <TownBadges towns={towns}/>
    if held is some(piece) {
      <strong>{piece_name(desk.plan, piece)}<ItemMarks item={piece.item}/></strong>
      if not @shown.is_empty() { <TakeOff spot={spot} towns={@shown} piece={piece}/> }
    } else {
      <span class="muted">"Empty"</span>
    }
  </li>
}

view TakeOff(spot: Spot, towns: [Town], piece: Piece) {
  live in_town = if session.edition is some(town) { " in {desk.plan.town_names[town]}" } else { "" }

  <button
    class="small ghost"
    aria-label="Take off {piece_name(desk.plan, piece)}{@in_town}"
    // The rows can shift once an item is off, so a double click could take off another as well.
    on.click={if event.click_count <= 1 { desk.change(plan => plan.assign(spot, towns, none)) }}
  >
    "Take off{@in_town}"
  </button>
}

view PlaceForm(spot: Spot) {
  var query = ""
  var chosen: Piece? = none
  var towns = List<Town>()

  live after = if @chosen is some(piece) and not @towns.is_empty() {
    some(with_piece(desk.plan, spot, @towns, piece))
  } else {
    none
  }

  fn choose(piece: Piece) {
    @chosen = piece
    @query = piece_name(desk.plan, piece)
    @towns = session.towns_for(piece, spot)
  }

  fn place() {
    desk.replace_plan(copy (@after else return))
    session.close()
  }

  <form on.submit={place()}>
    <label for="piece">"Put in this slot"</label>
    <Combobox
      id="piece"
      autofocus
      placeholder="Find a story, an ad or a filler"
      no_options="Nothing has that name. Add it with New, under Stories and ads."
      mode={:auto_highlight}
      text={@query}
      options={matching_pieces(desk.plan, @query)}
      on.input={(@query, @chosen) = (value, none)}
      on.pick={choose(value)}
    >
      view row(piece) { <PieceOption piece={piece}/> }
    </Combobox>
    if @chosen is not none { <TownPicker legend="For" towns={edit @towns}/> }
    if @after is some(after) { <Effects after={after}/> }
    <footer>
      <button type="button" class="apart" on.click={session.pick_up(:slot(spot))}>
        "Swap with another slot"
      </button>
      <button class="primary" disabled={@after is none}>"Place"</button>
    </footer>
  </form>
}

view PieceOption(piece: Piece) {
  live lacking = towns_lacking(desk.plan, piece)

  <span class="option-name">{piece_name(desk.plan, piece)}<ItemMarks item={piece.item}/></span>
  if not @lacking.is_empty() {
    <small class="caution">"To place in {towns_in_words(desk.plan, @lacking)}"</small>
  } else if desk.plan.items.get(piece.item) is some(item) {
    <small class="muted">
      {if item.kind == :filler { "Filler" } else { "Placed" }}
    </small>
  }
}

// Pieces that are still to be placed come first, and then fillers.
fn matching_pieces(plan: Plan, query: Str) -> List<Piece> {
  wanted = text_search.fold(compared_form(query))
  all_pieces(plan)
    .filter(piece => text_search.contains(compared_form(piece_name(plan, piece)), wanted))
    .sorted_by(
      piece => (
        towns_lacking(plan, piece).is_empty(),
        plan.items.get(piece.item) is some(item) and item.kind != :filler,
      )
    )
}

fn with_piece(take plan: Plan, spot: Spot, towns: [Town], piece: Piece) -> Plan {
  plan.assign(spot, towns, piece)
  plan
}
