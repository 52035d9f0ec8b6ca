// The pieces that are still to be placed, ready to be picked up.
import icons { Icon }
import ./badges { ItemMarks, TownBadges }
import ./desk
import ./dragged { DraggablePiece }
import ./items { Kind, Piece }
import ./placing { all_pieces, towns_lacking }
import ./session { Held }
import ./wording { piece_name }

pub view WaitingList() {
  live waiting =
    all_pieces(desk.plan).filter(piece => not towns_lacking(desk.plan, piece).is_empty())

  <section id="waiting" aria-labelledby="waiting-title" tabindex="-1">
    <header class="row">
      <h2 id="waiting-title">"To place"</h2>
      if @waiting.any(piece => desk.plan.items.get(piece.item)?.kind == Kind.ad) {
        <button class="small end" on.click={session.open(:placing)}>"Place all ads"</button>
      }
    </header>
    <p class="hint">
      if @waiting.is_empty() {
        "Nothing is waiting for a slot."
      } else {
        "Drag one to a slot, or click it and then the slot."
      }
    </p>
    for piece in @waiting key piece { <Slip piece={piece}/> }
  </section>
}

view Slip(piece: Piece) {
  live name = piece_name(desk.plan, piece)
  live is_held = session.held == Held.piece(piece)

  <DraggablePiece
    piece={piece}
    class="slip plain"
    aria-label="Place {@name}"
    aria-pressed={@is_held}
    on.click={
      if @is_held { session.clear_hand_and_marks() } else { session.pick_up(:piece(piece)) }
    }
  >
    <Icon name={icons.grip_vertical}/>
    <span class="slip-name">{@name}<ItemMarks item={piece.item}/></span>
    <TownBadges towns={towns_lacking(desk.plan, piece)}/>
  </DraggablePiece>
}
