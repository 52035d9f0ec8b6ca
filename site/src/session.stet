// What the designer is looking at and working on. None of this is saved.
import ./desk
import ./items { Piece }
import ./placing { likely_towns, towns_lacking }
import ./plan { Plan, Spot }
import ./sheet { Sheet }
import ./towns { Town, all_towns }

pub table Tab | label: Str {
  pages       | "Pages"
  checklist   | "Checklist"
  plates      | "Plates"
}

pub var tab = Tab.pages

pub fn show_tab(chosen: Tab) {
  clear_hand_and_marks()
  @tab = chosen
}

// The edition that the pages show, or none for all of them at once.
pub var edition: Town? = none
pub live shown_towns: List<Town> = if @edition is some(town) { [town] } else { all_towns }

pub fn show_edition(town: Town?) { @edition = town }

// While one edition is shown, a placement is for that edition alone.
pub fn towns_for(piece: Piece, spot: Spot) -> List<Town> {
  if @edition is some(town) { [town] } else { likely_towns(desk.plan, piece, spot) }
}

// What the open dialog is about.
pub type Subject =
  | slot(Spot)
  | new_item
  | item(Int)
  | page(Size)
  | paper
  | help
  | sheet(Sheet)
  | placing

pub var editing: Subject? = none
var plan_at_opening: Plan? = none

pub fn open(subject: Subject) {
  clear_hand_and_marks()
  @editing = subject
  @plan_at_opening = desk.plan
}

// Whether the open dialog could now be about something else, given that another tab has changed the
// plan. If it can't, what's been typed in it is still good.
pub fn is_dialog_stale() -> Bool {
  subject = @editing else return false
  before = @plan_at_opening else panic("open notes the plan")
  match subject {
    :new_item | :help => false
    :item(id) => desk.plan.items.get(id) != before.items.get(id)
    :page(index) => desk.plan.pages.get(index) != before.pages.get(index)
    :paper => desk.plan.title != before.title or desk.plan.town_names != before.town_names
    :sheet(_) => desk.plan.items != before.items or desk.plan.town_names != before.town_names
    :placing => true  // The ads may now go to other slots than those that were read.
    :slot(_) => true  // The piece that's chosen in it may have gone too.
  }
}

pub fn close() { @editing = none }

// What has been picked up, to be put in a slot, and the slot that it's over.
pub type Held = piece(Piece) | slot(Spot)

pub var held: Held? = none
pub var aim: Spot? = none

// The hand bar and a drop both take it for granted that these are in the plan.
tested claim if @held is some(thing) { is_in(desk.plan, thing) }
tested claim if @aim is some(spot) { desk.plan.has_spot(spot) }

fn is_in(plan: Plan, thing: Held) -> Bool {
  match thing {
    :piece(piece) => plan.has_piece(piece)
    :slot(spot) => plan.has_spot(spot)
  }
}

pub fn pick_up(thing: Held) {
  // A drag names its thing at the press, and the plan may have changed since.
  if not is_in(desk.plan, thing) { return }

  close()
  show_tab(:pages)
  @held = thing

  :piece(piece) = thing else return

  // It would otherwise go into an edition that has no need of it.
  if @edition is some(town) and not towns_lacking(desk.plan, piece).has(town) { @edition = none }

  // On a phone, the pages are well above the list that it was picked from.
  if Window.matches_media("(max-width: 760px)") { Window.scroll_into_view("page-0") }
}

pub fn aim_at(spot: Spot?) {
  if @held is not none { @aim = spot }
}

// The item whose places are marked on the pages.
pub var traced: Int? = none

// Marks an item, and scrolls to where it first runs in one of these towns.
pub fn trace(item: Int, towns: [Town]) {
  show_tab(:pages)
  @traced = item
  if @edition is some(town) and not towns.has(town) { @edition = none }
  if desk.plan.first_spot_of(item, towns) is some(spot) {
    Window.scroll_into_view("page-{spot.page}")
  }
}

// The slots that a suggestion would swap.
pub var pointed_out = List<Spot>()

pub fn point_out(spots: [Spot]) {
  show_tab(:pages)
  @pointed_out = spots
  if spots.first() is some(spot) { Window.scroll_into_view("page-{spot.page}") }
}

// Puts back what's held, and takes the marks of an item or a suggestion off the pages.
pub fn clear_hand_and_marks() {
  @traced = none
  @pointed_out = []
  @held = none
  @aim = none
}
