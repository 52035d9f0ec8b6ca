// The dialog for one page: its versions side by side, and how it's set up.
import widgets/toasts
import ./badges { TownBadges }
import ./controls { Editor }
import ./desk
import ./effects { Effects }
import ./layouts { Layout }
import ./names { is_blank, stored_from_dialog }
import ./pages { Page }
import ./plan { Plan }
import ./session
import ./slot_view { SlotProof }
import ./towns { Town }
import ./versions { plates_for, slot_groups, versions_of }
import ./wording { listed, marked_name, towns_in_words }

pub view PageEditor(index: Size) {
  page = desk.plan.pages.get(index) else return

  <Editor
    title="Page {index + 1}: {page.section}"
    subtitle={sharing_in_words(desk.plan, page)}
    is_wide
  >
    <div class="proofs" tabindex="0" role="group" aria-label="Versions">
      for towns in versions_of(desk.plan, page) key towns[0] { <Proof page={page} towns={towns}/> }
    </div>
    <PageForm index={index} first={page}/>
  </Editor>
}

view Proof(page: Page, towns: [Town]) {
  <figure class="proof">
    <div class="sheet">
      for slot, frame in page.layout.frames() key slot {
        <SlotProof slot={page.slots[slot]} frame={frame} towns={towns}/>
      }
    </div>
    <figcaption>
      <TownBadges towns={towns}/>" "<span>{towns_in_words(desk.plan, towns)}</span>
    </figcaption>
  </figure>
}

view PageForm(index: Size, first: Page) {
  var section = first.section
  var layout = first.layout
  var is_color = first.is_color

  live after = set_up(desk.plan, index, stored_from_dialog(@section), @layout, @is_color)
  live can_save = @after != desk.plan and not is_blank(@section)
  live coming_off = first.pieces_lost_in(first.laid_out(@layout))

  fn save() {
    if not @can_save { return }
    desk.replace_plan(copy @after)
    session.close()
  }

  <form on.submit={save()}>
    <div class="columns">
      <label>"Section" <input value={edit @section}/></label>
      <label>
        "Layout"
        <select value={edit @layout}>
          for choice in Layout.all { <option value={choice.name}>{choice.label}</option> }
        </select>
      </label>
    </div>
    <label>
      <input type="checkbox" checked={edit @is_color}/>
      "In color, which takes four plates for each version"
    </label>
    if not @coming_off.is_empty() {
      <div class="coming-off caution" role="alert">
        <p>
          "This layout has no free slot of the same size for these, so they'll come off the page:"
        </p>
        <ul>
          for piece in @coming_off key piece { <li>{marked_name(desk.plan, piece)}</li> }
        </ul>
      </div>
    }
    if @can_save { <Effects after={@after}/> }
    <footer>
      <button type="button" class="ghost danger apart" on.click={delete(index)}>
        "Delete page"
      </button>
      <button class="primary" disabled={not @can_save}>"Save"</button>
    </footer>
  </form>
}

fn set_up(take plan: Plan, index: Size, section: Str, layout: Layout, is_color: Bool) -> Plan {
  if index < plan.pages.size { plan.set_up_page(index, section, layout, is_color) }
  plan
}

fn delete(index: Size) {
  desk.change(plan => plan.remove_page(index))
  toasts.show("Deleted page {index + 1}. Undo brings it back.")
  session.close()
}

fn sharing_in_words(plan: Plan, page: Page) -> Text {
  plates = plates_for(plan, page).with_noun("plate", "plates")
  var differing = List<Text>()
  for slot, frame in page.layout.frames() {
    if slot_groups(plan, page.slots[slot]).size > 1 { differing.push(frame.name) }
  }

  if differing.is_empty() {
    return "All five towns share this page, which takes {plates}."
  }

  "{versions_of(plan, page).size} versions take {plates}. They differ in {listed(differing)}."
}
