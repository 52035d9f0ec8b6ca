import widgets/toasts
import widgets/tooltips
import ./desk
import ./flag_list { FlagList }
import ./flatplan { Flatplan }
import ./item_editor { ItemEditor }
import ./items { Item }
import ./keys
import ./session { Subject }
import ./slot_editor { SlotEditor }
import ./suggestion_list { SuggestionList }
import ./summary { Summary }
import ./toolbar { Toolbar }
import ./tray { Tray }

view Page() {
  <div class="app" on.keydown={keys.press(event)}>
    <Toolbar/>
    <aside class="tray" aria-label="Stories and ads">
      <Tray/>
    </aside>
    <main>
      <Summary/>
      <Flatplan/>
    </main>
    <aside class="review" aria-label="Review">
      <FlagList/>
      <SuggestionList/>
    </aside>
    if session.editing is some(subject) { <OpenEditor subject={subject}/> }
    <toasts.ToastList/>
    <tooltips.Tooltips/>
  </div>
}

view OpenEditor(subject: Subject) {
  match subject {
    :slot(spot) => <SlotEditor spot={spot}/>
    :new_item => <ItemEditor
      id={none}
      first={Item { kind: :story, title: "", towns: session.shown_towns }}
    />
    :item(id) => if desk.plan.items.get(id) is some(item) { <ItemEditor id={id} first={item}/> }
  }
}
