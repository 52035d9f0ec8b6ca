import widgets/toasts
import widgets/tooltips
import ./flag_list { FlagList }
import ./flatplan { Flatplan }
import ./keys
import ./session { Subject }
import ./slot_editor { SlotEditor }
import ./suggestion_list { SuggestionList }
import ./summary { Summary }
import ./toolbar { Toolbar }

view Page() {
  <div class="app" on.keydown={keys.press(event)}>
    <Toolbar/>
    <main>
      <Summary/>
      <Flatplan/>
    </main>
    <aside class="review" aria-label="Review">
      <FlagList/>
      <SuggestionList/>
    </aside>
    if session.editing is some(subject) { <OpenEditor subject={subject}/> }
    <toasts.ToastList/>
    <tooltips.Tooltips/>
  </div>
}

view OpenEditor(subject: Subject) {
  match subject {
    :slot(spot) => <SlotEditor spot={spot}/>
  }
}
