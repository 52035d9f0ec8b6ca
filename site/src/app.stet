import widgets/toasts
import widgets/tooltips
import ./flag_list { FlagList }
import ./flatplan { Flatplan }
import ./keys
import ./suggestion_list { SuggestionList }
import ./summary { Summary }
import ./toolbar { Toolbar }

view Page() {
  <div class="app" on.keydown={keys.press(event)}>
    <Toolbar/>
    <main>
      <Summary/>
      <Flatplan/>
    </main>
    <aside class="review" aria-label="Review">
      <FlagList/>
      <SuggestionList/>
    </aside>
    <toasts.ToastList/>
    <tooltips.Tooltips/>
  </div>
}
