import widgets/tooltips
import ./desk
import ./flag_list { FlagList }
import ./flatplan { Flatplan }
import ./session
import ./summary { Summary }

view Page() {
  <div class="app" on.keydown.escape={session.let_go()}>
    <header class="masthead">
      <span class="brand">"Common Pages"</span>
      <h1>{desk.plan.title}</h1>
    </header>
    <main>
      <Summary/>
      <Flatplan/>
    </main>
    <aside class="review" aria-label="Review">
      <FlagList/>
    </aside>
    <tooltips.Tooltips/>
  </div>
}
