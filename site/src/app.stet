import widgets/tooltips
import ./desk
import ./flatplan { Flatplan }
import ./summary { Summary }

view Page() {
  <div class="app">
    <header class="masthead">
      <span class="brand">"Common Pages"</span>
      <h1>{desk.plan.title}</h1>
    </header>
    <main>
      <Summary/>
      <Flatplan/>
    </main>
    <tooltips.Tooltips/>
  </div>
}
