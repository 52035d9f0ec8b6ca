// The dialog that shows where Place all ads would put each ad, and which it would leave.
import fields
import extra/data_table { column }
import ./ad_placing { Outcome, place_all_ads }
import ./controls { Editor }
import ./desk
import ./effects { Effects }
import ./items { Piece }
import ./plan { Plan }
import ./session
import ./wording { marked_name, piece_name, spot_name, towns_in_words }

data PlacedRow { id: Int, title: Text, slot: Text, towns: Text }
pub PlacedRow is fields.Fields

pub view PlacingPreview() {
  live placing = place_all_ads(desk.plan)
  live rows = placed_rows(desk.plan, @placing.outcomes)
  live left = @placing.outcomes.filter(outcome => outcome.spot is none)
  live columns = [
    column("title", "Advertiser", sortable: false, cell_class: "wrap"),
    column("slot", "Slot", sortable: false, cell_class: "wrap"),
    column("towns", "For", sortable: false, cell_class: "wrap"),
  ]
  live table = data_table.table(@rows, row => "{row.id}", @columns, is_paged: false)

  fn agree() {
    desk.replace_plan(copy @placing.after)
    session.close()
  }

  <Editor title="Place all ads" is_wide>
    <form class="preview" on.submit={agree()}>
      if @rows.is_empty() {
        <p>"None of the waiting ads can be placed."</p>
      } else {
        <section id="placed">
          <h3>"Will be placed"<small>" {@rows.size}"</small></h3>
          <data_table.Table table={@table} label="Will be placed"/>
        </section>
      }
      if not @left.is_empty() {
        <section id="left">
          <h3>"Left waiting"<small>" {@left.size}"</small></h3>
          <ul class="outcomes">
            for outcome in @left key outcome.ad {
              <li>
                <strong>"{piece_name(desk.plan, Piece { item: outcome.ad })}: "</strong>
                {why_it_waits(desk.plan, outcome)}
              </li>
            }
          </ul>
        </section>
      }
      <Effects after={@placing.after}/>
      <footer>
        <button type="button" on.click={session.close()}>"Cancel"</button>
        <button class="primary" disabled={@rows.is_empty()}>"Place"</button>
      </footer>
    </form>
  </Editor>
}

fn placed_rows(plan: Plan, outcomes: [Outcome]) -> List<PlacedRow> {
  outcomes.filter_map(outcome => PlacedRow {
    id: outcome.ad,
    title: marked_name(plan, Piece { item: outcome.ad }),
    slot: spot_name(plan, try outcome.spot),
    towns: towns_in_words(plan, outcome.towns),
  })
}

fn why_it_waits(plan: Plan, outcome: Outcome) -> Text {
  ad = plan.items.get(outcome.ad) else panic("a waiting ad is in the plan")
  size = ad.size else return "It has no size."
  color = if ad.is_sold_in_color { " on a color page" } else { "" }
  section = if ad.section is some(name) { " in {name}" } else { "" }
  "No unpinned {size.label} slot{color}{section} is left empty for {towns_in_words(plan, outcome.towns)}."
}
