// Import bookings: its button, and the dialog that shows what a sheet would change.
import browser
import fields
import icons { Icon }
import uploads
import extra/data_table { column }
import widgets/toasts
import ./bad_rows { BadRow, Mistake }
import ./bookings { Bookings, check_sheet }
import ./controls { Editor }
import ./desk
import ./effects { Effects }
import ./importing { ads_added, ads_changed, ads_left_out, with_bookings }
import ./items { Item }
import ./layouts { Shape }
import ./plan { Plan }
import ./session
import ./sheet { Sheet, SheetError, read_sheet }
import ./wording { listed, towns_in_words }

pub view ImportButton() {
  <uploads.FileButton
    class="small import"
    accept=".csv"
    multiple={false}
    on.files={for file in value { open_sheet(file) }}
  >
    <Icon name={icons.file_spreadsheet}/>"Import bookings"
  </uploads.FileButton>
}

action open_sheet(file: File) {
  skip if running

  text = (await Files.read_text(file)) else {
    refuse("It couldn't be read as UTF-8 text. Save it from the spreadsheet as CSV UTF-8.")
    return
  }

  sheet = read_sheet(text) catch error {
    refuse(error_in_words(error))
    return
  }

  session.open(:sheet(sheet))
}

fn refuse(reason: Str) {
  toasts.show("That sheet wasn't imported, so nothing has changed. {reason}", kind: :error)
}

fn error_in_words(error: SheetError) -> Text {
  match error {
    :malformed(reason) => "It couldn't be read as CSV: {reason}."
    :lacks(columns) => "It has {listed(columns.map(lacking => "no {lacking.label} column"))}."
    :repeats(repeated) => "It has more than one {repeated.label} column."
  }
}

pub view ImportPreview(sheet: Sheet) {
  live checked = check_sheet(desk.plan, sheet)

  <Editor title="Import bookings" is_wide={@checked is :accepted(_)}>
    match @checked {
      :accepted(bookings) => <ImportForm bookings={bookings}/>
      :refused(bad_rows) => <BadRows rows={bad_rows}/>
    }
  </Editor>
}

view BadRows(rows: [BadRow]) {
  <p class="alert danger" role="alert">
    "That sheet wasn't imported, so nothing has changed. Mend these rows, counting the headings as row 1, and import it again."
  </p>
  <ul id="bad-rows" class="outcomes">
    for row in rows key row.number {
      reasons = row.mistakes.map(mistake => mistake_in_words(desk.plan, mistake))
      <li><strong>"Row {row.number}: "</strong>{reasons.join(" ")}</li>
    }
  </ul>
}

fn mistake_in_words(plan: Plan, mistake: Mistake) -> Text {
  match mistake {
    :no_name => "It has no advertiser."
    :repeats(town, row) => "This advertiser already has {plan.town_names[town]} in row {row}."
    :differs(detail, row) =>
      "Its {detail.name} differs from this advertiser's first row, row {row}."
    :belongs_to(kind) => "That name belongs to a {kind.name}."
    :no_town => "It has no town."
    :unknown_town(name) => "No town is called “{name}”."
    :unknown_size(name) =>
      "“{name}” isn't a size. The sizes are {listed(Shape.all.map(size => "{size.label}"))}."
    :unknown_color(word) => "Color is yes or no, and not “{word}”."
  }
}

view ImportForm(bookings: Bookings) {
  var ticked = List<Int>()

  live added = ads_added(desk.plan, bookings)
    .map(ad => AdRow { title: ad.title, now: details_in_words(desk.plan, ad) })
  live changed = changed_rows(desk.plan, bookings)
  live left_out = ads_left_out(desk.plan, bookings)
  live after = with_bookings(desk.plan, bookings, @ticked)

  fn tick(id: Int, is_ticked: Bool) {
    @ticked.retain(other => other != id)
    if is_ticked { @ticked.push(id) }
  }

  fn agree() {
    desk.replace_plan(copy @after)
    session.close()
  }

  <form class="preview" on.submit={agree()}>
    if @added.is_empty() and @changed.is_empty() {
      <p>"This sheet has nothing to add or change."</p>
    }
    if not @added.is_empty() {
      <section id="added"><AdTable label="Added" rows={@added}/></section>
    }
    if not @changed.is_empty() {
      <section id="changed"><AdTable label="Changed" rows={@changed} has_old/></section>
    }
    if not @left_out.is_empty() {
      <section id="left-out">
        <h3>"Left out"<small>" {@left_out.size}"</small></h3>
        <p class="hint">"These aren't on the sheet. They're kept, unless you tick them."</p>
        <div class="ticks">
          for id in @left_out {
            ad = desk.plan.items.get(id) else continue
            <label>
              <input type="checkbox" checked={@ticked.has(id)} on.change={tick(id, checked)}/>
              "Delete {ad.title}"
            </label>
          }
        </div>
      </section>
    }
    <Effects after={@after}/>
    <footer>
      <button type="button" on.click={session.close()}>"Cancel"</button>
      <button class="primary" disabled={@after == desk.plan}>"Import"</button>
    </footer>
  </form>
}

data AdRow { title: Text, was: Text = "", now: Text }
pub AdRow is fields.Fields

fn changed_rows(plan: Plan, bookings: Bookings) -> List<AdRow> {
  ads_changed(plan, bookings).map(((ad, booked)) => AdRow {
    title: ad.title,
    was: details_in_words(plan, ad),
    now: details_in_words(plan, booked),
  })
}

view AdTable(label: Str, rows: List<AdRow>, has_old: Bool = false) {
  live columns = [
    column("title", "Advertiser", sortable: false, width: 200, cell_class: "wrap"),
    column("was", "Was", sortable: false, hidden: not has_old, cell_class: "wrap"),
    column("now", if has_old { "Will be" } else { "Details" }, sortable: false, cell_class: "wrap"),
  ]
  live table = data_table.table(rows, row => row.title, @columns, is_paged: false)

  <h3>{label}<small>" {rows.size}"</small></h3>
  <data_table.Table table={@table} label={label}/>
}

fn details_in_words(plan: Plan, ad: Item) -> Text {
  color = if ad.is_sold_in_color { "in color" } else { "no color" }
  "{towns_in_words(plan, ad.towns)} · {ad.size?.label else "no size"} · {ad.section else "no section"} · {color}"
}
