// The list of plates to make.
import browser
import fields
import icons { Icon }
import extra/data_table { column }
import ./badges { TownBadges }
import ./desk
import ./flatplan { Inks }
import ./plan { Plan }
import ./plates { plate_order, plate_sets }
import ./problems { towns_with_holes }
import ./towns { Town }
import ./wording { towns_in_words }

data PlateRow {
  code: Text,
  page: Int,
  section: Text,
  editions: Text,
  towns: List<Town>,
  is_color: Bool,
  plates: Int,
}

pub PlateRow is fields.Fields

fn rows_of(plan: Plan) -> List<PlateRow> {
  plate_sets(plan).map(set => PlateRow {
    code: set.code(),
    page: set.page + 1,
    section: plan.pages[set.page].section,
    editions: towns_in_words(plan, set.towns),
    towns: set.towns,
    is_color: plan.pages[set.page].is_color,
    plates: set.plates,
  })
}

pub view PlateTable() {
  live rows = rows_of(desk.plan)
  live columns = [
    column("code", "Set", sortable: false, width: 80),
    column("page", "Page", width: 76),
    column("section", "Section", width: 140),
    column("editions", "Editions", cell_class: "wrap"),
    column("plates", "Plates", width: 96),
  ]
  live table = data_table.table(@rows, row => row.code, @columns, is_paged: false)

  <div class="row table-intro">
    <p id="plate-total">
      <strong>{@rows.sum(row => row.plates).with_noun("plate", "plates")}</strong>
      " in {@rows.size.with_noun("set", "sets")}, one for each version of each page."
    </p>
    <button class="end" on.click={Files.download(File([plate_order(desk.plan)], "plates.csv"))}>
      <Icon name={icons.download}/>"Download CSV"
    </button>
    <button on.click={Window.print()}><Icon name={icons.printer}/>"Print"</button>
  </div>
  if not desk.problems.is_empty() {
    <p class="alert warning">
      "The plan still has {desk.problems.size.with_noun("flag", "flags")}, so these plates would print mistakes."
    </p>
  } else if desk.plan.pages.any(page => not towns_with_holes(page).is_empty()) {
    <p class="alert warning">"Some slots are still empty, and would print blank."</p>
  }
  <data_table.Table table={@table} label="Plates" class="listing" empty="There are no pages yet.">
    view cell(row, field) {
      match field {
        "editions" => <span>
          <TownBadges towns={row.towns}/>" "<span class="names">{row.editions}</span>
        </span>
        "plates" => <span class="plates-cell"><Inks is_color={row.is_color}/>{row.plates}</span>
        else => "{@table.cell_text(row, field)}"
      }
    }
  </data_table.Table>
}
