// Every item against every edition, with the pages that it runs on.
import fields
import extra/data_table { DataTable, column }
import ./badges { ItemMarks }
import ./desk
import ./flags { is_flagged }
import ./items { Item, Piece }
import ./plan { Plan }
import ./towns { Town, all_towns }

data ItemRow { id: Int, title: Text, kind: Text }
pub ItemRow is fields.Fields

pub view Checklist() {
  // Ads come first, since they're what has been paid for.
  live rows =
    desk.plan.items.map((id, item) => ItemRow { id, title: item.title, kind: item.kind.label })
  live columns = [
    column("title", "Item", cell_class: "wrap"),
    column("kind", "Kind", filter: true, width: 116),
  ]
    + all_towns.map(
      town => column(
        "{town}",
        desk.plan.town_names[town],
        width: 84,
        cell_class: "wrap",
        has_data: false,
      )
    )
  live table =
    data_table.table(@rows, row => "{row.id}", @columns, default_sort: "kind", is_paged: false)

  <p class="table-intro">
    "The pages on which each item runs in each edition. An arrow follows a continuation."
  </p>
  <DataTable
    table={@table}
    label="Checklist"
    class="listing checklist"
    empty="There are no stories or ads yet."
  >
    view cell(row, field) {
      if field.to_int() is some(index) and Town.of(index) is some(town) {
        <Whereabouts id={row.id} town={town}/>
      } else {
        "{@table.cell_text(row, field)}"
        if field == "title" { <ItemMarks item={row.id}/> }
      }
    }
  </DataTable>
}

view Whereabouts(id: Int, town: Town) {
  item = desk.plan.items.get(id) else return
  route = route_of(desk.plan, id, item, town)

  if is_flagged(desk.flags, id, town) {
    <span class="route badge danger">
      {route else "Missing"}<span class="sr-only">" (flagged)"</span>
    </span>
  } else {
    <span class="route" class.muted={route is none}>{route else "–"}</span>
  }
}

// Such as "1 → 6", or "7, 8" for a repeat. It's none if the item isn't in this edition at all.
fn route_of(plan: Plan, id: Int, item: Item, town: Town) -> Text? {
  stops = List.filled_by(item.parts, part => page_numbers(plan, Piece { item: id, part }, town))
  if stops.all(numbers => numbers.is_empty()) { return none }
  stops.map(numbers => if numbers.is_empty() { "?" } else { numbers.join(", ") }).join(" → ")
}

fn page_numbers(plan: Plan, piece: Piece, town: Town) -> List<Text> {
  var numbers = List<Text>()
  for index, page in plan.pages { numbers.grow_by(page.count(piece, town), "{index + 1}") }

  numbers
}
