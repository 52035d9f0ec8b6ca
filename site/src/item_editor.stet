// The dialog that adds a story, an ad or a filler, or changes one.
import unicode
import widgets/toasts
import ./controls { Editor, TownPicker }
import ./desk
import ./effects { Effects }
import ./items { Item, Kind, PartCount }
import ./plan { Plan }
import ./session
import ./towns { all_towns }

// `id` is none for a new item, and `first` is what the fields start with.
pub view ItemEditor(id: Int?, first: Item) {
  var kind = first.kind
  var title = first.title
  var towns = first.towns
  var parts: PartCount = first.parts

  live item = Item {
    kind: @kind,
    title: unicode.trim(@title),
    towns: if @kind == :filler { all_towns } else { @towns },
    parts: if @kind == :story { @parts } else { 1 },
  }

  live objection = objection_to(desk.plan, id, @item)
  live is_ready = not @item.title.is_empty() and @objection is none
  live after = with_item(desk.plan, id, @item)

  fn save() {
    if not @is_ready { return }
    desk.replace_plan(copy @after)
    session.close()
  }

  <Editor title={if id is none { "New item" } else { "Edit “{first.title}”" }}>
    <form on.submit={save()}>
      <fieldset class="choices">
        <legend>"Kind"</legend>
        for choice in Kind.all {
          <label>
            <input type="radio" name="kind" checked={@kind == choice} on.change={@kind = choice}/>
            {choice.label}
          </label>
        }
      </fieldset>
      <label>{title_label(@kind)}<input autofocus value={edit @title}/></label>
      if @kind == :filler {
        <p class="hint">
          "A filler can plug a hole in any edition, and is only flagged if it's repeated."
        </p>
      } else {
        <TownPicker
          legend={if @kind == :ad { "Sold for" } else { "Meant for" }}
          towns={edit @towns}
        />
      }
      if @kind == :story {
        <label>
          "Length"
          <select value={edit @parts}>
            <option value="1">"One slot"</option>
            <option value="2">"Continued on a later page"</option>
            <option value="3">"Continued twice"</option>
          </select>
        </label>
      }
      if @objection is some(reason) {
        <p class="danger" role="alert">{reason}</p>
      } else if id is not none and @is_ready and @item != first {
        <Effects after={@after}/>
      }
      <footer>
        if id is some(known) {
          <button type="button" class="ghost danger apart" on.click={delete(known, first.title)}>
            "Delete"
          </button>
        }
        <button class="primary" disabled={not @is_ready}>
          if id is none { "Add" } else { "Save" }
        </button>
      </footer>
    </form>
  </Editor>
}

table title_label(kind: Kind) -> Str {
  :story  => "Headline"
  :ad     => "Advertiser"
  :filler => "Name"
}

// Two items with one title would look like the same thing on a page, yet need different plates.
fn objection_to(plan: Plan, id: Int?, item: Item) -> Str? {
  name = unicode.name_key(item.title)
  if plan.items.any((other_id, other) => id != other_id and unicode.name_key(other.title) == name) {
    return "Another item already has that name."
  }

  if item.towns.is_empty() { "Choose at least one town." } else { none }
}

fn with_item(take plan: Plan, id: Int?, item: Item) -> Plan {
  if id is some(known) { plan.replace_item(known, item) } else { plan.add_item(item) }
  plan
}

fn delete(id: Int, title: Str) {
  toasts.show("Deleted “{title}”. Undo brings it back.")
  desk.change(plan => plan.remove_item(id))
  session.close()
}
