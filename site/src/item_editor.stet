// The dialog that adds a story, an ad or a filler, or changes one.
import widgets/toasts
import ./controls { Editor, TownPicker }
import ./desk
import ./effects { Effects }
import ./items { Item, Kind, PartCount }
import ./layouts { Shape }
import ./names { is_blank, stored_from_dialog }
import ./objections { Objection, objection_to_item }
import ./session
import ./towns { all_towns }

// `id` is none for a new item, and `first` is what the fields start with.
pub view ItemEditor(id: Int?, first: Item) {
  var kind = first.kind
  var title = first.title
  var towns = first.towns
  var parts: PartCount = first.parts
  var is_sold_in_color = first.is_sold_in_color
  var size = first.size
  var section = first.section else ""

  live has_section = @kind != :filler and not is_blank(@section)
  live item = Item {
    kind: @kind,
    title: stored_from_dialog(@title),
    towns: if @kind == :filler { all_towns } else { @towns },
    parts: if @kind == :story { @parts } else { 1 },
    is_sold_in_color: @kind == :ad and @is_sold_in_color,
    size: if @kind == :ad { @size } else { none },
    section: if @has_section { stored_from_dialog(@section) } else { none },
  }

  live objection = objection_to_item(desk.plan, id, @item)
  live is_ready = @objection is none
  live after = desk.plan.with_item(id, @item)

  fn save() {
    if not @is_ready { return }
    desk.replace_plan(copy @after)
    session.close()
  }

  <Editor title={if id is none { "New item" } else { "Edit “{first.title}”" }}>
    <form on.submit={save()}>
      <fieldset class="choices">
        <legend>"Kind"</legend>
        for choice in Kind.all {
          <label>
            <input type="radio" name="kind" checked={@kind == choice} on.change={@kind = choice}/>
            {choice.label}
          </label>
        }
      </fieldset>
      <label>{title_label(@kind)}<input autofocus value={edit @title}/></label>
      if @kind == :filler {
        <p class="hint">
          "A filler can plug a hole in any edition, and is only flagged if it's repeated."
        </p>
      } else {
        <TownPicker
          legend={if @kind == :ad { "Sold for" } else { "Meant for" }}
          towns={edit @towns}
        />
        <div class="columns">
          if @kind == :ad {
            <label>
              "Size"
              <select value={edit @size}>
                <option value="">"No size"</option>
                for choice in Shape.all { <option value={choice.name}>{choice.label}</option> }
              </select>
            </label>
          }
          <label>"Section" <input placeholder="Any" value={edit @section}/></label>
        </div>
      }
      if @kind == :ad {
        <label><input type="checkbox" checked={edit @is_sold_in_color}/>"Sold in color"</label>
      }
      if @kind == :story {
        <label>
          "Length"
          <select value={edit @parts}>
            <option value="1">"One slot"</option>
            <option value="2">"Continued on a later page"</option>
            <option value="3">"Continued twice"</option>
          </select>
        </label>
      }
      if @objection is some(objection) and complaint_about(objection) is some(reason) {
        <p class="danger" role="alert">{reason}</p>
      } else if id is not none and @is_ready and @item != first {
        <Effects after={@after}/>
      }
      <footer>
        if id is some(known) {
          <button type="button" class="ghost danger apart" on.click={delete(known, first.title)}>
            "Delete"
          </button>
        }
        <button class="primary" disabled={not @is_ready}>
          if id is none { "Add" } else { "Save" }
        </button>
      </footer>
    </form>
  </Editor>
}

table title_label(kind: Kind) -> Str {
  :story  => "Headline"
  :ad     => "Advertiser"
  :filler => "Name"
}

// A field that's still blank needs no telling off.
fn complaint_about(objection: Objection) -> Text? {
  match objection {
    :unnamed_item => none
    :same_items(_) => "Another item already has that name."
    :for_no_town(_) => "Choose at least one town."
    else => objection.in_words()
  }
}

fn delete(id: Int, title: Str) {
  toasts.show("Deleted “{title}”. Undo brings it back.")
  desk.change(plan => plan.remove_item(id))
  session.close()
}
