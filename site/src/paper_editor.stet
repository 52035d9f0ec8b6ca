// The dialog that names the paper and its towns.
import unicode
import ./controls { Editor }
import ./desk
import ./session
import ./towns { all_towns, town_count }

pub view PaperEditor() {
  var title = desk.plan.title
  var names = desk.plan.town_names

  live objection = objection_to(@title, @names)

  fn save() {
    if @objection is not none { return }
    desk.change(plan => {
      plan.title = unicode.trim(@title)
      for town in all_towns { plan.town_names[town] = unicode.trim(@names[town]) }
    })

    session.close()
  }

  <Editor title="Title and towns">
    <form on.submit={save()}>
      <label>"Title" <input autofocus value={edit @title}/></label>
      <div class="columns town-names">
        for town in all_towns {
          <label>"Town {town + 1}" <input class="town-{town}" value={edit @names[town]}/></label>
        }
      </div>
      if @objection is some(reason) { <p class="danger" role="alert">{reason}</p> }
      <footer><button class="primary" disabled={@objection is not none}>"Save"</button></footer>
    </form>
  </Editor>
}

fn objection_to(title: Str, names: [Text]) -> Str? {
  if unicode.trim(title).is_empty() { return "The paper needs a title." }
  if names.any(name => unicode.trim(name).is_empty()) { return "Every town needs a name." }
  if Set.of(names.map(name => unicode.name_key(name))).size < town_count {
    return "Two towns have the same name."
  }

  none
}
