// The dialog that names the paper and its towns.
import ./controls { Editor }
import ./desk
import ./names { stored_from_dialog }
import ./objections { objection_to_paper }
import ./plan { Plan }
import ./session
import ./towns { all_towns }

pub view PaperEditor() {
  var title = desk.plan.title
  var names = desk.plan.town_names

  live after = renamed(desk.plan, @title, @names)
  live objection = objection_to_paper(@after.title, @after.town_names)

  fn save() {
    if @objection is not none { return }
    desk.replace_plan(copy @after)
    session.close()
  }

  <Editor title="Title and towns">
    <form on.submit={save()}>
      <label>"Title" <input autofocus value={edit @title}/></label>
      <div class="columns town-names">
        for town in all_towns {
          <label>"Town {town + 1}" <input class="town-{town}" value={edit @names[town]}/></label>
        }
      </div>
      if @objection is some(reason) { <p class="danger" role="alert">{reason.in_words()}</p> }
      <footer><button class="primary" disabled={@objection is not none}>"Save"</button></footer>
    </form>
  </Editor>
}

fn renamed(take plan: Plan, title: Str, names: [Text]) -> Plan {
  plan.title = stored_from_dialog(title)
  for town in all_towns { plan.town_names[town] = stored_from_dialog(names[town]) }

  plan
}
