import test_tabs { BrowserTab, css, open_tab }
import ./helpers { add, blank_plan }
import ./items { Item }
import ./plan { Plan }
import ./tab_helpers { choose_in_menu, saved_in, store_in, tab_with }
import ./towns { all_towns }

with test_tabs

table Form | field: Str | button: Str {
  new_item | "Headline" | "Add"
  item     | "Headline" | "Save"
  page     | "Section"  | "Save"
  paper    | "Title"    | "Save"
}

// What another tab does, and the form whose subject that changes.
table Elsewhere | spoils: Form? {
  add_item      | none
  edit_item     | Form.item
  replace_item  | Form.item
  add_page      | none
  set_up_page   | Form.page
  remove_page   | Form.page
  rename_town   | Form.paper
}

fn changed(take plan: Plan, change: Elsewhere) -> Plan {
  match change {
    :add_item => _ = add(edit plan, :ad, [1])
    :edit_item => plan.replace_item(1, Item { kind: :story, title: "Item 1", towns: [4] })
    :replace_item => {
      plan.remove_item(1)
      _ = add(edit plan, :ad, [0])
    }
    :add_page => plan.add_page("Sport", :full, true)
    :set_up_page => plan.set_up_page(0, "News", :boxes, true)
    :remove_page => plan.remove_page(0)
    :rename_town => plan.town_names[2] = "Colne"
  }

  plan
}

fn typed_in(take plan: Plan, form: Form) -> Plan {
  match form {
    :new_item => plan.add_item(Item { kind: :story, title: "Typed", towns: all_towns })
    :item => plan.replace_item(1, Item { kind: :story, title: "Typed", towns: [0] })
    :page => plan.set_up_page(0, "Typed", :boxes, false)
    :paper => plan.title = "Typed"
  }

  plan
}

fn open_form(tab: BrowserTab, form: Form) {
  match form {
    :new_item => tab.click("New item")
    :item => tab.click("Edit Item 1")
    :page => tab.click("Versions and setup of page 1")
    :paper => choose_in_menu(tab, "Title and towns")
  }
}

test "a dialog closes if another tab changes its subject, and otherwise both changes are kept" {
  set_time_limit(2m)
  (form, change) = (each(Form.all), each(Elsewhere.all))
  var plan = blank_plan(2)
  _ = add(edit plan, :story, [0])
  tab = tab_with(plan)
  open_form(tab, form)
  tab.type(form.field, "Typed")

  var expected = changed(plan, change)
  store_in(tab, expected)
  if change.spoils == form {
    expect tab.is_visible("The plan was changed in another tab.")
  } else {
    expect tab.count(css("dialog")) == 1
    tab.click(form.button)
    expected = typed_in(expected, form)
  }

  expect tab.count(css("dialog")) == 0
  expect saved_in(tab) == expected
}
