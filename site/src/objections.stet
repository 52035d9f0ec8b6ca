// The rule that everything in a plan can be told apart by name, and that each story and ad has a
// town. The dialogs and an opened file are both held to it.
//
// It isn't a claim on Plan, since a browser may hold a plan that was opened before files were
// checked, and that would then be unreadable.
import ./items { Item }
import ./names { is_blank, is_same_name, name_key }
import ./plan { Plan }

pub type Objection =
  | untitled_paper
  | unnamed_town
  | same_towns
  | unnamed_section
  | unnamed_item
  | same_items(title: Text)
  | for_no_town(title: Text)
  | blank_section(title: Text)

pub fn Objection.in_words(self) -> Text {
  match self {
    :untitled_paper => "The paper needs a title."
    :unnamed_town => "Every town needs a name."
    :same_towns => "Two towns have the same name."
    :unnamed_section => "Every page needs a section."
    :unnamed_item => "Every item needs a name."
    :same_items(title) => "Two items are called “{title}”."
    :for_no_town(title) => "“{title}” is for no town."
    :blank_section(title) => "“{title}” is for a section with no name."
  }
}

pub spec fn is_well_named(plan: Plan) -> Bool {
  is_paper_named(plan.title, plan.town_names)
    and (every page in plan.pages { is_name(page.section) })
    and (every _, item in plan.items { is_complete(item) })
    and every id, item in plan.items { is_title_free(plan, id, item.title) }
}

spec fn is_name(name: Str) -> Bool {
  name.chars.any(
    char => not char.is_space() and char is not '\u{200b}' | '\u{2060}' | '\u{feff}' | '\u{ad}'
  )
}

spec fn is_paper_named(title: Str, towns: [Text]) -> Bool {
  is_name(title) and (every name in towns { is_name(name) }) and are_different(towns)
}

spec fn are_different(names: [Text]) -> Bool {
  every later in 0..names.size {
    every earlier in 0..later { name_key(names[earlier]) != name_key(names[later]) }
  }
}

// A filler may run anywhere, so its towns don't matter.
pub spec fn is_complete(item: Item) -> Bool {
  is_name(item.title)
    and (item.kind == :filler or item.towns.size > 0)
    and if item.section is some(section) { is_name(section) }
}

// Two items with one title would look like the same thing on a page, yet need different plates.
spec fn is_title_free(plan: Plan, id: Int?, title: Str) -> Bool {
  every other_id, other in plan.items { id == other_id or name_key(other.title) != name_key(title) }
}

// The first thing that's wrong, if anything is.
pub fn objection_to_plan(plan: Plan) -> Objection? {
  claim (result is none) == is_well_named(plan)

  if objection_to_paper(plan.title, plan.town_names) is some(objection) { return objection }
  if plan.pages.any(page => is_blank(page.section)) { return :unnamed_section }

  var taken = Set<Text>()
  for _, item in plan.items {
    invariant every other_id, other in plan.items {
      if not _rest.has(other_id) { is_complete(other) and taken.has(name_key(other.title)) }
    }

    invariant every key in taken {
      any other_id, other in plan.items { not _rest.has(other_id) and name_key(other.title) == key }
    }

    invariant every a, first in plan.items {
      every b, second in plan.items {
        a == b or _rest.has(a) or _rest.has(b) or name_key(first.title) != name_key(second.title)
      }
    }

    if what_it_lacks(item) is some(objection) { return objection }
    if not taken.add(name_key(item.title)) { return :same_items(item.title) }
  }

  none
}

pub fn objection_to_paper(title: Str, towns: [Text]) -> Objection? {
  claim (result is none) == is_paper_named(title, towns)

  if is_blank(title) { return :untitled_paper }
  if towns.any(name => is_blank(name)) { return :unnamed_town }
  for index, name in towns {
    if towns[..index].any(earlier => is_same_name(earlier, name)) { return :same_towns }
  }

  none
}

// `id` is none for a new item.
pub fn objection_to_item(plan: Plan, id: Int?, item: Item) -> Objection? {
  claim (result is none) == (is_complete(item) and is_title_free(plan, id, item.title))

  name = name_key(item.title)
  if plan.items.any((other_id, other) => id != other_id and name_key(other.title) == name) {
    return :same_items(item.title)
  }

  what_it_lacks(item)
}

fn what_it_lacks(item: Item) -> Objection? {
  if item.kind != :filler and item.towns.is_empty() { return :for_no_town(item.title) }
  if item.section is some(section) and is_blank(section) { return :blank_section(item.title) }
  if is_blank(item.title) { :unnamed_item } else { none }
}

// An item that gets past the dialog's check leaves the plan's names in order.
pub proof fn accepted_items_keep_names_in_order(plan: Plan, id: Int?, item: Item) {
  require is_well_named(plan) and objection_to_item(plan, id, item) is none
  claim if plan.with_item(id, item) returns after { is_well_named(after) }
}
