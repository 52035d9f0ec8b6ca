// The flags as the designer reads them: each fault once, with all the towns that have it.
import ./flags { Fault, Flag, flags_of, is_true }
import ./items { Item, Part, Piece }
import ./needs { is_wrong_color_on, is_wrong_section_on, is_wrong_size_on }
import ./pages { Page }
import ./plan { Plan }
import ./towns { Town, all_towns }
import ./wording { listed, part_name, towns_in_words }

pub data Problem { item: Int, fault: Fault, towns: List<Town> }

// `problems` is the list that the designer reads, and `flags` marks the same faults on the pages.
pub data Review { flags: List<Flag>, problems: List<Problem> }

pub fn review_of(plan: Plan) -> Review {
  claim result.flags == flags_of(plan)

  // The list has each fault of each edition, and none that isn't there.
  claim every flag: Flag { is_listed(result.problems, flag) == is_true(plan, flag) }

  flags = flags_of(plan)
  Review { flags, problems: problems_from(flags) }
}

// What a change would add to the list, given the flags that there are now.
pub fn problems_raised(flags: [Flag], after: Plan) -> List<Problem> {
  claim every flag: Flag {
    is_listed(result, flag) == (is_true(after, flag) and not flags.has(flag))
  }

  problems_from(flags_of(after).filter(flag => not flags.has(flag)))
}

// An ad that's left out of an edition which it was sold for never goes unseen.
pub proof fn missing_ads_are_listed(plan: Plan, id: Int, ad: Item, town: Town) {
  require plan.items.get(id) == ad and ad.kind == :ad and ad.towns.has(town)
  require every page in plan.pages { not page.has(Piece { item: id }, town) }
  claim is_listed(review_of(plan).problems, Flag { item: id, town, fault: :missing })
}

spec fn is_listed(problems: [Problem], flag: Flag) -> Bool {
  any problem in problems {
    problem.item == flag.item and problem.fault == flag.fault and problem.towns.has(flag.town)
  }
}

fn problems_from(flags: [Flag]) -> List<Problem> {
  claim every flag: Flag { is_listed(result, flag) == flags.has(flag) }
  claim every problem in result { not problem.towns.is_empty() }
  claim every later, problem in result {
    every earlier in result[..later] {
      (earlier.item, earlier.fault) != (problem.item, problem.fault)
    }
  }

  flags
    .group_by(flag => (flag.item, flag.fault))
    .map(((item, fault), alike) => Problem { item, fault, towns: alike.map(flag => flag.town) })
}

// The piece that would put it right, if placing one would.
pub fn Problem.wanted_piece(self) -> Piece? {
  match @fault {
    :missing => Piece { item: @item }
    :lacks(part) => Piece { item: @item, part }
    else => none
  }
}

pub fn Problem.in_words(self, plan: Plan) -> Text {
  item = plan.items.get(@item) else return ""
  towns = towns_in_words(plan, @towns)
  match @fault {
    :missing if item.kind == :ad => "Sold for {towns}, but not placed there."
    :missing => "Missing in {towns}."
    :unwanted if item.kind == :ad => "Runs in {towns}, where it wasn't sold."
    :unwanted => "Runs in {towns}, where it isn't meant to."
    :repeated(part) =>
      "{subject(item, part)} is repeated in {towns}, on {@pages_with(plan, item, part)}."
    :lacks(part) => "It has no {part_name(item, part)} in {towns}."
    :too_early(part) => "{subject(item, part)} must be on a later page than its {part_name(item, part - 1)} in {towns}."
    :in_black => "Sold in color, but runs in black in {towns}, on {@pages_with(plan, item, 0)}."
    :wrong_size => "Sold as a {item.size?.label else ""} ad, but runs in another size in {towns}, on {@pages_with(plan, item, 0)}."
    :wrong_section => {
      meant = if item.kind == :ad { "Sold" } else { "Meant" }
      runs = if item.parts == 1 { "runs" } else { "starts" }
      "{meant} for {item.section else ""}, but {runs} in another section in {towns}, on {@pages_with(plan, item, 0)}."
    }
  }
}

fn subject(item: Item, part: Part) -> Text {
  if item.parts == 1 { "It" } else { "Its {part_name(item, part)}" }
}

// The pages that are at fault.
fn Problem.pages_with(self, plan: Plan, item: Item, part: Part) -> Text {
  var numbers = List<Text>()
  for index, page in plan.pages {
    is_at_fault = @towns.any(town => match @fault {
      :in_black => is_wrong_color_on(page, @item, item, town)
      :wrong_size => is_wrong_size_on(page, @item, item, town)
      :wrong_section => is_wrong_section_on(page, @item, item, town)
      else => page.count(Piece { item: @item, part }, town) > 0
    })

    if is_at_fault { numbers.push("{index + 1}") }
  }

  "{if numbers.size == 1 { "page" } else { "pages" }} {listed(numbers)}"
}

// The towns that would print a hole somewhere on this page.
pub fn towns_with_holes(page: Page) -> List<Town> {
  claim every town: Town {
    result.has(town) == any slot in page.slots { slot.pieces[town] is none }
  }

  all_towns.filter(town => page.slots.any(slot => slot.pieces[town] is none))
}
