// The flags as the designer reads them: each fault once, with all the towns that have it.
import ./flags { Fault, Flag }
import ./items { Item, Part, Piece }
import ./pages { Page }
import ./plan { Plan }
import ./towns { Town, all_towns }
import ./wording { listed, part_name, towns_in_words }

pub data Problem { item: Int, fault: Fault, towns: List<Town> }

pub fn problems_from(flags: [Flag]) -> List<Problem> {
  flags
    .group_by(flag => (flag.item, flag.fault))
    .map(((item, fault), alike) => Problem { item, fault, towns: alike.map(flag => flag.town) })
}

// The piece that would put it right, if placing one would.
pub fn Problem.wanted_piece(self) -> Piece? {
  match @fault {
    :missing => Piece { item: @item }
    :lacks(part) => Piece { item: @item, part }
    else => none
  }
}

pub fn Problem.in_words(self, plan: Plan) -> Text {
  item = plan.items.get(@item) else return ""
  towns = towns_in_words(plan, @towns)
  match @fault {
    :missing if item.kind == :ad => "Sold for {towns}, but not placed there."
    :missing => "Missing in {towns}."
    :unwanted if item.kind == :ad => "Runs in {towns}, where it wasn't sold."
    :unwanted => "Runs in {towns}, where it isn't meant to."
    :repeated(part) => "{subject(item, part)} is repeated in {towns}, on {@pages_with(plan, part)}."
    :lacks(part) => "It has no {part_name(item, part)} in {towns}."
    :too_early(part) => "{subject(item, part)} must be on a later page than its {part_name(item, part - 1)} in {towns}."
  }
}

fn subject(item: Item, part: Part) -> Text {
  if item.parts == 1 { "It" } else { "Its {part_name(item, part)}" }
}

fn Problem.pages_with(self, plan: Plan, part: Part) -> Text {
  var numbers = List<Text>()
  for index, page in plan.pages {
    if @towns.any(town => page.count(Piece { item: @item, part }, town) > 0) {
      numbers.push("{index + 1}")
    }
  }

  "{if numbers.size == 1 { "page" } else { "pages" }} {listed(numbers)}"
}

// The towns that would print a hole somewhere on this page.
pub fn towns_with_holes(page: Page) -> List<Town> {
  all_towns.filter(town => page.slots.any(slot => slot.pieces[town] is none))
}
