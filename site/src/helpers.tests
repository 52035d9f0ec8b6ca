// Small plans for the tests of the rules.
import ./items { Item, Kind, Piece, Part, PartCount }
import ./plan { Plan, Spot }
import ./towns { Town }

// Black-only pages of five slots. The first four are boxes, and the last is a strip.
pub fn blank_plan(page_count: Int) -> Plan {
  var plan = Plan("Test", ["A", "B", "C", "D", "E"])
  for _ in 0..page_count { plan.add_page("News", :boxes, false) }

  plan
}

pub fn at(page: Size, slot: Size) -> Spot { Spot { page, slot } }

pub fn add(edit plan: Plan, kind: Kind, towns: List<Town>, parts: PartCount = 1) -> Int {
  plan.add_item(Item { kind, title: "Item {plan.items.size + 1}", towns, parts })
}

pub fn put(edit plan: Plan, spot: Spot, towns: List<Town>, item: Int, part: Part = 0) {
  plan.assign(spot, towns, Piece { item, part })
}
