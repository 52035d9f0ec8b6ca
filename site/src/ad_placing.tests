import ./flags { flags_of }
import ./helpers { add, at, blank_plan, confine, put, sell_in_color }
import ./layouts { Shape }
import ./model {
  PageIndex, Placement, TownBits, confined, editions, pages_with, plan_of, towns_from,
}

fn add_box(edit plan: Plan, towns: List<Town>) -> Int {
  plan.add_item(Item { kind: :ad, title: "Item {plan.items.size + 1}", towns, size: :box })
}

fn spots_in(plan: Plan) -> List<Spot?> { place_all_ads(plan).outcomes.map(outcome => outcome.spot) }

test "a section picks first, then color, and then the order added, though an id is used again" {
  var plan = blank_plan(0)
  for _ in 0..6 { _ = add_box(edit plan, [0]) }

  plan.remove_item(1)
  plan.remove_item(6)
  plan.remove_item(5)
  (fifth, sixth) = (add_box(edit plan, [0]), add_box(edit plan, [0]))
  for id in [4, sixth] { confine(edit plan, id, section: "Sport") }

  for id in [3, sixth] { sell_in_color(edit plan, id) }

  plan.replace_item(1, Item { kind: :ad, title: "Last", towns: [0] })
  _ = add(edit plan, :story, [0])
  expect ads_waiting(plan) == [sixth, 4, 3, 2, fifth, 1]
}

test "an ad joins a page that's already local, before it takes the last page" {
  var plan = blank_plan(3)
  put(edit plan, at(0, 0), [2], add(edit plan, :story, [2]))
  _ = add_box(edit plan, [2])
  _ = add_box(edit plan, editions)
  expect spots_in(plan) == [some(at(0, 1)), some(at(2, 0))]
}

test "an ad waits if no one slot is free in all its towns, and doesn't replace a filler" {
  var plan = blank_plan(1)
  for slot in 0..4 {
    put(edit plan, at(0, slot), [slot % 2], add(edit plan, :filler, []))
  }

  _ = add_box(edit plan, [0, 1])
  expect spots_in(plan) == [none] and place_all_ads(plan).after == plan
}

test "nothing is placed in a paper with no pages, or with no ads" {
  var plan = blank_plan(0)
  expect spots_in(plan) == []
  _ = add_box(edit plan, [0])
  expect spots_in(plan) == [none]
}

// README.md's rule for Place all ads, followed slowly: it tries every slot, and counts the whole
// paper's plates.
fn modeled(take plan: Plan) -> Plan {
  items = copy plan.items
  for group in [(true, true), (true, false), (false, true), (false, false)] {
    for id, ad in items {
      if ad.kind != :ad or (ad.section is not none, ad.is_sold_in_color) != group { continue }
      towns = ad.towns.filter(town => pages_with(plan, id, 0, town).is_empty())
      var best = copy plan, fewest = Int.max_value()
      for index, page in reverse plan.pages {
        for slot, frame in page.layout.frames() {
          if page.slots[slot].is_pinned or ad.size != frame.shape { continue }
          if towns.any(town => page.slots[slot].pieces[town] is not none) { continue }
          if ad.is_sold_in_color and not page.is_color { continue }
          if not model.is_in_section(plan, index + 1, ad) { continue }

          var tried = copy plan
          put(edit tried, at(index, slot), towns, id)
          plates = List.filled_by(plan.pages.size, other => model.plates(tried, other)).sum()
          if plates < fewest { (best, fewest) = (tried, plates) }
        }
      }

      plan = best
    }
  }

  plan
}

table Space | shape: Shape? {
  unsized   | none
  box       | Shape.box
  strip     | Shape.strip
  column    | Shape.column
}

table Wanted | section: Str {
  anywhere   | ""
  news       | "news"
  sport      | "Sport"
  pets       | "Pets"
}

data Sale { towns: TownBits, size: Space, wanted: Wanted, is_color: Bool }
type Sales = List<Sale> where it.size <= 8
type AnySlot = Size where it < 5

test "Place all ads agrees with a plain model, raises no flag, and leaves nothing for next time" (
  placements: List<Placement>,
  pins: List<(PageIndex, AnySlot)>,
  sales: Sales,
) {
  var plan = confined(plan_of(placements))
  for (page, slot) in pins { plan.set_pinned(at(page, slot), true) }

  plan.add_page("News", :lead_left, true)
  for sale in sales {
    plan.add_item(Item {
      kind: :ad,
      title: "Item {plan.items.size + 1}",
      towns: towns_from(sale.towns),
      is_sold_in_color: sale.is_color,
      size: sale.size.shape,
      section: if sale.wanted == :anywhere { none } else { sale.wanted.section },
    })
  }

  after = place_all_ads(plan).after
  expect after == modeled(plan)
  flags = flags_of(plan)
  expect flags_of(after).all(flag => flags.has(flag))
  expect place_all_ads(after).after == after
}
