// An issue that's nearly finished, with a few mistakes to find and some plates to save.
import ./items { Item, Kind, Part, PartCount, Piece }
import ./plan { Plan, Spot }
import ./towns { Town, all_towns }

const ashby: Town = 0
const brackwell: Town = 1
const colne: Town = 2
const dunmore: Town = 3
const elstow: Town = 4

pub fn sample_plan() -> Plan {
  var plan = Plan("The Wend Valley Post", ["Ashby", "Brackwell", "Colne", "Dunmore", "Elstow"])
  add_sample_pages(edit plan)
  lay_out_news(edit plan)
  lay_out_towns(edit plan)
  lay_out_back_pages(edit plan)
  plan
}

fn add_sample_pages(edit plan: Plan) {
  plan.add_page("Front", :lead_left, is_color: true)
  plan.add_page("News", :lead_right, is_color: false)
  plan.add_page("News", :lead_left, is_color: true)
  plan.add_page("Your town", :boxes, is_color: false)
  plan.add_page("Business", :columns, is_color: false)
  plan.add_page("Comment", :lead_right, is_color: false)
  plan.add_page("What's on", :boxes, is_color: true)
  plan.add_page("Sport", :lead_left, is_color: true)
  for name in ["Lead", "Side", "Foot left", "Foot right"] {
    plan.set_pinned(spot_named(plan, 1, name), true)
  }

  plan.set_pinned(spot_named(plan, 8, "Lead"), true)
}

fn lay_out_news(edit plan: Plan) {
  railway = run(edit plan, 1, "Lead", :story, "Valley line to reopen after 58 years", parts: 2)
  place(edit plan, 6, "Lead", railway, all_towns, part: 1)
  run(edit plan, 1, "Side", :story, "Hospital keeps its night unit")
  run(edit plan, 1, "Foot left", :story, "Snow due by Sunday")
  run(edit plan, 1, "Foot right", :ad, "Harlow Savings")

  run(edit plan, 2, "Lead", :story, "Council tax to rise by 4.9%")
  run(edit plan, 2, "Side", :story, "Bypass inquiry opens", [ashby, brackwell])
  run(edit plan, 2, "Side", :story, "Ferry fares frozen", [colne, dunmore, elstow])
  run(edit plan, 2, "Foot left", :story, "Bin days change")
  run(edit plan, 2, "Foot right", :ad, "Wend Water")

  run(edit plan, 3, "Lead", :story, "Otters return to the Wend")
  run(edit plan, 3, "Side", :story, "Twins turn 100")
  run(edit plan, 3, "Foot left", :story, "Lost ring found in a leek")
  run(edit plan, 3, "Foot right", :filler, "Subscribe and save")
  run(edit plan, 3, "Foot right", :ad, "Pike's Bakery", [ashby])
}

fn lay_out_towns(edit plan: Plan) {
  run(edit plan, 4, "Top left", :story, "Lido saved", [ashby])
  run(edit plan, 4, "Top left", :story, "New head at school", [brackwell])
  run(edit plan, 4, "Top left", :story, "Market moves", [dunmore])
  run(edit plan, 4, "Top left", :story, "Bells ring again", [elstow])
  run(edit plan, 4, "Top right", :story, "Parish notes")
  run(edit plan, 4, "Middle left", :story, "Planning notices")
  run(edit plan, 4, "Middle right", :ad, "Lowe Opticians")
  run(edit plan, 4, "Banner", :ad, "Valley Buses")

  // The first mistake is that this story's ending hasn't been placed.
  run(edit plan, 4, "Top left", :story, "Mill flats approved", [colne], parts: 2)

  run(edit plan, 5, "Left", :story, "Cider firm doubles its orchards")
  run(edit plan, 5, "Center", :story, "Quarry jobs at risk", [ashby, brackwell])
  run(edit plan, 5, "Center", :story, "Boatyard wins order", [colne, dunmore, elstow])
  run(edit plan, 5, "Right", :story, "Lamb prices hold")
  run(edit plan, 5, "Foot left", :story, "Apprentice of the year")
  run(edit plan, 5, "Foot right", :ad, "Marsh & Co")
}

fn lay_out_back_pages(edit plan: Plan) {
  run(edit plan, 6, "Side", :story, "Your letters")
  run(edit plan, 6, "Foot left", :filler, "Fifty years ago")
  run(edit plan, 6, "Foot right", :ad, "Regal Cinema")

  run(edit plan, 7, "Top left", :story, "Panto review")
  run(edit plan, 7, "Top right", :story, "The week ahead")
  run(edit plan, 7, "Middle left", :story, "Walk of the week")
  run(edit plan, 7, "Banner", :ad, "Winter Fair")
  run(edit plan, 7, "Middle right", :filler, "Crossword")

  // The second is that this ad was sold for Dunmore too.
  garage = plan.add_item(Item { kind: :ad, title: "Dray's Garage", towns: [colne, dunmore] })
  place(edit plan, 7, "Middle right", garage, [colne])

  run(edit plan, 8, "Lead", :story, "Ashby win the derby", [ashby, brackwell, colne])
  run(edit plan, 8, "Lead", :story, "Rowers take the cup", [dunmore, elstow])
  run(edit plan, 8, "Side", :story, "Results and tables")
  run(edit plan, 8, "Foot right", :ad, "Tate Sports")

  // The third is that Elstow gets this story twice.
  run(edit plan, 8, "Foot left", :story, "Darts final", [ashby, brackwell, colne, dunmore])
  fun_run = run(edit plan, 8, "Foot left", :story, "Fun run record", [elstow])
  place(edit plan, 7, "Middle right", fun_run, [elstow])
}

// Adds an item, and puts its start in a slot for all of its towns.
fn run(
  edit plan: Plan,
  page_number: Int,
  slot_name: Str,
  kind: Kind,
  title: Str,
  towns: [Town] = all_towns,
  parts: PartCount = 1,
) -> ignorable Int {
  id = plan.add_item(Item { kind, title, towns, parts })
  place(edit plan, page_number, slot_name, id, towns)
  id
}

fn place(
  edit plan: Plan,
  page_number: Int,
  slot_name: Str,
  item: Int,
  towns: [Town],
  part: Part = 0,
) {
  plan.assign(spot_named(plan, page_number, slot_name), towns, Piece { item, part })
}

fn spot_named(plan: Plan, page_number: Int, slot_name: Str) -> Spot {
  frames = plan.pages[page_number - 1].layout.frames()
  slot = frames.find_where(frame => frame.name == slot_name) else panic("the layout has that slot")
  Spot { page: page_number - 1, slot }
}
