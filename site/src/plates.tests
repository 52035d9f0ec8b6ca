import ./model { Placement, plan_of }

data Row { set: Text, page: Int, section: Text, ink: Text, editions: Text }

Row is csv.Csv {
  set as "Set"
  page as "Page"
  section as "Section"
  ink as "Ink"
  editions as "Editions"
}

test "the order has a row for each ink of each version of each page" (placements: List<Placement>) {
  plan = plan_of(placements)
  var expected = List<Row>()
  for index, page in plan.pages {
    for version, towns in model.versions(plan, index) {
      editions = towns.map(town => plan.town_names[town]).join(", ")
      for ink in model.inks(plan, index) {
        set = "P{index + 1}-{version + 1}"
        expected.push(Row { set, page: index + 1, section: page.section, ink, editions })
      }
    }
  }

  expect csv.decode<Row>(plate_order(plan), ',') == expected
}

test "names with commas and quotes stay in their columns, and none is a formula" {
  var plan = plan_of([])
  plan.town_names[0] = "=Ash"
  plan.set_up_page(0, `Arts, "Books"`, :boxes, false)
  first = csv.decode<Row>(plate_order(plan), ',')[0]
  expect (first.section, first.editions) == (`Arts, "Books"`, "'=Ash, Bay, Cam, Dee, Ely")
}
