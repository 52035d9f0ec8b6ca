import ./flags { flags_of }
import ./versions { Cost, cost_of, versions_of }

test "the sample has the versions and the three mistakes that it's meant to" {
  plan = sample_plan()
  expect plan.pages.map(page => versions_of(plan, page).size) == [1, 2, 2, 5, 2, 1, 3, 3]
  expect cost_of(plan) == Cost { plates: 4 + 2 + 8 + 5 + 2 + 1 + 12 + 12, local_pages: 6 }
  expect flags_of(plan).map(flag => (flag.town, flag.fault))
    == [(colne, :lacks(1)), (dunmore, :missing), (elstow, :repeated(0))]
}
