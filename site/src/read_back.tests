// No claim says what a view draws, so these read generated plans back from the page.
import json
import test_tabs { BrowserTab, css, open_tab }
import ./model { editions, random_plan }
import ./plan { Plan }

with test_tabs

fn tab_with(plan: Plan) -> BrowserTab {
  tab = open_tab("/")
  tab.store(:local, "plan", json.encode(plan))
  tab
}

test "each edition shows its own items and turn lines, and shares the pages that read the same" {
  plan = random_plan(each(0..16))
  tab = tab_with(plan)
  for page in 0..4 {
    expect tab.texts(css("#page-{page} .versions .towns")).map(text => text.replace(" ", ""))
      == model.versions(plan, page)
        .map(version => version.map(town => "ABCDE"[town..town + 1]).join(""))
  }

  plates = List.filled_by(4, page => model.plates(plan, page))
  common = List.filled_by(4, page => model.versions(plan, page).size).count(size => size == 1)
  expect tab.texts(css(".plate-count")) == plates.map(count => count.with_noun("plate", "plates"))
  expect tab.texts(css(".summary dt + dd"))[..2] == ["{plates.sum()}", "{common} of 4"]

  for town in editions {
    tab.click(plan.town_names[town])
    expect tab.texts(css(".page :is(.headline, .turn)"))
      == List.filled_by(4, page => model.printed(plan, page, town)).flatten()
  }
}

test "the list of flags names an item with a town just when it's wrong there" {
  plan = random_plan(each(0..16))
  tab = tab_with(plan)
  (titles, sentences) = (tab.texts(css(".problem h3")), tab.texts(css(".problem p")))
  expect tab.texts(css("#flags-figure dd"))[0] == "{titles.size}"
  for id, item in plan.items {
    var said = ""
    for index, title in titles {
      if title == item.title { said.add(sentences[index]) }
    }

    expect editions.filter(
      town => said.contains(plan.town_names[town]) or said.contains("all towns")
    ) == editions.filter(town => model.is_wrong(plan, id, item, town))
  }
}
