import ./sample { sample_plan }
import ./sheet { read_sheet }

fn ads_in(rows: Str) -> List<Item> {
  sheet = read_sheet("Advertiser,Towns,Size,Section,Color\n{rows}")
  :accepted(bookings) = check_sheet(sample_plan(), sheet) else panic("the sheet is accepted")
  bookings.ads.values()
}

test "a row's details are read whatever their case and spacing, and blank ones mean none" {
  expect ads_in("Oak Vets, ALL ,Full\u{a0} Page,Pets,YES\nKiln,elstow ; Ashby;ELSTOW;, , ,No") == [
    Item {
      kind: :ad,
      title: "Oak Vets",
      towns: [0, 1, 2, 3, 4],
      is_sold_in_color: true,
      size: :full,
      section: "Pets",
    },
    Item { kind: :ad, title: "Kiln", towns: [0, 4] },
  ]
}

test "each of the five sizes is known by its name" {
  sizes = ads_in("A,All,large\nB,All,column\nC,All,box\nD,All,strip\nE,All,full page")
  expect sizes.filter_map(ad => ad.size) == [:large, :column, :box, :strip, :full]
}

test "an advertiser's rows make one ad, with its first row's place, spelling and details" {
  expect ads_in("Oak,Elstow,box,News,yes\nKiln,Ashby\nKILN,Colne\n oak ,Colne;Ashby;Colne") == [
    Item {
      kind: :ad,
      title: "Oak",
      towns: [0, 2, 4],
      is_sold_in_color: true,
      size: :box,
      section: "News",
    },
    Item { kind: :ad, title: "Kiln", towns: [0, 2] },
  ]
}

test "another spelling doesn't differ, nor does no from a blank color" {
  expect ads_in("Oak,Ashby,full page,Your town,\nOak,Colne,FULL  page,your TOWN,No")
    == [Item { kind: :ad, title: "Oak", towns: [0, 2], size: :full, section: "Your town" }]
}

test "towns go by the names that they have now" {
  var plan = sample_plan()
  plan.town_names[2] = "Long Ash"
  expect check_sheet(plan, read_sheet("Advertiser,Towns\nKiln,Colne")) is :refused(_)
  expect check_sheet(plan, read_sheet("Advertiser,Towns\nKiln,long  ash")) is :accepted(bookings)
    and bookings.ads.values()[0].towns == [2]
}
