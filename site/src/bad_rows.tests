import ./bookings { check_sheet }
import ./sample { sample_plan }
import ./sheet { read_sheet }
import ./towns { all_towns }

fn mistakes_in(rows: Str) -> List<(Int, List<Mistake>)> {
  sheet = read_sheet("Advertiser,Towns,Size,Section,Color\n{rows}")
  :refused(bad_rows) = check_sheet(sample_plan(), sheet) else return []
  bad_rows.map(row => (row.number, row.mistakes))
}

test "a bad row has every reason, and doesn't hide a later one" {
  expect mistakes_in("bin  DAYS change,Ely;Ashby;All,full,,y\nOak Vets,All\n,;") == [
    (
      2,
      [
        :belongs_to(:story),
        :unknown_town("Ely"),
        :unknown_town("All"),
        :unknown_size("full"),
        :unknown_color("y"),
      ],
    ),
    (4, [:no_name, :no_town]),
  ]
}

test "a town repeats the first row that had it, even a bad one, but a blank name repeats nothing" {
  expect mistakes_in("Kiln,Colne;Ely\nKILN,Ashby;Colne\nkiln ,All\nKiln,Elstow\n,All\n,All") == [
    (2, [:unknown_town("Ely")]),
    (3, [:repeats(2, 2)]),
    (4, [:repeats(0, 3), :repeats(2, 2)]),
    (5, [:repeats(4, 4)]),
    (6, [:no_name]),
    (7, [:no_name]),
  ]
}

test "a later row is checked for every other mistake" {
  expect mistakes_in("Kiln,Ashby\nKiln,Ely,half,,red\nCrossword,Ashby\nCrossword,Ashby") == [
    (3, [:unknown_town("Ely"), :unknown_size("half"), :unknown_color("red")]),
    (4, [:belongs_to(:filler)]),
    (5, [:repeats(0, 4), :belongs_to(:filler)]),
  ]
}

test "a later row can't fill in a detail that its ad would lose" {
  expect mistakes_in("Oak,Ashby,box,News,yes\nOak,Colne,strip,Sport,no\nOak,Elstow,box,News,yes")
    == [(3, [:differs(:size, 2), :differs(:section, 2), :differs(:color, 2)])]
  expect mistakes_in("Oak,Ashby\nOak,Colne,box\nOak,Dunmore,,News\nOak,Elstow,,,yes")
    == [(3, [:differs(:size, 2)]), (4, [:differs(:section, 2)]), (5, [:differs(:color, 2)])]
}

test "a first row's unknown size or color doesn't make a later row bad" {
  expect mistakes_in("Oak,Ashby,bx,,y\nOak,Colne,box,,yes")
    == [(2, [:unknown_size("bx"), :unknown_color("y")])]
}

table Name  | cell: Str   | advertiser: Int {
  oak       | "Oak Vets"  | 1
  respelled | "oak  VETS" | 1
  kiln      | "Kiln"      | 2
}

table Towns | cell: Str {
  ashby     | "Ashby"
  colne     | "Colne"
  elstow    | "Elstow"
  pair      | "Brackwell;Colne"
  every_one | "All"
}

table Details | size: Str | section: Str | color: Str {
  blank       | ""        | ""           | ""
  box         | "box"     | "News"       | ""
  color_box   | "box"     | ""           | "yes"
  strip       | "strip"   | "Sport"      | "no"
}

data Sold { name: Name, towns: Towns, details: Details }

fn Sold.has(self, town: Town) -> Bool {
  @towns == :every_one
    or @towns.cell.contains(["Ashby", "Brackwell", "Colne", "Dunmore", "Elstow"][town])
}

fn modeled_mistakes(rows: [Sold], index: Int) -> List<Mistake> {
  row = rows[index]
  var mistakes = List<Mistake>()
  for town in all_towns.filter(town => row.has(town)) {
    earlier = rows[..index].find_where(
      other => other.name.advertiser == row.name.advertiser and other.has(town)
    )
    if earlier is some(at) { mistakes.push(:repeats(town, at + 2)) }
  }

  first = rows[..index].find_where(other => other.name.advertiser == row.name.advertiser)
    else return mistakes
  (ours, theirs) = (row.details, rows[first].details)
  if ours.size != "" and ours.size != theirs.size { mistakes.push(:differs(:size, first + 2)) }
  if ours.section != "" and ours.section != theirs.section {
    mistakes.push(:differs(:section, first + 2))
  }

  if ours.color != "" and (ours.color == "yes") != (theirs.color == "yes") {
    mistakes.push(:differs(:color, first + 2))
  }

  mistakes
}

test "the clashes between an advertiser's rows agree with a plain model" (rows: List<Sold>) {
  lines = rows.map(
    row => "{row.name.cell},{row.towns.cell},{row.details.size},{row.details.section},{row.details.color}"
  )
  expected = List.filled_by(rows.size, index => (index + 2, modeled_mistakes(rows, index)))
  expect mistakes_in(lines.join("\n"))
    == expected.filter(((_, mistakes)) => not mistakes.is_empty())
}
