import ./helpers { add, at, blank_plan, put }

test "an ad is offered to the towns that lack it, and a filler to those with a hole" {
  var plan = blank_plan(1)
  (ad, filler) = (add(edit plan, :ad, [1, 2, 4]), add(edit plan, :filler, []))
  put(edit plan, at(0, 0), [2], ad)
  expect likely_towns(plan, Piece { item: ad }, at(0, 1)) == [1, 4]
  expect likely_towns(plan, Piece { item: filler }, at(0, 0)) == [0, 1, 3, 4]
  expect towns_lacking(plan, Piece { item: filler }) == []

  put(edit plan, at(0, 0), [1, 4], ad)
  expect likely_towns(plan, Piece { item: ad }, at(0, 1)) == [1, 2, 4]
}
