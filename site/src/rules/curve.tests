test "twelve equal months make a level year" (amount: u16) {
  expect from_months(List.filled(12, Grams(amount))).all(it => it == amount)
}

test "a month that's above both its neighbors is level, and none of it spills into them" {
  august = from_months([0, 0, 0, 0, 0, 0, 0, 700, 0, 0, 0, 0])
  expect august[29..36] == [0, 500, 700, 700, 700, 500, 0]
  expect august.count(it => it > 0) == 5
  expect peak(august) == 700
}

// The weeks from June 4 are centered 8.5 and 1.5 days before June's middle, and 5.5 after it.
fn june_between(may: Grams, june: Grams, july: Grams) -> List<Grams> {
  from_months([0, 0, 0, 0, may, june, july, 0, 0, 0, 0, 0])[22..25]
}

test "a month between its neighbors changes by half their difference" {
  expect june_between(400, 900, 1600) == [730, 870, 1010]
  expect june_between(1600, 900, 400) == [1070, 930, 790]
}

test "a month changes by no more than twice its smaller step" {
  expect june_between(870, 900, 9000) == [883, 897, 911]
  expect june_between(9000, 900, 870) == [917, 903, 889]
  expect june_between(900, 900, 9000) == [900, 900, 900]
}

test "December and January are neighbors" {
  winter = from_months([620, 930, 0, 0, 0, 0, 0, 0, 0, 0, 0, 310])
  expect [winter[50], winter[51], winter[0], winter[1]] == [350, 420, 500, 570]
}
