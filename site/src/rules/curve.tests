test "twelve equal months make a level year" (amount: u16) {
  expect from_months(List.filled(12, Grams(amount))).all(it => it == amount)
}

test "a month's figure fades to nothing by the middle of the months beside it" {
  august = from_months([0, 0, 0, 0, 0, 0, 0, 3100, 0, 0, 0, 0])
  expect august[27..38] == [0, 300, 1000, 1700, 2400, 3100, 2400, 1700, 1000, 300, 0]
  expect august.count(it => it > 0) == 9
  expect peak(august) == 3100
}

test "December runs on into January" {
  december = from_months([0, 0, 0, 0, 0, 0, 0, 0, 0, 0, 0, 3100])
  expect [december[51], december[0], december[1], december[2]] == [2000, 1200, 500, 0]
}
