import ./helpers { level_forage }

test "a perennial waits and then grows thinly in its sowing year, but not in a settled one" {
  ley = level_forage("Ley", 40)
  expect ley.sowing_year()[13..25] == [20_000, 0, 0, 0, 0, 0, 0, 0, 0, 0, 0, 20_000]
  expect ley.settled_year().all(it => it == 40_000)
}

test "an annual waits every year" {
  turnips = Forage { ..level_forage("Turnips", 40), years: 1 }
  expect turnips.settled_year().count(it => it == 0) == 10
}

test "each band of lifespan and of rest ends where its label says" {
  ley = level_forage("Ley", 40)
  expect [1, 2, 4, 5].map(years => Forage { ..ley, years }.lifespan())
    == [:annual, :short, :short, :long]
  expect [3, 4, 5, 6].map(weeks => Forage { ..ley, rest_weeks: weeks }.rest())
    == [:short, :medium, :medium, :long]
  expect Forage { ..ley, rest_weeks: none }.rest() == :grazed_once
}
