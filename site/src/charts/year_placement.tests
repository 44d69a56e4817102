const chart = Scale { top: 300, step: 100 }

fn growing(supply: [u8; 52]) -> Budget {
  Budget { demand: by_week(_ => 100), supply: by_week(week => Int(supply[week])) }
}

test "of two gaps that are close together, the worse one gets the callout" {
  var supply: [u8; 52] = [150; 52]
  (supply[20], supply[24], supply[25], supply[45]) = (50, 60, 10, 90)
  expect callouts(growing(supply), chart).map(it => it.week) == [25, 45]
}

test "a callout is left out if the lines couldn't be named beside it" {
  var supply: [u8; 52] = [150; 52]
  (supply[16], supply[37]) = (10, 50)
  expect callouts(growing(supply), chart).map(it => it.week) == [16]
}

test "any farm's callouts point at its gaps, and leave room to name the lines" (supply: [u8; 52]) {
  feed = growing(supply)
  placed = callouts(feed, chart)
  expect placed.all(it => it.gap.has(it.week))
  expect is_clear_of(placed, naming_week(feed, placed))
}

test "a callout is lifted off the lines, but not out of the chart, and points into its gap" {
  (grass, amount) = each((u8(150), 165), (u8(250), 255))
  var supply: [u8; 52] = [grass; 52]
  supply[25] = 40
  expect callouts(growing(supply), chart).map(it => (Int(it.amount), Int(it.points_to)))
    == [(amount, 70)]
}

type Ripple = Int where 0 <= it <= 5

test "a ripple along the floor of a gap doesn't move its callout" (ripples: [Ripple; 9]) {
  var supply: [u8; 52] = [150; 52]
  for i, ripple in ripples { supply[20 + i] = u8(40 + ripple) }
  expect callouts(growing(supply), chart).map(it => it.week) == [24]
}

test "an aside moves to where there's room, and is tight or left out if there's less" {
  scale = Scale { top: 100, step: 50 }
  notes = [(4, 13), (4, 12), (2, 13), (1, 50)].map(((reach, height)) => {
    upper = by_week(week => if (week - 22).abs() <= reach { 20 + height } else { 20 })
    aside(by_week(_ => 20), upper, scale, 20).map(it => (Int(it.week), it.is_tight))
  })

  expect notes == [some((22, false)), none, some((22, true)), none]
}

test "an aside is between its curves for all of its width" (
  lower: [u8; 52],
  upper: [u8; 52],
  lift: u8,
  near: Week,
) {
  (lows, highs) = (by_week(it => Int(lower[it])), by_week(it => Int(upper[it]) + 2 * Int(lift)))
  note = aside(lows, highs, Scale { top: 800, step: 200 }, near) else return
  (reach, half_height) = (if note.is_tight { 2 } else { 4 }, 52)
  for week in note.week - reach..=note.week + reach {
    expect lows[week] + half_height <= note.amount <= highs[week] - half_height
  }
}
