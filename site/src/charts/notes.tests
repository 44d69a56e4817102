import ../rules/curve { by_week }

fn growing(supply: [u8; 52]) -> Budget {
  Budget { demand: by_week(_ => 100), supply: by_week(week => Int(supply[week])) }
}

test "of two gaps that are close together, the worse one gets the callout" {
  var supply: [u8; 52] = [150; 52]
  (supply[20], supply[24], supply[25], supply[45]) = (50, 60, 10, 90)
  expect callouts(growing(supply)).map(it => it.week) == [25, 45]
}

test "a callout is left out if the lines couldn't be named beside it" {
  var supply: [u8; 52] = [150; 52]
  (supply[16], supply[37]) = (10, 50)
  expect callouts(growing(supply)).map(it => it.week) == [16]
}

test "any farm's callouts point at its gaps, and leave room to name the lines" (supply: [u8; 52]) {
  feed = growing(supply)
  placed = callouts(feed)
  expect placed.all(it => it.gap.has(it.week))
  expect is_clear_of(placed, naming_week(feed, placed))
}

type Ripple = Int where 0 <= it <= 5

test "a ripple along the floor of a gap doesn't move its callout" (ripples: [Ripple; 9]) {
  var supply: [u8; 52] = [150; 52]
  for i, ripple in ripples { supply[20 + i] = u8(40 + ripple) }
  expect callouts(growing(supply)).map(it => it.week) == [24]
}
