expect whole_year.label() == "Jan 1 to Dec 31"
expect Stretch.spanning(30, 34).label() == "Jul 30 to Sep 2"
expect Stretch.spanning(8, 8).label() == "Feb 26 to Mar 4"

test "a stretch runs on over New Year" {
  winter = Stretch.spanning(50, 1)
  expect winter.weeks() == [50, 51, 0, 1]
  expect winter.label() == "Dec 17 to Jan 14"
}

test "a stretch lists just the weeks that it has" (stretch: Stretch, week: Week) {
  expect stretch.weeks().count(it => it == week) == if stretch.has(week) { 1 } else { 0 }
}

test "each month begins where the one before it ends" {
  var day = 0
  for month in Month.all {
    expect month.first_day == day
    day += month.days
  }

  expect day == days_in_year
}
