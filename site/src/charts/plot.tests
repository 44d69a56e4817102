import ../rules/curve { by_week }

const plot = Plot { scale: Scale { top: 100, step: 50 } }

test "a line begins at the plot's first week" {
  line = Plot { ..plot, first_week: 26 }.line(by_week(week => week))
  expect line.starts_with("M0.00,74.00 0.50,74.00 1.50,73.00 ")
  expect line.ends_with(" 51.50,75.00 52.00,75.00")
}

test "a band opens and closes just where its curves cross" {
  band = plot.band(Band {
    lower: by_week(_ => 10),
    upper: by_week(week => if week == 5 { 40 } else { 0 }),
  })

  expect band.contains("4.50,90.00 4.75,90.00 5.50,60.00 6.25,90.00 6.50,90.00")
  expect not band.contains(",100.00")
}

test "a stretch is split only where it meets the plot's edge" {
  winter = Stretch.spanning(39, 12)
  expect plot.spans(winter) == [Span { left: 75.0, width: 25.0 }, Span { left: 0.0, width: 25.0 }]
  expect Plot { ..plot, first_week: 26 }.spans(winter) == [Span { left: 25.0, width: 50.0 }]
}
