import test_tabs { BrowserTab, css }
import ../rules/farm { Farm, Flock }
import ../rules/helpers { level_paddock }
import ./chart_reading { lines_through, without_padding }
import ./steps { example_with, heights_at, open_farm }

with test_tabs

// How far down the window one of the year chart's lines is, at each pixel from `left` to `right`.
fn depths(tab: BrowserTab, line: Str, left: F64, right: F64) -> List<F64> {
  chart = tab.bounding_box(css(".year-chart svg"))
  heights =
    List.filled_by(52, week => heights_at(tab, css(".year-chart path.{line}"), week, 10_000)[0])
  var found = List<F64>(), x = left
  while x <= right {
    column = (x - chart.x) / chart.width * 52.0 - 0.5
    week = column.floor().to_int() else panic("no number")
    height = F64(heights[week]) + F64(heights[week + 1] - heights[week]) * (column - F64(week))
    found.push(chart.y + chart.height * (1.0 - height / 10_000.0))
    x += 1.0
  }

  found
}

fn expect_clear(tab: BrowserTab) {
  box = without_padding(tab.bounding_box(css(".aside")))
  expect depths(tab, "growth", box.x, box.x + box.width).all(it => it < box.y)
  expect depths(tab, "demand", box.x, box.x + box.width).all(it => it > box.y + box.height)
  expect not tab.bounding_boxes(css(".year-chart .chart-label:not(.aside)"))
    .any(it => it.overlaps(box))
}

test "on a desktop, with 300 ewes, the spare grass is named between the lines" {
  set_time_limit(120s)
  tab = example_with(300)
  for width in [1024, 1280, 1920] {
    tab.resize(width, 800)
    expect_clear(tab)
  }
}

test "on a phone, with 300 ewes, there's no room to name the spare grass" {
  set_time_limit(120s)
  tab = example_with(300)
  expect tab.is_visible("Grass to spare")
  tab.resize(360, 740)
  expect not tab.is_visible("Grass to spare")
}

test "where there's more spare grass, it's named between the lines on any screen" {
  set_time_limit(120s)
  tab = example_with(each(20, 220))
  for width in [320, 360, 520, 700, 940, 1280] {
    tab.resize(width, 800)
    expect_clear(tab)
  }
}

// The flock eats 10 kg a day and the paddock grows 60, except for a peak that sets the scale.
test "the spare grass is named above a small flock's own name" {
  set_time_limit(120s)
  var paddock = level_paddock("Ley", 1.0, 60.0)
  paddock.monthly_growth[5] = 180.0
  tab = open_farm(Farm {
    flock: Flock { ewes: 10, monthly_intake: [1.0; 12] },
    paddocks: [paddock],
  })

  expect_clear(tab)
}

test "on a phone, no line passes through the flock's name" {
  set_time_limit(120s)
  tab = example_with(220)
  tab.resize(360, 740)
  expect lines_through(tab, "Flock’s needs") == []
}

test "for any flock and screen, both lines' names are clear of the lines, and no labels touch" {
  set_time_limit(300s)
  ewes = each(20, 70, 150, 220, 300, 500)
  tab = example_with(ewes)
  var found = List<Text>()
  for width in [360, 520, 700, 930, 1024, 1280] {
    tab.resize(width, 800)
    for name in ["Grass grown", "Flock’s needs"] {
      found.extend(lines_through(tab, name).map(line => "{line} is through {name} at {width}"))
    }

    boxes = tab.bounding_boxes(css(".year-chart .chart-label")).map(without_padding)
    for i, box in boxes {
      if boxes[..i].any(it => it.overlaps(box)) { found.push("label {i} touches at {width}") }
    }
  }

  expect found == []
}
