import test_tabs { BrowserTab }
import ../rules/farm { Farm, Flock }
import ../rules/helpers { level_paddock }
import ./chart_reading { Name, names_at, side_of, touching }
import ./steps { example_with, open_farm }

with test_tabs

const labels = ".year-chart .chart-label"

fn label(tab: BrowserTab, text: Str) -> Name {
  names_at(tab, labels).first_where(it => it.text == text) else panic("it isn't on the chart")
}

fn lines_through(tab: BrowserTab, text: Str) -> List<Text> {
  lines: List<Text> = ["growth", "demand"]
  name = label(tab, text)
  lines.filter(line => side_of(tab, line, name) == :through)
}

fn expect_clear(tab: BrowserTab) {
  spare = label(tab, "Grass to spare")
  expect side_of(tab, "growth", spare) == :above and side_of(tab, "demand", spare) == :below
  for other in names_at(tab, "{labels}:not(.aside)") {
    expect touching([other, spare.without_padding()]) == []
  }
}

test "on a desktop, with 300 ewes, the spare grass is named between the lines" {
  set_time_limit(120s)
  tab = example_with(300)
  for width in [1024, 1280, 1920] {
    tab.resize(width, 800)
    expect_clear(tab)
  }
}

test "on a phone, with 300 ewes, there's no room to name the spare grass" {
  set_time_limit(120s)
  tab = example_with(300)
  expect tab.is_visible("Grass to spare")
  tab.resize(360, 740)
  expect not tab.is_visible("Grass to spare")
}

test "where there's more spare grass, it's named between the lines on any screen" {
  set_time_limit(120s)
  tab = example_with(each(20, 220))
  for width in [320, 360, 520, 700, 940, 1280] {
    tab.resize(width, 800)
    expect_clear(tab)
  }
}

// The flock eats 10 kg a day and the paddock grows 60, except for a peak that sets the scale.
test "the spare grass is named above a small flock's own name" {
  set_time_limit(120s)
  var paddock = level_paddock("Ley", 1.0, 60.0)
  paddock.monthly_growth[5] = 180.0
  tab = open_farm(Farm {
    flock: Flock { ewes: 10, monthly_intake: [1.0; 12] },
    paddocks: [paddock],
  })

  expect_clear(tab)
}

test "on a phone, no line passes through the flock's name" {
  set_time_limit(120s)
  tab = example_with(220)
  tab.resize(360, 740)
  expect lines_through(tab, "Flock’s needs") == []
}

test "for any flock and screen, both lines' names are clear of the lines, and no labels touch" {
  set_time_limit(300s)
  ewes = each(20, 70, 150, 220, 300, 500)
  tab = example_with(ewes)
  var found = List<Text>()
  for width in [360, 520, 700, 930, 1024, 1280] {
    tab.resize(width, 800)
    for name in ["Grass grown", "Flock’s needs"] {
      found.extend(lines_through(tab, name).map(line => "{line} is through {name} at {width}"))
    }

    letters = names_at(tab, labels).map(it => it.without_padding())
    found.extend(touching(letters).map(it => "{it} at {width}"))
  }

  expect found == []
}
