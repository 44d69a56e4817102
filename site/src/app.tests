import test_tabs { css, open_tab }
import ./rules/catalog { Entry }
import ./rules/farm { Farm, Flock }
import ./rules/helpers { level_farm, level_paddock, plan_of, stocked_with }
import ./views/chart_reading { heights_at }
import ./views/steps {
  brush_weeks, figures, open_farm, open_plan, pin_two, pins, plan_hay, sowings, story,
}

with test_tabs

test "the first visit tells the story of an example farm" {
  tab = open_tab("/")
  expect tab.is_visible("The grass runs short twice a year")
  expect tab.texts(css(".callout"))
    == ["57.6 days of hay Nov 5 to Mar 11", "20.1 days of hay Jul 2 to Sep 9"]
  expect tab.texts(css("mark")) == ["77.7 days of hay"]
  expect tab.texts(css(".year-chart .gridline")) == ["500", "1,000", "1,500 kg a day"]
}

test "README.md's example runs as it's shown" {
  set_time_limit(120s)
  tab = open_tab("/")
  expect story(tab) == "A flock of 220 ewes on 27 ha needs 77.7 days of hay a year."
  tab.click("Jul 2 to Sep 9")
  expect tab.has_text(css(".shortfall"), "which is 20.1 days of hay.")
  expect tab.count(css(".result")) == 27
  tab.click(css(".option-name", text: "4 to 5 weeks"))
  expect tab.count(css(".result")) == 14
  expect tab.has_text(css(".best-bet"), "Best bet: Herbal ley in Top Bank. It would save 16 days")
  tab.click("Try it")
  expect tab.texts(css(".years h3")) == ["The sowing year +11.6 days", "A settled year +18.5 days"]
  expect tab.has_text(css(".settled .caption"), "Hay falls from 77.7 to 59.2 days.")
  tab.click("Add to plan")
  tab.click("See the plan")
  expect sowings(tab) == ["Top Bank, Herbal ley, 1, Apr 9"]
  expect plan_hay(tab)[..5] == ["65.6", "60.7", "59.2", "59.2", "64.6"]
  expect tab.is_visible("The five years save 79.2 days of hay in all.")
}

test "the example's year chart names both its lines, and its spare grass" {
  expect open_tab("/").texts(css(".year-chart .chart-label:not(.callout, .chosen-dates)"))
    == ["Grass grown", "Flock’s needs", "Grass to spare"]
}

test "an August with no growth is fed on hay" {
  var paddock = level_paddock("Ley", 10.0, 40.0)
  paddock.monthly_growth[7] = 0.0
  tab = open_farm(Farm {
    flock: Flock { ewes: 100, monthly_intake: [2.0; 12] },
    paddocks: [paddock],
  })

  expect tab.texts(css("mark")) == ["27 days of hay"]
  expect tab.texts(css(".callout")) == ["27 days of hay Jul 30 to Sep 2"]
}

test "a flock that's away all winter needs no hay while it's gone" {
  var paddock = level_paddock("Ley", 10.0, 0.0)
  paddock.monthly_growth = [0, 0, 10, 40, 40, 40, 40, 40, 40, 40, 10, 0]
  flock = Flock { ewes: 100, monthly_intake: [0, 0, 2, 2, 2, 2, 2, 2, 2, 2, 2, 0] }
  tab = open_farm(Farm { flock, paddocks: [paddock] })
  tab.type("First week", "Dec 3")
  tab.type("Last week", "Feb 25")
  expect tab.texts(css(".shortfall")) == ["You need no hay then, so there are no days to gain."]
  expect tab.texts(css("mark")) == ["34.2 days of hay"]
  expect tab.texts(css(".callout"))
    == ["17.6 days of hay Feb 26 to Mar 25", "16.6 days of hay Nov 5 to Dec 2"]
}

test "a farm that has enough in August opens on its worst gap" {
  var paddock = level_paddock("Ley", 2.0, 100.0)
  paddock.monthly_growth[1] = 60.0
  paddock.monthly_growth[10] = 0.0
  tab = open_farm(Farm { ..level_farm(), paddocks: [paddock] })
  expect tab.is_visible("The grass runs short twice a year")
  expect tab.texts(css(".chosen-dates")) == ["Oct 29 to Dec 2"]
}

test "the year chart shades the space between the grass and the flock's needs" {
  tab = open_farm(level_farm())
  expect tab.texts(css(".year-chart .gridline")).last() == "200 kg a day"
  expect heights_at(tab, css(".year-chart path.growth"), 30, 200) == [100]
  expect heights_at(tab, css(".year-chart path.demand"), 30, 200) == [140]
  expect heights_at(tab, css(".year-chart path.gap"), 30, 200) == [140, 100]
  expect heights_at(tab, css(".year-chart path.spare"), 30, 200) == [140, 140]
}

// The flock eats 1,400 kg a day, and the farm grows 100.
test "an overstocked flock's needs are within the year chart, and both of a trial's" {
  tab = open_farm(stocked_with(1000))
  expect tab.texts(css(".year-chart .gridline")).last() == "2,000 kg a day"
  expect heights_at(tab, css(".year-chart path.demand"), 30, 2000) == [1400]
  tab.click("Try Lucerne")
  for year in [".sowing", ".settled"] {
    expect tab.texts(css("{year} .gridline")).last() == "1,500 kg a day"
    expect heights_at(tab, css("{year} path.demand"), 30, 1500) == [1400]
  }
}

test "the smallest and the largest figures that the forms allow can be tried" {
  flock = each(
    Flock { ewes: 1, monthly_intake: [0.0; 12] },
    Flock { ewes: 100_000, monthly_intake: [10.0; 12] },
  )
  paddock = each(level_paddock("Yard", 0.1, 0.0), level_paddock("Range", 10_000.0, 200.0))
  tab = open_farm(Farm { flock, paddocks: [paddock] })
  is_starving = flock.ewes > 1 and paddock.name == "Yard"
  expect story(tab).ends_with(if is_starving { "364 days of hay a year." } else { "no hay." })
  tab.click("Try Kale")
  expect tab.count(css(".years .caption")) == 2
}

test "the page, a trial and a form all fit a phone" {
  tab = open_tab("/")
  tab.resize(360, 740)
  expect not tab.overflows_horizontally(css("html"))
  for opener in ["Try Lucerne", "Edit Top Bank"] {
    tab.click(opener)
    expect not tab.overflows_horizontally(css("dialog[open]"))
    tab.press("escape")
  }
}

test "nothing that she does at random breaks the page" {
  set_time_limit(120s)
  open_tab("/").run_random_steps(60)
}

test "nothing that she does at random breaks a page that has a plan" {
  set_time_limit(120s)
  open_plan(plan_of([("Top Bank", :herbal_ley, 1), ("Long Acre", :kale, 3)])).run_random_steps(60)
}

test "nothing that she does at random breaks a page that has pins" {
  set_time_limit(120s)
  pin_two(open_tab("/")).run_random_steps(60)
}

// Range alone feeds the flock twice over. Kale leaves it bare for most of the year.
test "the smallest and the largest paddocks that the forms allow can be pinned together" {
  set_time_limit(120s)
  tab = open_farm(Farm {
    flock: Flock { ewes: 100_000, monthly_intake: [10.0; 12] },
    paddocks: [level_paddock("Yard", 0.1, 0.0), level_paddock("Range", 10_000.0, 200.0)],
  })

  tab.click("Pin Kale")
  tab.type("Sown in", "Range")
  tab.click("Pin Kale")
  as_result = figures(tab, ".result:has([aria-label='Try Kale'])")[0]
  tab.type("Sown in", "Yard")
  expect pins(tab) == ["Kale in Yard: 0, 0, 0", "Kale in Range: {as_result}"]
  expect as_result.starts_with("−")
}

test "the smallest and the largest figures that the forms allow can be planned" {
  set_time_limit(120s)
  flock = each(
    Flock { ewes: 1, monthly_intake: [0.0; 12] },
    Flock { ewes: 100_000, monthly_intake: [10.0; 12] },
  )
  paddock = each(level_paddock("Yard", 0.1, 0.0), level_paddock("Range", 10_000.0, 200.0))
  farm = Farm { flock, paddocks: [paddock] }
  hay = plan_hay(open_plan(plan_of([(paddock.id, :fodder_beet, 5)]), farm: farm))
  is_starving = flock.ewes > 1 and paddock.name == "Yard"
  expect hay.size == 6 and hay[0] == if is_starving { "364" } else { "0" }
}

test "the last of sixty sowings can be reached and moved" {
  set_time_limit(120s)
  paddocks = List.filled_by(60, i => level_paddock("Strip {i}", 1.0, 20.0))
  plan = plan_of(paddocks.map(it => (it.id, Entry.kale, 2)))
  tab = open_plan(plan, farm: Farm { ..stocked_with(1000), paddocks })
  tab.scroll_by(css(".sowings"), 0.0, 9000.0)
  tab.type("Year for Strip 59", "Year 1")
  tab.scroll_by(css(".sowings"), 0.0, -9000.0)
  expect tab.texts(css(".sowings strong"))[..2] == ["Strip 59", "Strip 0"]
}

test "the poorest of sixty paddocks is the best bet" {
  paddocks =
    List.filled_by(60, i => level_paddock("Strip {i}", 1.0, if i == 41 { 2.0 } else { 20.0 }))
  tab = open_farm(Farm { flock: Flock { ewes: 1000, monthly_intake: [1.4; 12] }, paddocks })
  for last in 31..41 { brush_weeks(tab, 30, last) }
  expect tab.has_text(css(".best-bet strong"), "in Strip 41.")
}
