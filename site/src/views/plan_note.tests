// How the results, trials and the best bet count her plan.
import test_tabs { BrowserTab, css, in_row, open_tab }
import ../rules/farm { Farm, Flock, Paddock }
import ../rules/helpers { half_fed_farm, level_farm, level_paddock, plan_of, stocked_with }
import ./steps { heights_at, open_plan, plan_hay }

with test_tabs

const herbal_ley = plan_of([("Top Bank", :herbal_ley, 1)])

const counts_plan =
  "These charts and figures count your plan, with every other paddock’s sowing settled."

fn advice(tab: BrowserTab) -> List<Text> { tab.texts(css(".best-bet :is(p, button)")) }

test "the best bet fills what the plan leaves, from an unplanned paddock" {
  set_time_limit(120s)
  tab = open_plan(herbal_ley)
  expect tab.texts(css(".shortfall")) == [
    "You’re 16 tonnes short then, which is 20.1 days of hay. Your settled plan leaves 4.1 days.",
  ]
  expect tab.count(css(".result")) == 27
  expect advice(tab) == [
    "Best bet: Prairie brome in Quarry Piece. It would save 3.1 days of the hay that your plan leaves, in a settled year. Counting every week, it’s +12.5 days of grazing in the sowing year, and +18 days in a settled one. Over its whole life, it saves 16.6 days a year. Tall fescue in Church Field would save more in these weeks, 4.1 days, but 11.6 days a year over its life.",
    "Try it",
  ]
  tab.click("Go to your plan")
  expect tab.is_focused(css("#plan-title"))
}

test "the winter's best bet takes off the settled plan just what it promised" {
  set_time_limit(120s)
  tab = open_plan(herbal_ley)
  tab.click("Nov 5 to Mar 11")
  expect tab.has_text(css(".best-bet"), "Fodder beet in Quarry Piece. It would save 55.1 days")
  expect tab.has_text(css(".best-bet"), "+51.5 days in a settled one")
  expect plan_hay(tab)[5] == "59.2"
  tab.click("Try it")
  tab.click("Add to plan")
  expect (plan_hay(tab)[0], plan_hay(tab)[5]) == ("50.3", "7.7")
}

test "a result, its trial and the paddock table count the plan, and say so" {
  set_time_limit(120s)
  tab = open_plan(herbal_ley)
  tab.type("Sown in", "Church Field")
  expect tab.texts(css(".plan-note")) == [counts_plan]
  expect tab.texts(css(".result:has([aria-label='Try Herbal ley']) dd"))
    == ["+4.1 days", "+0.6 days", "+4.3 days"]
  tab.click("Try Herbal ley")
  expect tab.texts(css(".trial .plan-note")) == [counts_plan] and tab.count(css(".rows-note")) == 1
  expect tab.texts(css(".years h3")) == ["The sowing year +0.6 days", "A settled year +4.3 days"]
  expect tab.has_text(css(".settled .caption"), "Hay falls from 59.2 to 54.9 days.")
  expect tab.texts(css(".settled .chart-label.old_sward")) == ["Before"]
  expect tab.has_text(css(".settled .spare"), "against 63.4 tonnes before.")
  expect tab.texts(css(".trial tbody tr:has(.row-link)"))[..3] == [
    "Top Bank Suits it +16 days +11.6 days +18.5 days +67.1 days",
    "Quarry Piece Suits it +4.1 days +1.8 days +4.3 days +14.7 days",
    "Church Field Suits it +4.1 days +0.6 days +4.3 days +13.5 days",
  ]
}

test "a planned paddock is tried from its old sward" {
  set_time_limit(120s)
  tab = open_plan(plan_of([("Top Bank", :herbal_ley, 3)]))
  expect tab.texts(in_row("Lucerne", css("dd"))) == ["+18.7 days", "−4.5 days", "+9.9 days"]
  expect tab.texts(css(".plan-note")) == [
    "{counts_plan} They’re against Top Bank’s old sward, and not the Herbal ley that’s planned for it.",
  ]
}

test "a trial starts from Now, or from Before if it counts another paddock's sowing" {
  set_time_limit(120s)
  tab = open_plan(herbal_ley)
  tab.click("Try Lucerne")
  for (paddock, name, hay, spare) in [
    ("Top Bank", "Now", "Hay falls from 77.7 to 67.8 days.", "against 45.1 tonnes now."),
    ("Quarry Piece", "Before", "Hay rises from 59.2 to 63.6 days.", "against 63.4 tonnes before."),
  ] {
    tab.type("Try it in", paddock)
    expect tab.texts(css(".settled .chart-label.old_sward")) == [name]
    expect tab.has_text(css(".settled .caption"), hay)
    expect tab.has_text(css(".settled .spare"), spare)
  }
}

// Bog grows 60 kg a day now, and none in August under kale. So Bank would have to grow all 140.
test "a small chart's gap is the one that the other paddocks' sowings leave" {
  set_time_limit(120s)
  tab = open_plan(plan_of([("Bog", :kale, 5)]), farm: level_farm())
  expect heights_at(tab, in_row("Timothy", css("path.gap")), 32, 200) == [140, 40]
}

test "there's no best bet if the settled plan leaves no hay in her weeks" {
  set_time_limit(120s)
  tab = open_plan(plan_of([("Top Bank", :herbal_ley, 1), ("Church Field", :herbal_ley, 2)]))
  expect tab.has_text(css(".shortfall"), "20.1 days of hay. Your settled plan leaves none.")
  expect advice(tab) == ["Your settled plan leaves no hay in these weeks, so there’s no best bet."]
}

test "there's no best bet if every paddock is planned" {
  set_time_limit(120s)
  tab = open_plan(plan_of([("Ley", :kale, 2)]), farm: half_fed_farm())
  expect advice(tab) == ["Every paddock is planned, so there’s no best bet."]
}

test "she's told that her weeks need no hay, even if every paddock is planned too" {
  set_time_limit(120s)
  tab = open_plan(plan_of([("Ley", :herbal_ley, 1)]), farm: half_fed_farm())
  tab.click("All year")
  expect tab.has_text(css(".shortfall"), "Your settled plan leaves 85.8 days.")
  expect advice(tab) == ["Every paddock is planned, so there’s no best bet."]
  tab.type("First week", "Jul 2")
  tab.type("Last week", "Sep 9")
  expect advice(tab) == ["Your settled plan leaves no hay in these weeks, so there’s no best bet."]
}

// Fifty ewes eat 70 kg a day. With Bog bare, Bank's 40 leave three days of hay a week.
test "weeks that only the plan makes hungry get a best bet" {
  set_time_limit(120s)
  tab = open_plan(plan_of([("Bog", :kale, 1)]), farm: stocked_with(50))
  tab.type("First week", "Aug 13")
  tab.type("Last week", "Aug 19")
  expect tab.texts(css(".shortfall"))
    == ["Without your plan, you need no hay then. Your settled plan leaves 3 days."]
  expect tab.has_text(css(".best-bet"), " in Bank. It would save ")
}

test "a planned paddock isn't advised, even if it's the only one worth reseeding" {
  set_time_limit(120s)
  paddocks: List<Paddock> = [level_paddock("Lush", 2.0, 150.0), level_paddock("Poor", 2.0, 1.0)]
  farm = Farm { flock: Flock { ewes: 1000, monthly_intake: [1.4; 12] }, paddocks }
  expect advice(open_plan(plan_of([("Poor", :winter_vetch, 5)]), farm: farm)) == [
    "With your plan, none of these would help in an unplanned paddock that suits it, without costing more days than it saves.",
  ]
}

fn as_entered(tab: BrowserTab) -> (List<Text>, Text?, Set<Text>) {
  (
    tab.texts(css(":is(.headline, .year-chart, .week-picker, .option)")),
    tab.attribute(css(".year-chart path.growth"), "d"),
    Set.of(tab.texts(css(".result h3"))),
  )
}

test "the headline, the gaps, what's listed and the counts ignore the plan" {
  set_time_limit(120s)
  planned = open_plan(plan_of([("Water Meadow", :kale, 1), ("Long Acre", :lucerne, 1)]))
  unplanned = open_tab("/", browser: "phone")
  expect unplanned.count(css(":is(.plan-note, .plan-year)")) == 0
  expect as_entered(planned) == as_entered(unplanned)
  for tab in [planned, unplanned] { tab.click("Nov 5 to Mar 11") }
  expect as_entered(planned) == as_entered(unplanned)
}
