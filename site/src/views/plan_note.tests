// How the results and trials count her plan.
import test_tabs { BrowserTab, css, in_row, open_tab }
import ../rules/helpers { level_farm, plan_of }
import ./chart_reading { heights_at }
import ./steps { open_plan }

with test_tabs

const herbal_ley = plan_of([("Top Bank", :herbal_ley, 1)])

const counts_plan =
  "These charts and figures count your plan, with every other paddock’s sowing settled."

test "a result, its trial and the paddock table count the plan, and say so" {
  set_time_limit(120s)
  tab = open_plan(herbal_ley)
  tab.type("Sown in", "Church Field")
  expect tab.texts(css(".plan-note")) == [counts_plan]
  expect tab.texts(css(".result:has([aria-label='Try Herbal ley']) dd"))
    == ["+4.1 days", "+0.6 days", "+4.3 days"]
  tab.click("Try Herbal ley")
  expect tab.texts(css(".trial .plan-note")) == [counts_plan] and tab.count(css(".rows-note")) == 1
  expect tab.texts(css(".years h3")) == ["The sowing year +0.6 days", "A settled year +4.3 days"]
  expect tab.has_text(css(".settled .caption"), "Hay falls from 59.2 to 54.9 days.")
  expect tab.texts(css(".settled .chart-label.old_sward")) == ["Before"]
  expect tab.has_text(css(".settled .spare"), "against 63.4 tonnes before.")
  expect tab.texts(css(".trial tbody tr:has(.row-link)"))[..3] == [
    "Top Bank Suits it +16 days +11.6 days +18.5 days +67.1 days",
    "Quarry Piece Suits it +4.1 days +1.8 days +4.3 days +14.7 days",
    "Church Field Suits it +4.1 days +0.6 days +4.3 days +13.5 days",
  ]
}

test "a planned paddock is tried from its old sward" {
  set_time_limit(120s)
  tab = open_plan(plan_of([("Top Bank", :herbal_ley, 3)]))
  expect tab.texts(in_row("Lucerne", css("dd"))) == ["+18.7 days", "−4.5 days", "+9.9 days"]
  expect tab.texts(css(".plan-note")) == [
    "{counts_plan} They’re against Top Bank’s old sward, and not the Herbal ley that’s planned for it.",
  ]
}

test "a trial starts from Now, or from Before if it counts another paddock's sowing" {
  set_time_limit(120s)
  tab = open_plan(herbal_ley)
  tab.click("Try Lucerne")
  for (paddock, name, hay, spare) in [
    ("Top Bank", "Now", "Hay falls from 77.7 to 67.8 days.", "against 45.1 tonnes now."),
    ("Quarry Piece", "Before", "Hay rises from 59.2 to 63.6 days.", "against 63.4 tonnes before."),
  ] {
    tab.type("Try it in", paddock)
    expect tab.texts(css(".settled .chart-label.old_sward")) == [name]
    expect tab.has_text(css(".settled .caption"), hay)
    expect tab.has_text(css(".settled .spare"), spare)
  }
}

// Bog grows 60 kg a day now, and none in August under kale. So Bank would have to grow all 140.
test "a small chart's gap is the one that the other paddocks' sowings leave" {
  set_time_limit(120s)
  tab = open_plan(plan_of([("Bog", :kale, 5)]), farm: level_farm())
  expect heights_at(tab, in_row("Timothy", css("path.gap")), 32, 200) == [140, 40]
}

fn as_entered(tab: BrowserTab) -> (List<Text>, Text?, Set<Text>) {
  (
    tab.texts(css(":is(.headline, .year-chart, .week-picker, .option)")),
    tab.attribute(css(".year-chart path.growth"), "d"),
    Set.of(tab.texts(css(".result h3"))),
  )
}

test "the headline, the gaps, what's listed and the counts ignore the plan" {
  set_time_limit(120s)
  planned = open_plan(plan_of([("Water Meadow", :kale, 1), ("Long Acre", :lucerne, 1)]))
  unplanned = open_tab("/", browser: "phone")
  expect unplanned.count(css(":is(.plan-note, .plan-year)")) == 0
  expect as_entered(planned) == as_entered(unplanned)
  for tab in [planned, unplanned] { tab.click("Nov 5 to Mar 11") }
  expect as_entered(planned) == as_entered(unplanned)
}
