import test_tabs { BrowserTab, css, open_tab }
import ../rules/farm { Farm, Flock, Paddock }
import ../rules/helpers { half_fed_farm, level_farm, level_paddock, plan_of, stocked_with }
import ./steps { open_farm, open_plan, plan_hay }

with test_tabs

test "the best bet saves most a year, and the one that gains most in her weeks is named too" {
  tab = open_tab("/")
  expect tab.texts(css(".result h3"))[0] == "Lucerne"
  tab.type("Sown in", each("Top Bank", "Long Acre"))
  expect tab.texts(css(".best-bet p")) == [
    "Best bet: Herbal ley in Top Bank. It would save 16 days of that hay in a settled year. Counting every week, it’s +11.6 days of grazing in the sowing year, and +18.5 days in a settled one. Over its whole life, it saves 16.8 days a year. Lucerne in Top Bank would save more in these weeks, 18.7 days, but 7.5 days a year over its life.",
  ]
}

// Tall fescue saves 21 days a year, but its 13 in her weeks are under three quarters of 18.7.
test "no other is named if the best bet gains most in her weeks too" {
  tab = open_tab("/")
  tab.click(css(".option-name", text: "5 years or more"))
  expect tab.texts(css(".best-bet p")) == [
    "Best bet: Lucerne in Top Bank. It would save 18.7 days of that hay in a settled year. Counting every week, it’s −4.5 days of grazing in the sowing year, and +9.9 days in a settled one. Over its whole life, it saves 7.5 days a year.",
  ]
}

// Without lucerne the most is chicory's 18.3 days, and plantain's 14 are three quarters of that.
test "the best bet follows the facets, and opens in its own paddock" {
  tab = open_tab("/")
  tab.type("Sown in", "Long Acre")
  tab.click(css(".option-name", text: "2 to 4 years"))
  tab.click("Try it")
  expect tab.texts(css(".trial h2")) == ["Ribwort plantain in Top Bank"]
}

test "there's no best bet for weeks that aren't hungry" {
  tab = open_tab("/")
  tab.type("First week", "May 7")
  tab.type("Last week", "May 27")
  expect tab.is_visible("You need no hay then, so there are no days to gain.")
  expect tab.count(css(".best-bet")) == 0
}

// Six pairings fill the whole gap. Kale in Top Bank ties over the year too, and loses by its name.
test "of the pairings that fill the winter gap, the best bet saves most a year" {
  tab = open_tab("/")
  tab.click("Nov 5 to Mar 11")
  expect tab.has_text(css(".best-bet"), "Fodder beet in Top Bank. It would save 57.6 days")
  expect tab.has_text(css(".best-bet"), "+54.1 days in a settled one")
}

// Ten forages outgrow reed canary grass in the middle of August. Of those only berseem clover suits
// wet ground, and it loses days over a year. The grass adds 52 kg a day, and 20 kg is worth a day.
// Tall fescue adds 50 kg, and has much the better winter.
test "the best bet can come from far down the results" {
  marsh = Paddock { ..level_paddock("Marsh", 2.0, 20.0), drainage: :wet }
  tab = open_farm(Farm { ..level_farm(), paddocks: [marsh] })
  tab.type("First week", "Aug 13")
  tab.type("Last week", "Aug 19")
  expect tab.texts(css(".result h3"))[10..12] == ["Reed canary grass", "Tall fescue"]
  expect tab.has_text(css(".best-bet"), "Tall fescue in Marsh. It would save 2.5 days")
  expect tab.texts(css(".rival")) == [
    "Reed canary grass in Marsh would save more in these weeks, 2.6 days, but 34 days a year over its life.",
  ]
}

test "she's told when nothing would beat the sward that she has" {
  flock = Flock { ..level_farm().flock, ewes: 1000 }
  tab = open_farm(Farm { flock, paddocks: [level_paddock("Lush", 2.0, 150.0)] })
  expect tab.has_text(css(".best-bet"), "None of these would help")
  expect tab.count(css(".best-bet button")) == 0
}

// The flock is away all winter, and short only in August. Many forages would fill that gap from
// either paddock, but the flock can't do without Big while it's a seedbed.
fn summer_grazing() -> Farm {
  var paddocks: List<Paddock> = [level_paddock("Big", 8.0, 0.0), level_paddock("Small", 2.0, 0.0)]
  for edit it in paddocks {
    it.monthly_growth = [0, 0, 10, 30, 40, 30, 20, 10, 25, 15, 0, 0]
  }

  flock = Flock { ewes: 120, monthly_intake: [0, 0, 0, 1.4, 1.4, 1.4, 1.4, 1.4, 1.4, 0, 0, 0] }
  Farm { flock, paddocks }
}

test "of the pairings that end her hay, the best bet costs least to establish" {
  tab = open_farm(summer_grazing())
  expect tab.texts(css("mark")) == ["11.6 days of hay"]
  expect tab.texts(css(".best-bet small")) == [
    "Counting every week, it’s +11.6 days of grazing in the sowing year, and +11.6 days in a settled one. Over its whole life, it saves 11.6 days a year.",
  ]
}

test "of two fields that would end her hay, a trial lists the cheaper to reseed first" {
  tab = open_farm(summer_grazing())
  tab.click("Try Tall fescue")
  expect tab.texts(css(".row-link")) == ["Small", "Big"]
}

// The rest are about the best bet under a plan.
const herbal_ley = plan_of([("Top Bank", :herbal_ley, 1)])

fn advice(tab: BrowserTab) -> List<Text> { tab.texts(css(".best-bet :is(p, button)")) }

test "the best bet fills what the plan leaves, from an unplanned paddock" {
  set_time_limit(120s)
  tab = open_plan(herbal_ley)
  expect tab.texts(css(".shortfall")) == [
    "You’re 16 tonnes short then, which is 20.1 days of hay. Your settled plan leaves 4.1 days.",
  ]
  expect tab.count(css(".result")) == 27
  expect advice(tab) == [
    "Best bet: Prairie brome in Quarry Piece. It would save 3.1 days of the hay that your plan leaves, in a settled year. Counting every week, it’s +12.5 days of grazing in the sowing year, and +18 days in a settled one. Over its whole life, it saves 16.6 days a year. Tall fescue in Church Field would save more in these weeks, 4.1 days, but 11.6 days a year over its life.",
    "Try it",
  ]
  tab.click("Go to your plan")
  expect tab.is_focused(css("#plan-title"))
}

test "the winter's best bet takes off the settled plan just what it promised" {
  set_time_limit(120s)
  tab = open_plan(herbal_ley)
  tab.click("Nov 5 to Mar 11")
  expect tab.has_text(css(".best-bet"), "Fodder beet in Quarry Piece. It would save 55.1 days")
  expect tab.has_text(css(".best-bet"), "+51.5 days in a settled one")
  expect plan_hay(tab)[5] == "59.2"
  tab.click("Try it")
  tab.click("Add to plan")
  expect (plan_hay(tab)[0], plan_hay(tab)[5]) == ("50.3", "7.7")
}

test "there's no best bet if the settled plan leaves no hay in her weeks" {
  set_time_limit(120s)
  tab = open_plan(plan_of([("Top Bank", :herbal_ley, 1), ("Church Field", :herbal_ley, 2)]))
  expect tab.has_text(css(".shortfall"), "20.1 days of hay. Your settled plan leaves none.")
  expect advice(tab) == ["Your settled plan leaves no hay in these weeks, so there’s no best bet."]
}

test "there's no best bet if every paddock is planned" {
  set_time_limit(120s)
  tab = open_plan(plan_of([("Ley", :kale, 2)]), farm: half_fed_farm())
  expect advice(tab) == ["Every paddock is planned, so there’s no best bet."]
}

test "she's told that her weeks need no hay, even if every paddock is planned too" {
  set_time_limit(120s)
  tab = open_plan(plan_of([("Ley", :herbal_ley, 1)]), farm: half_fed_farm())
  tab.click("All year")
  expect tab.has_text(css(".shortfall"), "Your settled plan leaves 85.8 days.")
  expect advice(tab) == ["Every paddock is planned, so there’s no best bet."]
  tab.type("First week", "Jul 2")
  tab.type("Last week", "Sep 9")
  expect advice(tab) == ["Your settled plan leaves no hay in these weeks, so there’s no best bet."]
}

// Fifty ewes eat 70 kg a day. With Bog bare, Bank's 40 leave three days of hay a week.
test "weeks that only the plan makes hungry get a best bet" {
  set_time_limit(120s)
  tab = open_plan(plan_of([("Bog", :kale, 1)]), farm: stocked_with(50))
  tab.type("First week", "Aug 13")
  tab.type("Last week", "Aug 19")
  expect tab.texts(css(".shortfall"))
    == ["Without your plan, you need no hay then. Your settled plan leaves 3 days."]
  expect tab.has_text(css(".best-bet"), " in Bank. It would save ")
}

test "a planned paddock isn't advised, even if it's the only one worth reseeding" {
  set_time_limit(120s)
  paddocks: List<Paddock> = [level_paddock("Lush", 2.0, 150.0), level_paddock("Poor", 2.0, 1.0)]
  farm = Farm { flock: Flock { ewes: 1000, monthly_intake: [1.4; 12] }, paddocks }
  expect advice(open_plan(plan_of([("Poor", :winter_vetch, 5)]), farm: farm)) == [
    "With your plan, none of these would help in an unplanned paddock that suits it, without costing more days than it saves.",
  ]
}
