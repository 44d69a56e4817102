import ./helpers { plan_of }
import ./presets { example_farm }

fn listed(plan: Plan) -> List<Text> {
  plan.schedule(example_farm().paddocks)
    .map(it => "{it.paddock.name}: {it.sowing.entry.forage().name}, {it.sowing.year}")
}

test "a new sowing is for year 1, and one that replaces another keeps its year" {
  var plan = Plan()
  plan.add("Top Bank", :herbal_ley)
  expect listed(plan) == ["Top Bank: Herbal ley, 1"]
  plan.move("Top Bank", 3)
  plan.add("Top Bank", :lucerne)
  expect listed(plan) == ["Top Bank: Lucerne, 3"]
}

// Italian ryegrass is sown in August, kale in May, and the others in the same week of April.
test "sowings go by year, then by date, and then in her paddocks' order" {
  plan = plan_of([
    ("Water Meadow", :timothy, 1),
    ("Long Acre", :chicory, 1),
    ("Home Close", :kale, 1),
    ("Top Bank", :lucerne, 2),
    ("Church Field", :italian_ryegrass, 1),
  ])

  expect listed(plan) == [
    "Long Acre: Chicory, 1",
    "Water Meadow: Timothy, 1",
    "Home Close: Kale, 1",
    "Church Field: Italian ryegrass, 1",
    "Top Bank: Lucerne, 2",
  ]
}

test "a sowing for a paddock that has gone isn't listed" {
  expect listed(plan_of([("Sold Field", :kale, 1)])).is_empty()
}

test "a removed sowing can't be moved, and is put back only if there's no newer one" {
  var plan = plan_of([("Top Bank", :kale, 4)])
  removed = plan.remove("Top Bank") else panic("it was planned")
  plan.move("Top Bank", 2)
  expect plan == Plan()
  plan.put_back("Top Bank", removed)
  expect listed(plan) == ["Top Bank: Kale, 4"]
  plan.add("Top Bank", :swedes)
  plan.put_back("Top Bank", removed)
  expect listed(plan) == ["Top Bank: Swedes, 4"]
}

test "a plan is read only if its forages are in the catalog and its years are 1 to 5" {
  saved = `{"sowings":{"Top Bank":{"entry":"kale","year":5}}}`
  expect json.try_decode<Plan>(saved) == plan_of([("Top Bank", :kale, 5)])
  for damaged in [
    saved.replace("5", "6"),
    saved.replace("5", "0"),
    saved.replace("kale", "okra"),
    `{}`,
  ] {
    expect json.try_decode<Plan>(damaged) is none
  }
}
