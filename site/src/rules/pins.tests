import ./catalog
import ./helpers { example_plan }
import ./plan { Sowing }
import ./presets { example_farm }
import ./prospect { prospects_in }
import ./trial { sites }

const summer = Stretch.spanning(26, 35)

const lucerne = Pin { paddock_id: "Top Bank", entry: :lucerne }
const reed = Pin { paddock_id: "Water Meadow", entry: :reed_canary }
const wet_lucerne = Pin { paddock_id: "Water Meadow", entry: :lucerne }
const chicory = Pin { paddock_id: "Top Bank", entry: :chicory }

fn pins_of(wanted: [Pin]) -> Pins {
  var pins = Pins()
  for pin in wanted { pins.add(pin) }
  pins
}

test "a fourth pin is refused until one is removed, and then goes last" {
  var pins = pins_of([lucerne, reed, wet_lucerne, chicory])
  expect pins.is_full() and pins.oldest_first == [lucerne, reed, wet_lucerne]
  pins.remove(lucerne)
  expect not pins.is_full()
  pins.add(chicory)
  expect pins.oldest_first == [reed, wet_lucerne, chicory]
}

test "pinning something twice leaves it where it was" {
  expect pins_of([lucerne, reed, lucerne]).oldest_first == [lucerne, reed]
}

test "a paddock that has gone takes all of its pins, and no others" {
  var pins = pins_of([reed, lucerne, wet_lucerne]), farm = example_farm()
  _ = farm.remove("Water Meadow")
  expect pins.as_results(sites(farm), summer).map(it => it.pin) == [lucerne]
  pins.keep_in(farm.paddocks)
  expect pins.oldest_first == [lucerne]
}

test "each pin is worked out in its own paddock" {
  shown = pins_of([lucerne, reed, wet_lucerne]).as_results(sites(example_farm()), summer)
  days = shown.map(it => it.prospect).map(it => (it.in_stretch, it.sowing_year, it.settled_year))
  expect days == [(187, -45, 99), (71, -173, 40), (138, -88, 91)]
}

test "under any plan, a pin is the result that its paddock would list" (
  sowings: [Sowing?; 6],
  entry: Entry,
) {
  all = sites(example_farm(), plan: example_plan(sowings))
  for site in all {
    shown = pins_of([Pin { paddock_id: site.paddock.id, entry }]).as_results(all, summer)
    expect shown.map(it => it.prospect) == prospects_in(site, [entry.forage()], summer)
  }
}
