import ./calendar { week_after }
import ./forage { Lifespan, Rest }

expect forages.size == 36
expect Set.of(forages.map(it => it.name)).size == forages.size

test "every choice of every facet has some forages" {
  expect Drainage.all.all(drainage => forages.any(it => it.soils.has(drainage)))
  expect Lifespan.all.all(lifespan => forages.any(it => it.lifespan() == lifespan))
  expect Rest.all.all(rest => forages.any(it => it.rest() == rest))
}

test "a hectare of anything gives from 4 to 15 tonnes a year" {
  for entry in forages {
    expect 4_000_000 <= entry.settled_year().sum() * 7 <= 15_000_000
  }
}

test "an annual is all but finished by the time that it's sown again" {
  for annual in forages.filter(it => it.is_annual()) {
    expect annual.settled_year()[week_after(annual.establishing.first, -1)] <= 25_000
  }
}

test "each forage leads back to its own entry" {
  expect forages.map(it => it.entry) == Entry.all
  expect Entry.all.map(it => it.forage().name) == forages.map(it => it.name)
}
