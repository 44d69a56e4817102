import ./calendar { whole_year }
import ./catalog
import ./curve { by_week }
import ./helpers { level_farm, level_forage }
import ./prospect { prospects_in }
import ./trial { sites }

const august = Stretch.spanning(30, 34)

fn names(
  forages: [Forage],
  stretch: Stretch,
  facets: Facets = Facets {},
  swards: [Curve] = [],
) -> List<Text> {
  results(prospects_in(sites(level_farm())[0], forages, stretch), swards, stretch, facets)
    .map(it => it.forage.name)
}

test "the whole year finds the whole catalog" {
  expect names(catalog.forages, whole_year).size == 36
}

test "a forage that outgrows no paddock has to average ten kilograms in the chosen weeks" {
  spring = Forage {
    ..level_forage("Spring", 0),
    full_growth: by_week(week => if week < 30 { 90_000 } else { 0 }),
  }

  expect names([level_forage("Nine", 9), level_forage("Ten", 10), spring], august) == ["Ten"]
}

test "under ten kilograms, a forage has to outgrow the poorest paddock, and not just equal it" {
  forages = [level_forage("Three", 3), level_forage("Four", 4), level_forage("Five", 5)]
  expect names(forages, august, swards: [by_week(_ => 20_000), by_week(_ => 4000)]) == ["Five"]
}

// Each paddock averages 4 kg in August, though in every week at least one of them grows nothing.
test "a paddock is outgrown over the whole stretch, and not week by week" {
  swards = [30, 34].map(flush => by_week(week => if week == flush { 20_000 } else { 0 }))
  expect names([level_forage("Four", 4), level_forage("Five", 5)], august, swards: swards)
    == ["Five"]
}

test "results go by their gain in the stretch, and then in the year" {
  summer = Forage {
    ..level_forage("Summer", 0),
    full_growth: by_week(week => if august.has(week) { 40_000 } else { 0 }),
  }

  forages = [level_forage("Fair", 30), summer, level_forage("Good", 40)]
  expect names(forages, august) == ["Good", "Summer", "Fair"]
}

test "facets narrow together" {
  facets = Facets { drainage: :free, lifespan: :long, rest: :long }
  expect names(catalog.forages, august, facets: facets) == ["Lucerne", "Sainfoin"]
  expect names(catalog.forages, august, facets: facets.choosing(:drainage(:wet))).is_empty()
}

test "a choice changes only its own facet" {
  facets = Facets { drainage: :free, lifespan: :long, rest: :long }
  expect facets.choosing(:drainage(:wet)) == Facets { ..facets, drainage: :wet }
  expect facets.choosing(:lifespan(none)) == Facets { drainage: :free, rest: :long }
  expect facets.choosing(:rest(none)) == Facets { drainage: :free, lifespan: :long }
}
