import ./calendar { whole_year }
import ./catalog
import ./curve { by_week }
import ./helpers { level_farm, level_forage }
import ./trial { sites }

const august = Stretch.spanning(30, 34)

fn names(forages: [Forage], stretch: Stretch, facets: Facets = Facets {}) -> List<Text> {
  results(candidates(sites(level_farm())[0], forages), stretch, facets).map(it => it.forage.name)
}

test "the whole year finds the whole catalog" {
  expect names(catalog.forages, whole_year).size == 36
}

test "a forage has to average ten kilograms in the chosen weeks" {
  spring = Forage {
    ..level_forage("Spring", 0),
    full_growth: by_week(week => if week < 30 { 90_000 } else { 0 }),
  }

  expect names([level_forage("Nine", 9), level_forage("Ten", 10), spring], august) == ["Ten"]
}

test "results go by their gain in the stretch, and then in the year" {
  summer = Forage {
    ..level_forage("Summer", 0),
    full_growth: by_week(week => if august.has(week) { 40_000 } else { 0 }),
  }

  forages = [level_forage("Fair", 30), summer, level_forage("Good", 40)]
  expect names(forages, august) == ["Good", "Summer", "Fair"]
}

test "facets narrow together" {
  facets = Facets { drainage: :free, lifespan: :long, rest: :long }
  expect names(catalog.forages, august, facets: facets) == ["Lucerne", "Sainfoin"]
  expect names(catalog.forages, august, facets: facets.choosing(:drainage(:wet))).is_empty()
}

test "a choice changes only its own facet" {
  facets = Facets { drainage: :free, lifespan: :long, rest: :long }
  expect facets.choosing(:drainage(:wet)) == Facets { ..facets, drainage: :wet }
  expect facets.choosing(:lifespan(none)) == Facets { drainage: :free, rest: :long }
  expect facets.choosing(:rest(none)) == Facets { drainage: :free, lifespan: :long }
}
