import test_tabs { css, open_tab }
import ../charts/reseeding_placement { Placed, place }
import ../charts/whole_farm { trial_scale }
import ../rules/calendar { week_after }
import ../rules/catalog
import ../rules/curve { Curve }
import ../rules/forage { Forage }
import ../rules/presets { example_farm }
import ../rules/trial { Site, sites }
import ./chart_reading { names_in, touching }
import ./farm_chart { part_names }

// The lines, in either year, whose name is missing, or is written across another line and not their
// own.
fn misnamed_lines(site: Site, forage: Forage) -> List<Text> {
  (sowing, settled) = (site.sowing_year(forage), site.settled_year(forage))
  chart = Plot { scale: trial_scale(sowing, settled), first_week: forage.establishing.first }
  var misnamed = List<Text>()
  for year in [sowing, settled] {
    lines = [year.before.demand, year.before.supply, year.after.supply]
    placed = place(chart, part_names(Reseeding.of_farm(year.before, year.after), :trial), lines)
    for i, text in ["Needs", "Now", "Reseeded"] {
      is_clear = placed.any(
        name => name.text == text
          and (runs_through(chart, lines[i], name)
            or not lines.any(line => runs_through(chart, line, name)))
      )
      if not is_clear {
        misnamed.push("{text}, for {forage.name} in {site.paddock.name}")
      }
    }
  }

  misnamed
}

// A letter is about a week wide, and a tenth of the chart high.
fn runs_through(chart: Plot, line: Curve, name: Placed) -> Bool {
  reach = name.text.size / 2
  above = List.filled_by(2 * reach + 1, i => line[week_after(name.week, i - reach)] - name.amount)
  above.any(it => it > -chart.scale.top / 20) and above.any(it => it < chart.scale.top / 20)
}

test "the example's first result has each line's name by that line" {
  lucerne = catalog.forages.first_where(it => it.name == "Lucerne") else panic("it isn't listed")
  expect misnamed_lines(sites(example_farm())[0], lucerne) == []
}

test "every trial on the example farm has each line's name by that line" {
  set_time_limit(120s)
  misnamed =
    sites(example_farm()).flat_map(site => catalog.forages.flat_map(it => misnamed_lines(site, it)))
  expect misnamed == []
}

test "on a phone, no two labels touch in either chart of lucerne in Top Bank" with test_tabs {
  set_time_limit(120s)
  tab = open_tab("/")
  tab.resize(360, 740)
  tab.click("Try Lucerne")
  for year in [".sowing", ".settled"] {
    expect tab.texts(css("{year} .chart-label"))
      == ["Gained", "Lost", "Still hay", "Now", "Reseeded", "Needs"]
    expect touching(names_in(tab, year)) == []
  }
}
