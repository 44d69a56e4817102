// The plan's sowings, each of which she can move or remove.
import browser
import fields
import extra/data_table { actions_column, column }
import ../rules/calendar { start_date }
import ../rules/plan { Planned, Year, years_in_plan }
import ../state/my_plan

data Row { id: Text, paddock: Text, forage: Text, year: Year, sown: Text, warning: Text }

Row is fields.Fields

fn Row.new(planned: Planned) -> Row {
  (paddock, forage) = (planned.paddock, planned.sowing.entry.forage())
  Row {
    id: paddock.id,
    paddock: paddock.name,
    forage: forage.name,
    year: planned.sowing.year,
    sown: start_date(planned.sowing.week()),
    warning: if forage.suits(paddock) { "" } else { "Not for {paddock.drainage.ground} ground" },
  }
}

pub view SowingTable(schedule: [Planned]) {
  live rows = schedule.map(it => Row(it))
  live columns = [
    column("paddock", "Paddock", sortable: false),
    column("forage", "Forage", sortable: false, width: 260),
    column("year", "Year", sortable: false),
    column("sown", "Sown", sortable: false),
    actions_column("Remove", width: 110),
  ]
  live table = data_table.table(@rows, row => row.id, @columns, is_paged: false)

  <data_table.Table
    class="sowings"
    table={@table}
    label="Your sowings"
    style.max-height="max(48rem, 70dvh)"
  >
    view cell(row, field) {
      match field {
        "paddock" => <strong>{row.paddock}</strong>
        "forage" => {
          {row.forage}
          if row.warning != "" { " " <small class="unsuited">{row.warning}</small> }
        }
        "year" => <select
          aria-label="Year for {row.paddock}"
          value={row.year}
          on.change={my_plan.move(row.id, value)}
        >
          for year in 1..=years_in_plan { <option value="{year}">"Year {year}"</option> }
        </select>
        "sown" => "{row.sown}"
        else => <button
          class="ghost small"
          aria-label="Remove the sowing in {row.paddock}"
          on.click={remove(row.id)}
        >
          "Remove"
        </button>
      }
    }
  </data_table.Table>
}

fn remove(id: Str) {
  _ = my_plan.remove(id)
  Window.focus("plan-title")
}
