// The same forage in every paddock, to settle which field it should go in.
import fields
import extra/data_table { column }
import ../rules/advice { every_pairing }
import ../rules/farm { Paddock }
import ../rules/forage { Forage }
import ../rules/prospect { Prospect }
import ../state/browsing
import ./change { Change }

data Row {
  id: Text,
  name: Text,
  suits: Bool,
  stretch: Int,
  sowing: Int,
  settled: Int,
  lifetime: Int,
}

Row is fields.Fields

fn Row.new(prospect: Prospect) -> Row {
  Row {
    id: prospect.paddock.id,
    name: prospect.paddock.name,
    suits: prospect.forage.suits(prospect.paddock),
    stretch: prospect.in_stretch,
    sowing: prospect.sowing_year,
    settled: prospect.settled_year,
    lifetime: prospect.lifetime(),
  }
}

pub view PaddockTable(forage: Forage, chosen: Paddock) {
  // The table keeps this order among rows that tie.
  live rows = every_pairing(browsing.sites, [forage], browsing.stretch)
    .sorted_by(it => it.stretch_order())
    .map(it => Row(it))
  live columns = [
    column("name", "Paddock"),
    column("suits", "Ground"),
    column("stretch", "{browsing.stretch.label()}, settled", width: 230),
    column("sowing", "Sowing year"),
    column("settled", "Settled year"),
    column("lifetime", "All {forage.years} years", hidden: forage.is_annual()),
  ]
  live table = data_table.table(
    @rows,
    row => row.id,
    @columns,
    default_sort: "-suits,-stretch",
    is_paged: false,
  )

  <data_table.Table
    class="paddocks"
    table={@table}
    label="Grazing days gained in each paddock"
    style.max-height="max(22rem, 70dvh)"
  >
    view cell(row, field) {
      match field {
        "name" => <button
          class="plain row-link"
          aria-label="Try it in {row.name}"
          aria-current={if row.id == chosen.id { "true" } else { none }}
          on.click={browsing.choose_paddock(row.id)}
        >
          {row.name}
        </button>
        "suits" => if row.suits { "Suits it" } else { <span class="loss">"Doesn’t suit it"</span> }
        "stretch" => <Change days={row.stretch}/>
        "sowing" => <Change days={row.sowing}/>
        "settled" => <Change days={row.settled}/>
        else => <Change days={row.lifetime}/>
      }
    }
  </data_table.Table>
}
