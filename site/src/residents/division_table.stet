// Every share of one pot, with the working for each.
import fields
import messages
import extra/data_table { Column }
import /share/legible { shown }
import /share/formula { Division, Share }
import /share/plan { District }
import /share/ranking { ranking_points }
import ../format { money }
import ../table_pages { TablePages }

data ShareRow {
  name: Text,
  ranking: Int,
  population: Int,
  shortage: Int,
  points: Int,
  rounded_down: Int,
  remainder: Int,
  leftover: Int,
  amount: Int,
}

ShareRow is fields.Fields

fn ShareRow.new(share: Share, name: Str) -> ShareRow {
  ShareRow {
    name,
    ranking: ranking_points(share.score.place),
    population: share.score.population,
    shortage: share.score.shortage,
    points: share.part.points,
    rounded_down: share.part.rounded_down,
    remainder: share.part.remainder,
    leftover: Int(share.part.gets_leftover),
    amount: share.part.amount(),
  }
}

pub view DivisionTable(division: Division, districts: List<District>) {
  live rows = districts.filter_map(it => ShareRow(try division.share_of(it.id), it.name))
  live columns = share_columns()
  live table = data_table.table(@rows, row => row.name, @columns, default_sort: "-amount")

  <data_table.Table table={@table} label={say(:shares)} class="shares">
    view cell(row, field) {
      match field {
        "name" => "{shown(row.name)}"
        "points" => <strong>"{row.points}"</strong>
        "rounded_down" => "{money(row.rounded_down)}"
        "remainder" => "{row.remainder}/{division.total_points()}"
        "leftover" => if row.leftover == 0 {
          "–"
        } else {
          <span class="badge success">"+{money(row.leftover)}"</span>
        }
        "amount" => <strong>{money(row.amount)}</strong>
        else => "{@table.cell_text(row, field)}"
      }
    }
  </data_table.Table>
  <TablePages table={@table}/>
  <p class="alert success">
    {say(
      :check(
        money(@rows.sum(it => it.rounded_down)),
        money(division.leftover()),
        money(@rows.sum(it => it.amount)),
      )
    )}
  </p>
}

fn share_columns() -> List<Column> {
  [
    data_table.column("name", say(:district)),
    data_table.column("ranking", say(:ranking)),
    data_table.column("population", say(:population)),
    data_table.column("shortage", say(:shortage)),
    data_table.column("points", say(:points)),
    data_table.column("rounded_down", say(:rounded_down)),
    data_table.column("remainder", say(:remainder)),
    data_table.column("leftover", say(:leftover)),
    data_table.column("amount", say(:amount), cell_class: "card-top"),
  ]
}

table Say      | text: Literal? {
  shares       | `Shares of the pot`
  district     | `District`
  ranking      | `Ranking points`
  population   | `Population`
  shortage     | `Shortage`
  points       | `Points`
  rounded_down | `Rounded down`
  remainder    | `Remainder`
  leftover     | `Leftover`
  amount       | `Amount`
  check(rounded: Text, leftover: Text, total: Text) | `{rounded} rounded down, plus {leftover} left over, makes {total}: the whole pot.`
}

Say is translated
