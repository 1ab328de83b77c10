// A year's published results as a spreadsheet, so that anyone can check the sums for themselves.
import csv
import error
import server/backend
import server/http { Anyone, Request }
import server/sheets
import server/verbs { Verbs }
import ../share/formula { Division, Share }
import ../share/plan { Reais }
import ../share/ranking { ranking_points }
import ./state { database, State }

data Row {
  district: Text,
  theme: Text,
  ranking: Int,
  population: Int,
  shortage: Int,
  points: Int,
  total_points: Int,
  pot: Reais,
  amount: Reais,
}

Row is csv.Csv {
  district as "Região"
  theme as "Tema"
  ranking as "Pontos de prioridade"
  population as "População"
  shortage as "Carência"
  points as "Pontos"
  total_points as "Pontos de todas as regiões"
  pot as "Verba (R$)"
  amount as "Valor (R$)"
}

fn Row.new(district: Str, division: Division, share: Share) -> Row {
  Row {
    district,
    theme: division.theme.name,
    ranking: ranking_points(share.score.place),
    population: share.score.population,
    shortage: share.score.shortage,
    points: share.part.points,
    total_points: division.total_points(),
    pot: division.theme.pot,
    amount: Reais.units(share.part.amount()),
  }
}

pub fn add_routes(edit router: backend.Router) {
  router.read("GET /budgets/:year/results.csv", (_: Anyone, request: Request, year: Int) => {
    database.read(request, db => sheets.download("partilha-{year}.csv", sheet(db, year)))
  })
}

// A Brazilian spreadsheet expects semicolons, and a comma before the centavos.
fn sheet(db: State, year: Int) -> csv.Writer {
  results = error.found(db.publications.get(year)).results
  var writer = csv.Writer.for_people(';')
  writer.use_decimal_mark(:comma)
  writer.write_header<Row>()
  for district in error.found(db.rounds.get(year)).plan.districts {
    for division in results.divisions {
      share = division.share_of(district.id) else continue
      writer.write_record(Row(district.name, division, share)) catch _ {
        panic("a row fits its header")
      }
    }
  }

  writer
}
