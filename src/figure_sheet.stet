// A year's figures as a spreadsheet, which anyone can download.
import csv
import error
import server/backend
import server/http { Anyone, Request }
import server/verbs { Verbs }
import ../share/plan { Plan }
import ./brazilian
import ./state { database }

pub const district_column = "Região"
pub const residents_column = "Moradores"

pub fn add_routes(edit router: backend.Router) {
  router.read("GET /budgets/:year/figures.csv", (_: Anyone, request: Request, year: Int) => {
    database.read(request, db => {
      text = write(error.found(db.rounds.get(year)).plan)
      http.bytes(200, "text/csv; charset=utf-8", text.into_bytes())
        .as_attachment("partilha-{year}-dados.csv")
    })
  })
}

// Excel needs the byte order mark to show accents. The numbers don't go through `csv.Writer`, which
// would put each one that has a comma in quotes.
pub fn write(plan: Plan) -> Text {
  themes = plan.themes_with_scales()
  first: List<Text> = [district_column, residents_column]
  var text = "\u{feff}{safe_cells(first + themes.map(it => Text(it.name)))}\r\n"
  for district in plan.districts {
    text.add("{safe_cells([district.name])};{district.residents}")
    for theme in themes {
      text.add(";{district.figures.get(theme.id).map(brazilian.figure_text) else ""}")
    }

    text.add("\r\n")
  }

  text
}

// These names as cells that a spreadsheet won't run as formulas, or turn into numbers.
fn safe_cells(names: [Text]) -> Text {
  var writer = csv.Writer.for_people(';', names.map(_ => csv.ColumnFormat.words))
  writer.write_row(names)
  writer.take_text().strip_suffix("\r\n") else panic("a row ends in CR LF")
}
