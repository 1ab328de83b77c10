// The table of grades, with a row for each district.
import fields
import locale
import messages
import extra/data_table { Column }
import /share/legible { shown }
import /share/plan { Grade, Plan, Theme }
import ./table_pages { TablePages }

// With no theme, this is the district's population grade.
pub data GradeCell { district_id: Text, theme_id: Text?, label: Text, grade: Grade? }

pub data DistrictRow { id: Text, name: Text, residents: Int }

pub DistrictRow is fields.Fields

// As it stands, it's for reading. The coordinator's editor draws its own names and grades in it.
pub view GradeTable(
  plan: Plan,
  help: Text? = none,
  name: view(DistrictRow) = view(row) { {row.name} },
  grade: view(DistrictRow, GradeCell) = view(_, found) { <GradeBadge grade={found.grade}/> },
) {
  live rows = district_rows(plan)
  live columns = grade_columns(plan.themes)
  live table = data_table.table(@rows, row => row.id, @columns)

  <p class="muted">{say(:scale)}</p>
  if help is some(text) { <p class="muted">{text}</p> }
  <data_table.Table table={@table} label={say(:grades)} class="grades pin-first" cards={false}>
    // With just `cell` here, `stet build` counts `name` and `grade` as used twice, and refuses.
    view body() {
      <data_table.Rows table={@table}>
        view row(index, listed) {
          <data_table.TableRow table={@table} index={index} row={listed}>
            view cell(row, field) {
              match field {
                "name" => name(row)
                "residents" => "{locale.number(row.residents)}"
                else => if cell_at(plan, row.id, field) is some(found) { grade(row, found) }
              }
            }
          </data_table.TableRow>
        }
      </data_table.Rows>
    }
  </data_table.Table>
  <TablePages table={@table}/>
}

fn district_rows(plan: Plan) -> List<DistrictRow> {
  plan.districts.map(it => DistrictRow { id: it.id, name: shown(it.name), residents: it.residents })
}

fn grade_columns(themes: [Theme]) -> List<Column> {
  first: List<Column> = [
    data_table.column("name", say(:district)),
    data_table.column("residents", say(:residents)),
    data_table.column("population", say(:population), has_data: false),
  ]

  first + themes.map(theme => data_table.column(theme.id, shown(theme.name), has_data: false))
}

// `field` is "population" or a theme's id.
fn cell_at(plan: Plan, district_id: Str, field: Str) -> GradeCell? {
  district = try plan.district(district_id)
  if field == "population" {
    label = say(:population_of(shown(district.name)))
    return GradeCell { district_id, theme_id: none, label, grade: district.population }
  }

  theme = try plan.theme(field)
  label = say(:shortage_of(shown(theme.name), shown(district.name)))
  GradeCell { district_id, theme_id: theme.id, label, grade: district.shortages.get(theme.id) }
}

pub view GradeBadge(grade: Grade?) {
  if grade is some(given) {
    <span class="grade grade-{given}">"{given}"</span>
  } else {
    <span class="grade grade-0" title={say(:missing)}>"–"</span>
  }
}

table Say                               | text: Literal? {
  grades                                | `Grades`
  district                              | `District`
  residents                             | `Residents`
  population                            | `Population`
  population_of(place: Text)            | `Population grade of {place}`
  shortage_of(theme: Text, place: Text) | `{theme} grade of {place}`
  missing                               | `Not graded yet`
  scale                                 | `Grades run from 1 to 4. A 4 means the most people or, under a theme, the worst shortage of that service.`
}

Say is translated
