// The table of grades that residents read, and the parts that the coordinator's shares with it.
import fields
import locale
import messages
import extra/data_table { Column }
import /share/legible { shown }
import /share/plan { Grade, Plan, Theme }
import ./table_pages { TablePages }

// With no theme, this is the district's population grade.
pub data GradeCell { district_id: Text, theme_id: Text?, label: Text, grade: Grade? }

pub data DistrictRow { id: Text, name: Text, residents: Int }

pub DistrictRow is fields.Fields

pub view GradeTable(plan: Plan) {
  live rows = district_rows(plan)
  live columns = grade_columns(plan.themes)
  live table = data_table.table(@rows, row => row.id, @columns)

  <GradeScale/>
  <data_table.Table table={@table} label={say(:grades)} class="grades pin-first" cards={false}>
    view cell(row, field) {
      if cell_at(plan, row.id, field) is some(found) {
        <GradeBadge grade={found.grade}/>
      } else if field == "name" {
        {row.name}
      } else {
        {locale.number(row.residents)}
      }
    }
  </data_table.Table>
  <TablePages table={@table}/>
}

pub view GradeScale() { <p class="muted">{say(:scale)}</p> }

pub fn district_rows(plan: Plan) -> List<DistrictRow> {
  plan.districts.map(it => DistrictRow { id: it.id, name: shown(it.name), residents: it.residents })
}

pub fn grade_columns(themes: [Theme]) -> List<Column> {
  first: List<Column> = [
    data_table.column("name", say(:district)),
    data_table.column("residents", say(:residents)),
    data_table.column("population", say(:population), has_data: false),
  ]

  first + themes.map(theme => data_table.column(theme.id, shown(theme.name), has_data: false))
}

// This is none for a column that has no grades.
pub fn cell_at(plan: Plan, district_id: Str, field: Str) -> GradeCell? {
  district = try plan.district(district_id)
  if field == "population" {
    label = say(:population_of(shown(district.name)))
    return GradeCell { district_id, theme_id: none, label, grade: district.population }
  }

  theme = try plan.theme(field)
  label = say(:shortage_of(shown(theme.name), shown(district.name)))
  GradeCell { district_id, theme_id: theme.id, label, grade: district.shortages.get(theme.id) }
}

pub view GradeBadge(grade: Grade?) {
  if grade is some(given) {
    <span class="grade grade-{given}">"{given}"</span>
  } else {
    <span class="grade grade-0" title={say(:missing)}>"–"</span>
  }
}

table Say                               | text: Literal? {
  grades                                | `Grades`
  district                              | `District`
  residents                             | `Residents`
  population                            | `Population`
  population_of(place: Text)            | `Population grade of {place}`
  shortage_of(theme: Text, place: Text) | `{theme} grade of {place}`
  missing                               | `Not graded yet`
  scale                                 | `Grades run from 1 to 4. A 4 means the most people or, under a theme, the worst shortage of that service.`
}

Say is translated
