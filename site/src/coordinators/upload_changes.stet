// What an upload would change: the new districts, and each figure and grade, from what to what.
import fields
import locale
import messages
import extra/data_table
import /share/legible { shown }
import /share/plan { District, Grade, Plan }
import ../table_pages { TablePages }

// One district's figure and grade, for population or a theme.
data Reading { figure: Text = "–", grade: Grade? = none }

data Line { id: Text, district: Text, subject: Text, figure: Text, grade: Text }

Line is fields.Fields

pub view UploadChanges(before: Plan, after: Plan) {
  live added =
    after.districts.filter(it => before.district(it.id) is none).map(it => shown(it.name))
  live lines = changes(before, after)
  live columns = [
    data_table.column("district", say(:district)),
    data_table.column("subject", say(:subject)),
    data_table.column("figure", say(:figure), sortable: false),
    data_table.column("grade", say(:grade), sortable: false),
  ]
  live table = data_table.table(@lines, line => line.id, @columns)

  if @lines.is_empty() {
    <p>{say(:no_change)}</p>
  } else {
    <p>{say(:summary(@lines.size))}</p>
    if not @added.is_empty() { <p>{say(:added(@added.size, locale.list(@added)))}</p> }
    <data_table.Table table={@table} label={say(:changes)} class="changes"/>
    <TablePages table={@table}/>
  }
}

fn changes(before: Plan, after: Plan) -> List<Line> {
  subjects: List<Text> = [say(:population)] + after.themes.map(theme => shown(theme.name))
  var lines = List<Line>()
  for district in after.districts {
    earlier = before.district(district.id).map(it => readings(it, before))
    for i, now in readings(district, after) {
      was = earlier?.get(i) else Reading {}
      if was == now { continue }
      lines.push(Line {
        id: "{lines.size}",
        district: shown(district.name),
        subject: subjects[i],
        figure: "{was.figure} → {now.figure}",
        grade: if was.grade == now.grade {
          say(:same(grade_text(now.grade)))
        } else {
          "{grade_text(was.grade)} → {grade_text(now.grade)}"
        },
      })
    }
  }

  lines
}

// Population's, and then each theme's.
fn readings(district: District, plan: Plan) -> List<Reading> {
  [Reading { figure: locale.number(district.residents), grade: district.population }]
    + plan.themes.map(theme => Reading {
      figure: district.figures.get(theme.id).map(it => locale.number(it)) else "–",
      grade: district.shortages.get(theme.id),
    })
}

fn grade_text(grade: Grade?) -> Text { grade.map(given => "{given}") else "–" }

table Say                        | text: Literal? {
  no_change                      | `This file would change nothing.`
  summary(count: Int)            | `{count, plural, one {# figure} other {# figures}} would change. Nothing is saved until you confirm.`
  added(count: Int, names: Text) | `{count, plural, one {New district} other {# new districts}}: {names}`
  changes                        | `Changes`
  district                       | `District`
  subject                        | `Graded for`
  population                     | `Population`
  figure                         | `Figure`
  grade                          | `Grade`
  same(grade: Text)              | `{grade} (no change)`
}

Say is translated
