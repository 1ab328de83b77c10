// The districts and their grades.
import icons { Icon }
import messages
import /share/legible { shown }
import /share/plan { Grade, Plan, Theme }
import /share/scale { Figure }
import /src/districts { Slot }
import ../figures_link { FiguresLink }
import ../grade_table { GradeBadge, GradeCell, GradeTable }
import ./district_forms { DistrictEditor, NewDistrictDialog }
import ./figure_upload { FigureUpload }

pub view GradesPanel(year: Int, plan: Plan, may_edit: Bool) {
  var is_adding = false
  var edited_id = ""

  <div class="row">
    <p>{say(:progress(plan.districts.size, plan.missing_grades()))}</p>
    <div class="row end">
      <FiguresLink year={year}/>
      <FigureUpload year={year} may_edit={may_edit}/>
      if may_edit {
        <button on.click={@is_adding = true}><Icon name={icons.plus}/>{say(:add)}</button>
      }
    </div>
  </div>
  if plan.districts.is_empty() {
    <p class="empty">{say(:empty)}</p>
  } else if may_edit {
    <GradeEditor year={year} plan={plan} on.open={@edited_id = value}/>
  } else {
    <GradeTable plan={plan}/>
  }
  if @is_adding {
    <NewDistrictDialog year={year} on.close={@is_adding = false}/>
  }
  if plan.district(@edited_id) is some(district) {
    <DistrictEditor year={year} district={district} on.close={@edited_id = ""}/>
  }
}

view GradeEditor(year: Int, plan: Plan, on.open: Text) {
  live help: Text? = if plan.theme_scales.size > 0 { say(:figures_help) } else { none }

  <GradeTable plan={plan} help={@help}>
    view name(row) {
      <button class="link" aria-label={say(:change(row.name))} on.click={on.open(row.id)}>
        {row.name}
      </button>
    }
    view grade(row, cell) {
      match source_of(plan, cell.theme_id) {
        :chosen => <GradePicker year={year} cell={cell}/>
        :residents => <GradeBadge grade={cell.grade}/>
        :figure(theme) => <div class="figure">
          <FigureField
            slot={Slot { year, district_id: row.id, theme_id: theme.id }}
            saved={plan.district(row.id)?.figures.get(theme.id)}
            aria-label={say(:figure_of(shown(theme.name), row.name))}
          />
          <GradeBadge grade={cell.grade}/>
        </div>
      }
    }
  </GradeTable>
}

// Where a column's grades come from, which decides what can be edited in its cells.
type Source = chosen | residents | figure(Theme)

fn source_of(plan: Plan, theme_id: Text?) -> Source {
  if plan.scale_of(theme_id) is none { return :chosen }
  id = theme_id else return :residents
  :figure(plan.theme(id) else panic("a scale's theme is in the plan"))
}

view GradePicker(year: Int, cell: GradeCell) {
  // A grade shows as soon as it's picked, and goes back if the server refuses it.
  live slot = Slot { year, district_id: cell.district_id, theme_id: cell.theme_id }
  live grade: Grade? = Server.districts.set_grade.pending_for(@slot)?.grade else cell.grade

  fn pick(typed: Str) {
    picked = Grade.of(typed.to_int() else return) else return
    Server.districts.set_grade(@slot, @grade, picked)
  }

  <select
    class="grade grade-{@grade else 0}"
    aria-label={cell.label}
    value="{@grade else 0}"
    on.change={pick(value)}
  >
    if @grade is none { <option value="0">"–"</option> }
    for choice in 1..=4 { <option value="{choice}">"{choice}"</option> }
  </select>
}

view FigureField(slot: Slot, saved: Figure?, ...input) {
  // A figure stays as it's typed, and goes back if the server refuses it.
  live figure: Figure? = if Server.districts.set_figure.pending_for(slot) is some(sent) {
    sent.figure
  } else {
    saved
  }

  <input
    inputmode="decimal"
    value={@figure}
    on.change={Server.districts.set_figure(slot, @figure, value)}
    ...
  />
}

table Say                             | text: Literal? {
  progress(count: Int, missing: Int)  | `{count, plural, one {# district} other {# districts}}, {missing, plural, =0 {no grades} one {# grade} other {# grades}} missing`
  add                                 | `Add a district`
  empty                               | `Add the city's districts, and then grade each one.`
  figure_of(theme: Text, place: Text) | `{theme} figure of {place}`
  figures_help                        | `Under a theme's scale, type the figure and the grade follows. It's from 0 to a billion, with at most two decimals and no thousands separators.`
  change(name: Text)                  | `Edit {name}`
}

Say is translated
