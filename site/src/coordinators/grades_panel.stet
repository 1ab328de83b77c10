// The districts and their grades.
import icons { Icon }
import messages
import /share/plan { Grade, Plan }
import /src/districts { Slot }
import ../grade_table { GradeBadge, GradeCell, GradeTable }
import ./district_forms { DistrictEditor, NewDistrictDialog }

pub view GradesPanel(year: Int, plan: Plan, may_edit: Bool) {
  var is_adding = false
  var edited_id = ""

  <div class="row">
    <p>{say(:progress(plan.districts.size, plan.missing_grades()))}</p>
    if may_edit {
      <button class="end" on.click={@is_adding = true}><Icon name={icons.plus}/>{say(:add)}</button>
    }
  </div>
  if plan.districts.is_empty() {
    <p class="empty">{say(:empty)}</p>
  } else {
    <GradeTable plan={plan}>
      view district(row) {
        if may_edit {
          <button class="link" aria-label={say(:change(row.name))} on.click={@edited_id = row.id}>
            {row.name}
          </button>
        } else {
          {row.name}
        }
      }
      view grade(cell) {
        if may_edit {
          <GradePicker year={year} cell={cell}/>
        } else {
          <GradeBadge grade={cell.grade}/>
        }
      }
    </GradeTable>
  }
  if @is_adding {
    <NewDistrictDialog year={year} on.close={@is_adding = false}/>
  }
  if plan.district(@edited_id) is some(district) {
    <DistrictEditor year={year} district={district} on.close={@edited_id = ""}/>
  }
}

view GradePicker(year: Int, cell: GradeCell) {
  // A grade shows as soon as it's picked, and goes back if the server refuses it.
  live slot = Slot { year, district_id: cell.district_id, theme_id: cell.theme_id }
  live grade: Grade? = Server.districts.set_grade.pending_for(@slot)?.grade else cell.grade

  fn pick(typed: Str) {
    picked = Grade.of(typed.to_int() else return) else return
    Server.districts.set_grade(@slot, @grade, picked)
  }

  <select
    class="grade grade-{@grade else 0}"
    aria-label={cell.label}
    value="{@grade else 0}"
    on.change={pick(value)}
  >
    if @grade is none { <option value="0">"–"</option> }
    for choice in 1..=4 { <option value="{choice}">"{choice}"</option> }
  </select>
}

table Say                            | text: Literal? {
  progress(count: Int, missing: Int) | `{count, plural, one {# district} other {# districts}}, {missing, plural, =0 {no grades} one {# grade} other {# grades}} missing`
  add                                | `Add a district`
  empty                              | `Add the city's districts, and then grade each one.`
  change(name: Text)                 | `Edit {name}`
}

Say is translated
