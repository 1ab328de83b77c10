// A coordinator's changes to the districts, their grades and their figures.
import calls { Edit, Seen }
import extra/text_order
import server/backend { Staff, Tx }
import ../share/plan { District, Grade, Name, Plan, Residents }
import ../share/scale { Figure }
import ./access
import ./names
import ./seat_changes
import ./state { State }

pub data Details { name: Name, residents: Residents }

// One cell of the table of grades. With no theme, it's the district's population grade.
pub data Slot { year: Int, district_id: Text, theme_id: Text? }

export mutation add(staff: Staff, edit db: State, edit tx: Tx, year: Int, typed: Details) -> Text {
  var draft = access.plan_to_edit(db, staff, year)
  id = tx.new_id()
  name = names.for_district(typed.name, draft)
  insert(edit draft, District { id, name, residents: typed.residents })
  db.save_draft(year, draft)
  id
}

export mutation update(
  staff: Staff,
  edit db: State,
  year: Int,
  id: Text,
  change: Edit<Details>,
) -> Details {
  var draft = access.plan_to_edit(db, staff, year)
  saved = draft.districts.remove(position(draft, id))
  typed = change.over(Details { name: saved.name, residents: saved.residents })
  details = Details { ..typed, name: names.for_district(typed.name, draft, was: saved.name) }
  insert(edit draft, District { ..saved, name: details.name, residents: details.residents })

  // The order may have changed, but every seat still has its district.
  prove every was in access.round(db, year).plan.districts {
    any now in draft.districts { now.id == was.id }
  }

  db.save_draft(year, draft)
  details
}

export mutation remove(staff: Staff, edit db: State, edit tx: Tx, year: Int, seen: Seen<District>) {
  var draft = access.plan_to_edit(db, staff, year)
  removed = draft.districts.remove(position(draft, seen.value.id))
  seen.check_unchanged(removed)
  seat_changes.set_holder(edit db, edit tx, year, removed, none)
  db.save_draft(year, draft)
}

// `was` is the grade that the coordinator's screen showed.
export mutation set_grade(staff: Staff, edit db: State, slot: Slot, was: Grade?, grade: Grade) {
  var draft = access.plan_to_edit(db, staff, slot.year)
  if slot.theme_id is some(id) and draft.theme(id) is none {
    fail calls.not_found("That theme has been removed.")
  }

  if draft.scale_of(slot.theme_id) is not none {
    fail calls.invalid("That grade comes from a scale, so it can't be chosen by hand.")
  }

  at = position(draft, slot.district_id)
  replaced = replace_grade(edit draft.districts[at], slot.theme_id, grade)
  if replaced != was and replaced != grade {
    fail calls.invalid("Someone else has just changed that grade. Check it, and try again.")
  }

  db.save_draft(slot.year, draft)
}

fn replace_grade(edit district: District, theme_id: Text?, grade: Grade) -> Grade? {
  id = theme_id else return replace(edit district.population, grade)
  replaced = district.shortages.swap_remove(id)
  district.shortages[id] = grade
  replaced
}

// `was` is the figure that the coordinator's screen showed. With no figure, this removes it.
export mutation set_figure(
  staff: Staff,
  edit db: State,
  slot: Slot,
  was: Figure?,
  figure: Figure?,
) {
  var draft = access.plan_to_edit(db, staff, slot.year)
  theme_id = slot.theme_id else fail calls.invalid("Only a theme that has a scale takes figures.")
  if not draft.theme_scales.has(theme_id) {
    fail calls.invalid("Only a theme that has a scale takes figures.")
  }

  at = position(draft, slot.district_id)
  replaced = draft.districts[at].figures.swap_remove(theme_id)
  if replaced != was and replaced != figure {
    fail calls.invalid("Someone else has just changed that figure. Check it, and try again.")
  }

  if figure is some(typed) { draft.districts[at].figures[theme_id] = typed }
  db.save_draft(slot.year, draft)
}

fn position(draft: Plan, id: Str) -> Size {
  draft.districts.find_where(district => district.id == id)
    else fail calls.not_found("That district has been removed.")
}

fn insert(edit draft: Plan, take district: District) {
  draft.districts.push(district)
  alphabetize(edit draft.districts)
}

pub fn alphabetize(edit listed: List<District>) {
  // "Sé" and "Se" have the same key, and their order mustn't depend on which was edited last.
  listed.sort_by(it => (text_order.sort_key(it.name), it.name[..]))
}
