// A coordinator's changes to the scales. With no theme, a scale is population's.
import calls { Edit, Seen }
import server/backend { Staff }
import ../share/plan { Plan }
import ../share/scale { Scale }
import ./access
import ./names
import ./state { State }

// This drops the grades that were chosen by hand, so the page warns first.
export mutation add(staff: Staff, edit db: State, year: Int, theme_id: Text?, typed: Scale) {
  var draft = access.plan_to_edit(db, staff, year)
  if theme_id is some(id) and draft.theme(id) is none {
    fail calls.not_found("That theme has been removed.")
  }

  if draft.scale_of(theme_id) is not none {
    fail calls.invalid("Someone else has just added a scale there. Check it, and try again.")
  }

  draft.set_scale(theme_id, tidy(typed, theme_id))
  db.save_draft(year, draft)
}

export mutation update(
  staff: Staff,
  edit db: State,
  year: Int,
  theme_id: Text?,
  change: Edit<Scale>,
) -> Scale {
  var draft = access.plan_to_edit(db, staff, year)
  changed = tidy(change.over(saved_scale(draft, theme_id)), theme_id)
  draft.set_scale(theme_id, changed)
  db.save_draft(year, draft)
  changed
}

export mutation remove(
  staff: Staff,
  edit db: State,
  year: Int,
  theme_id: Text?,
  seen: Seen<Scale>,
) {
  var draft = access.plan_to_edit(db, staff, year)
  seen.check_unchanged(saved_scale(draft, theme_id))
  draft.remove_scale(theme_id)
  db.save_draft(year, draft)
}

fn saved_scale(draft: Plan, theme_id: Text?) -> Scale {
  draft.scale_of(theme_id) else fail calls.not_found("That scale has been removed.")
}

fn tidy(take typed: Scale, theme_id: Text?) -> Scale {
  if (typed.measure is none) != (theme_id is none) {
    fail calls.invalid("A theme's scale has to say what's measured, and population's can't.")
  }

  typed.source = names.tidy_caption(typed.source, "source")
  if edit typed.measure is some(measure) {
    measure.name = names.tidy_caption(measure.name, "measure.name")
  }

  typed
}
