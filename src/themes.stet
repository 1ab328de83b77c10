// A coordinator's changes to the themes and their pots.
import calls { Edit, Seen }
import server/backend { Staff, Tx }
import ../share/plan { Plan, Theme }
import ./access
import ./names
import ./state { State }

export mutation add(staff: Staff, edit db: State, edit tx: Tx, year: Int, typed: Theme) -> Text {
  var draft = access.plan_to_edit(db, staff, year)
  theme = Theme { ..typed, id: tx.new_id(), name: names.for_theme(typed.name, draft) }
  draft.themes.push(theme)
  db.save_draft(year, draft)
  theme.id
}

export mutation update(
  staff: Staff,
  edit db: State,
  year: Int,
  id: Text,
  change: Edit<Theme>,
) -> Theme {
  var draft = access.plan_to_edit(db, staff, year)
  at = position(draft, id)
  typed = change.over(draft.themes[at])
  name = names.for_theme(typed.name, draft, was: draft.themes[at].name)
  theme = Theme { ..typed, id, name }
  draft.themes[at] = theme
  db.save_draft(year, draft)
  theme
}

export mutation remove(staff: Staff, edit db: State, year: Int, seen: Seen<Theme>) {
  var draft = access.plan_to_edit(db, staff, year)
  removed = draft.themes.remove(position(draft, seen.value.id))
  seen.check_unchanged(removed)
  draft.remove_scale(removed.id)
  for edit district in draft.districts { _ = district.shortages.swap_remove(removed.id) }
  db.save_draft(year, draft)
}

fn position(draft: Plan, id: Str) -> Size {
  draft.themes.find_where(theme => theme.id == id)
    else fail calls.not_found("That theme has been removed.")
}
