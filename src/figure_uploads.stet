// A coordinator's upload of a spreadsheet of figures, which is previewed and then confirmed.
import calls { Seen }
import server/backend { Staff, Tx }
import ../share/plan { District, Plan }
import ./access
import ./districts
import ./sheet_reader { Fault, Faults, Row }
import ./state { State }

// A district that the file adds has an empty id, until it's saved.
pub type Preview = refused(faults: List<Fault>) | ready(before: Plan, after: Plan)

// This is a query, so it can't save anything.
export query preview(staff: Staff, db: State, year: Int, file: List<u8>) -> Preview {
  preview_of(access.plan_to_edit(db, staff, year), file)
}

// The preview is worked out again, and has to be the very one that the coordinator saw.
export mutation confirm(
  staff: Staff,
  edit db: State,
  edit tx: Tx,
  year: Int,
  file: List<u8>,
  seen: Seen<Preview>,
) {
  draft = access.plan_to_edit(db, staff, year)
  current = preview_of(draft, file)
  seen.check_unchanged(
    current,
    message: "The draft has changed since this preview, so nothing was saved.",
  )
  :ready(_, after) = current else fail calls.invalid("That file has faults, so nothing was saved.")

  var saved = copy after
  for edit district in saved.districts {
    if draft.district(district.id) is none { district.id = tx.new_id() }
  }

  db.save_draft(year, saved)
}

fn preview_of(draft: Plan, file: [u8]) -> Preview {
  rows = sheet_reader.read(file, draft) catch Faults(found) { return :refused(found.listed) }
  :ready(draft, merged(draft, rows).regraded())
}

fn merged(draft: Plan, rows: [Row]) -> Plan {
  var listed = draft.districts.map(district => updated(district, rows))
  added = rows.filter(row => not draft.districts.any(district => district.name == row.name))
  if not added.is_empty() {
    listed += added.map(it => District {
      id: "",
      name: it.name,
      residents: it.residents,
      figures: it.figures,
    })

    districts.alphabetize(edit listed)
  }

  Plan { ..draft, districts: listed }
}

fn updated(district: District, rows: [Row]) -> District {
  row = rows.first_where(it => it.name == district.name) else return district
  var figures = copy district.figures
  for theme_id, figure in row.figures { figures[theme_id] = figure }
  District { ..district, residents: row.residents, figures }
}
