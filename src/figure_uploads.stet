// A coordinator's upload of a spreadsheet of figures, which is previewed and then confirmed.
import calls { Seen }
import server/backend { Staff, Tx }
import ../share/audit
import ../share/plan { District, Plan }
import ./access
import ./districts
import ./round { Round }
import ./sheet_reader { Fault, Faults, Row }
import ./state { State }

// A district that the file adds has an empty id, until it's saved.
pub type Preview = refused(faults: List<Fault>) | ready(before: Plan, after: Plan)

// This is a query, so it can't save anything.
export query preview(staff: Staff, db: State, year: Int, file: List<u8>) -> Preview {
  preview_of(access.plan_to_edit(db, staff, year), file)
}

// The preview is worked out again, and has to be the very one that the coordinator saw.
export mutation confirm(
  staff: Staff,
  edit db: State,
  edit tx: Tx,
  year: Int,
  file: List<u8>,
  seen: Seen<Preview>,
) {
  claim if succeeds {
    (old db).rounds.row(year) is some(was)
      and db.rounds.row(year) is some(now)
      and any previewed: Plan {
        seen.value == Preview.ready(was.plan, previewed)
          and is_same_but_for_new_ids(now.plan, previewed, was.plan)
      }
  }

  draft = access.plan_to_edit(db, staff, year)
  current = preview_of(draft, file)
  seen.check_unchanged(
    current,
    message: "The draft has changed since this preview, so nothing was saved.",
  )
  :ready(_, after) = current else fail calls.invalid("That file has faults, so nothing was saved.")

  saved = with_new_ids(after, draft, edit tx)
  prove seen.value == Preview.ready(draft, after) and is_same_but_for_new_ids(saved, after, draft)
  prove has_every_district_of(saved, draft)
  db.rounds.put(year, Round { plan: saved })
}

fn with_new_ids(previewed: Plan, before: Plan, edit tx: Tx) -> Plan {
  claim is_same_but_for_new_ids(result, previewed, before)
  claim if audit.grades_follow_scales(previewed) { audit.grades_follow_scales(result) }
  claim if has_every_district_of(previewed, before) { has_every_district_of(result, before) }

  var listed = List<District>()
  for done, district in previewed.districts {
    invariant listed.size == done
    invariant every i in 0..done {
      is_same_but_for_a_new_id(listed[i], previewed.districts[i], before)
    }

    is_new = before.district(district.id) is none
    listed.push(if is_new { District { ..district, id: tx.new_id() } } else { district })
  }

  Plan { ..previewed, districts: listed }
}

spec fn is_same_but_for_new_ids(saved: Plan, previewed: Plan, before: Plan) -> Bool {
  identical(saved, Plan { ..previewed, districts: saved.districts })
    and saved.districts.size == previewed.districts.size
    and every i, district in saved.districts {
      is_same_but_for_a_new_id(district, previewed.districts[i], before)
    }
}

spec fn is_same_but_for_a_new_id(saved: District, previewed: District, before: Plan) -> Bool {
  identical(saved, District { ..previewed, id: saved.id })
    and (saved.id == previewed.id or every known in before.districts { known.id != previewed.id })
}

fn preview_of(draft: Plan, file: [u8]) -> Preview {
  claim if result is :ready(before, after) {
    identical(before, draft)
      and audit.grades_follow_scales(after)
      and has_every_district_of(after, draft)
  }

  rows = sheet_reader.read(file, draft) catch Faults(found) { return :refused(found.listed) }
  :ready(draft, merged(draft, rows).regraded())
}

fn merged(draft: Plan, rows: [Row]) -> Plan {
  claim has_every_district_of(result, draft)

  var listed = draft.districts.map(district => updated(district, rows))
  added = rows.filter(row => not draft.districts.any(district => district.name == row.name))
  if not added.is_empty() {
    listed += added.map(it => District {
      id: "",
      name: it.name,
      residents: it.residents,
      figures: it.figures,
    })

    districts.alphabetize(edit listed)
  }

  Plan { ..draft, districts: listed }
}

fn updated(district: District, rows: [Row]) -> District {
  row = rows.first_where(it => it.name == district.name) else return district
  var figures = copy district.figures
  for theme_id, figure in row.figures { figures[theme_id] = figure }
  District { ..district, residents: row.residents, figures }
}

// No district is lost, and so neither is its delegate.
spec fn has_every_district_of(after: Plan, before: Plan) -> Bool {
  every was in before.districts {
    any now in after.districts { now.id == was.id }
  }
}
