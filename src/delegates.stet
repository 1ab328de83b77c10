// Who speaks for each district.
import calls { Seen }
import server/backend { Staff, Tx }
import ../share/plan { District }
import ./access
import ./account
import ./handovers
import ./record
import ./roles
import ./rules
import ./state { State }

pub data Seat { year: Int, key district_id: Text, person_id: Text? }

export query seats(_: Staff, db: State, year: Int) -> List<Seat> {
  access.round(db, year).plan.districts.map(district => seat(db, year, district.id))
}

fn seat(db: State, year: Int, district_id: Text) -> Seat {
  Seat { year, district_id, person_id: db.delegates.get((year, district_id)) }
}

// With no person, this leaves the district without a delegate.
export mutation appoint(
  staff: Staff,
  edit db: State,
  edit tx: Tx,
  seen: Seen<Seat>,
  person_id: Text?,
) {
  Seat { year, district_id, .. } = seen.value
  district = access.district_to_appoint_for(db, staff, year, district_id)
  seen.check_unchanged(seat(db, year, district_id))
  if person_id == seen.value.person_id { return }
  if person_id is some(id) { check_is_available(db, tx, year, id) }
  if access.round(db, year).stage is :ranking(_) {
    handovers.change_seat(edit db, edit tx, year, district, person_id)
  } else if person_id is some(id) {
    fill_seat(edit db, edit tx, year, district, id)
  } else {
    vacate_seat(edit db, edit tx, year, district)
  }
}

pub fn fill_seat(edit db: State, edit tx: Tx, year: Int, district: District, person_id: Str) {
  db.delegates.put((year, district.id), person_id)
  name = account.name_of(db, person_id)
  record.add(edit db, edit tx, year, :appointed(district.name, name))
}

pub fn vacate_seat(edit db: State, edit tx: Tx, year: Int, district: District) {
  if not db.delegates.has((year, district.id)) { return }
  db.empty_seat((year, district.id))
  record.add(edit db, edit tx, year, :vacated(district.name))
}

// Each seat that has changed is one of these districts', and has its new entry in the record.
pub spec fn changes_are_recorded(
  before: State,
  after: State,
  year: Int,
  districts: [District],
) -> Bool {
  every key: (Int, Text) {
    if after.delegates.row(key) != before.delegates.row(key) {
      key.0 == year and any district in districts {
        district.id == key.1
          and record.has_gained(
            before,
            after,
            year,
            rules.seat_event(after, district, after.delegates.row(key)),
          )
      }
    }
  }
}

pub fn may_serve(tx: Tx, person_id: Str) -> Bool {
  tx.members.get(person_id) is some(member)
    and not member.disabled
    and not roles.coordinates(member.role)
}

fn check_is_available(db: State, tx: Tx, year: Int, person_id: Str) {
  if not may_serve(tx, person_id) {
    fail calls.invalid("A delegate needs an active account, and can't be a coordinator.")
  }

  if db.district_of(year, person_id) is not none {
    fail calls.invalid("That person is already another district's delegate.")
  }
}

// Keeps a change to an account from leaving a district with a delegate who can't act.
pub fn check_has_no_seat(db: State, person_id: Str) {
  if db.year_under_way() is some(year) and db.district_of(year, person_id) is not none {
    fail calls.invalid("That person is a district's delegate. Replace them there first.")
  }
}

// A disabled delegate keeps the seat but can't rank, which could cost the district all its money.
pub fn record_disabling(edit db: State, edit tx: Tx, person_id: Str, is_disabled: Bool) {
  year = db.year_under_way() else return
  district_id = db.district_of(year, person_id) else return
  saved = access.round(db, year)
  district = saved.plan.district(district_id) else panic("a delegate's district is in the plan")
  name = account.name_of(db, person_id)
  if not is_disabled {
    record.add(edit db, edit tx, year, :enabled(district.name, name))
  } else if saved.stage is :ranking(_) {
    handovers.announce(edit db, edit tx, year, district, :disabled(name), person_id)
  } else {
    record.add(edit db, edit tx, year, :disabled(district.name, name))
  }
}
