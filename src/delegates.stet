// Who may be a delegate, and a coordinator's choice of one. seat_changes.stet makes the change.
import calls { Seen }
import server/backend { Staff, Tx }
import ./access
import ./roles
import ./seat_changes
import ./state { State }

pub data Seat { year: Int, key district_id: Text, person_id: Text? }

export query seats(_: Staff, db: State, year: Int) -> List<Seat> {
  access.round(db, year).plan.districts.map(district => seat(db, year, district.id))
}

fn seat(db: State, year: Int, district_id: Text) -> Seat {
  Seat { year, district_id, person_id: db.delegates.get((year, district_id)) }
}

// With no person, this leaves the district without a delegate.
export mutation appoint(
  staff: Staff,
  edit db: State,
  edit tx: Tx,
  seen: Seen<Seat>,
  person_id: Text?,
) {
  Seat { year, district_id, .. } = seen.value
  district = access.district_to_appoint_for(db, staff, year, district_id)
  seen.check_unchanged(seat(db, year, district_id))
  if person_id == seen.value.person_id { return }
  if person_id is some(id) { check_is_available(db, tx, year, id) }
  seat_changes.set_holder(edit db, edit tx, year, district, person_id)
}

pub fn may_serve(tx: Tx, person_id: Str) -> Bool {
  tx.members.get(person_id) is some(member)
    and not member.disabled
    and not roles.coordinates(member.role)
}

fn check_is_available(db: State, tx: Tx, year: Int, person_id: Str) {
  if not may_serve(tx, person_id) {
    fail calls.invalid("A delegate needs an active account, and can't be a coordinator.")
  }

  if db.district_of(year, person_id) is not none {
    fail calls.invalid("That person is already another district's delegate.")
  }
}

// Keeps a change to an account from leaving a district with a delegate who can't act.
pub fn check_has_no_seat(db: State, person_id: Str) {
  if db.year_under_way() is some(year) and db.district_of(year, person_id) is not none {
    fail calls.invalid("That person is a district's delegate. Replace them there first.")
  }
}
