// A seat's story: it's filled, emptied or given to someone else, or its holder is disabled. Each of
// those is a `SeatChange`, which `announce` puts in the public record. While ranking is open it's a
// handover, which also tells whoever it shuts out, and starts the wait in handovers.stet.
//
// What's only for an earlier release's data is in old_seats.stet.
import server/backend { Tx }
import server/jobs { Queue }
import ../share/plan { District }
import ./access
import ./account
import ./handover_mail { Notice, Notices }
import ./handovers { time_to_object }
import ./record { Event, SeatChange }
import ./rules
import ./state { Holder, State }

// With no person, this empties the seat, which remembers who left.
pub fn set_holder(edit db: State, edit tx: Tx, year: Int, district: District, person_id: Text?) {
  seat = (year, district.id)
  leaver_id = db.delegates.get(seat)
  if person_id == leaver_id { return }
  last = db.last_holder(seat)
  change: SeatChange = if person_id is some(id) {
    db.delegates.put(seat, id)
    name = account.name_of(db, id)
    if last is some(it) and it.id != id { :replaced(name, it.name) } else { :seated(name) }
  } else {
    leaver: Holder = last else panic("the seat has a holder")
    db.delegates.remove(seat)
    db.leavers.put(seat, leaver)
    :unseated(leaver.name)
  }

  announce(edit db, edit tx, year, district, change, leaver_id)
}

// A disabled delegate keeps the seat but can't rank, which could cost the district all its money.
pub fn record_disabling(edit db: State, edit tx: Tx, person_id: Str, is_disabled: Bool) {
  year = db.year_under_way() else return
  district_id = db.district_of(year, person_id) else return
  district = access.round(db, year).plan.district(district_id)
    else panic("a delegate's district is in the plan")
  name = account.name_of(db, person_id)
  if is_disabled {
    announce(edit db, edit tx, year, district, :disabled(name), person_id)
  } else {
    record.add(edit db, edit tx, year, :enabled(district.name, name))
  }
}

// Only this chooses between a plain entry and a handover.
fn announce(
  edit db: State,
  edit tx: Tx,
  year: Int,
  district: District,
  change: SeatChange,
  shut_out_id: Text?,
) {
  // `get` would copy the whole plan, for each seat of a budget that's started or discarded.
  if db.rounds.read(year, it => it.stage) is not some(:ranking(_)) {
    return record.add(edit db, edit tx, year, plain_event(district.name, change))
  }

  record.add(edit db, edit tx, year, :handover(district.name, change))
  id = shut_out_id else return

  // The stored reply to their last send has the ranking in it, and goes with the seat.
  if change is not :disabled(_) { tx.withhold_stored_responses(id) }

  member = tx.members.get(id) else return
  if member.invited { return }
  Notices {}.add(edit tx, id, Notice {
    address: member.name,
    year,
    district: district.name,
    change,
    author: account.name_of(db, tx.user_id),
    wait_end: tx.now + time_to_object,
  })
}

// Before ranking opens, the record doesn't say who lost a seat.
fn plain_event(district: Str, change: SeatChange) -> Event {
  match change {
    :seated(name) | :replaced(name, _) => :appointed(district, name)
    :unseated(_) => :vacated(district)
    :disabled(name) => :disabled(district, name)
  }
}

// Each seat that has changed is one of these districts', and has its new entry in the record.
pub spec fn are_recorded(before: State, after: State, year: Int, districts: [District]) -> Bool {
  every key: (Int, Text) {
    if after.delegates.row(key) != before.delegates.row(key) {
      key.0 == year and any district in districts {
        district.id == key.1
          and record.has_gained(
            before,
            after,
            year,
            rules.seat_event(after, district, after.delegates.row(key)),
          )
      }
    }
  }
}
