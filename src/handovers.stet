// A handover is a change of seat, or the disabling of a delegate, between the opening of ranking
// and the results. One coordinator can make one, so it has to happen in the open.
import server/backend { Tx }
import server/jobs { Queue }
import ../share/plan { District }
import ./access
import ./account
import ./handover_mail { Notice, Notices }
import ./record { Entry, Handover, Line }
import ./state { State }

const time_to_object = 72h

// With no person, this empties the seat.
pub fn change_seat(edit db: State, edit tx: Tx, year: Int, district: District, person_id: Text?) {
  seat = (year, district.id)
  (leaver_id, last) = (db.delegates.get(seat), db.last_holder(seat))
  change: Handover = match (person_id, last) {
    (none, _) => :unseated(last?.name else panic("an empty seat isn't emptied"))
    (some(id), some(holder)) if holder.id != id => :replaced(account.name_of(db, id), holder.name)
    (some(id), _) => :seated(account.name_of(db, id))
  }

  if person_id is some(id) { db.delegates.put(seat, id) } else { db.empty_seat(seat) }
  announce(edit db, edit tx, year, district, change, leaver_id)

  // The stored reply to their last send has the ranking in it.
  if leaver_id is some(id) { tx.withhold_stored_responses(id) }
}

// Records a handover, which starts the wait, and tells whoever it shuts out.
pub fn announce(
  edit db: State,
  edit tx: Tx,
  year: Int,
  district: District,
  change: Handover,
  shut_out_id: Text?,
) {
  record.add(edit db, edit tx, year, :handover(district.name, change))
  member = tx.members.get(shut_out_id else return) else return
  if member.invited { return }
  Notices {}.add(edit tx, member.id, Notice {
    address: member.name,
    year,
    district: district.name,
    change,
    author: account.name_of(db, tx.user_id),
    wait_end: wait_end(db, year) else panic("there has just been a handover"),
  })
}

// Results can't be published before this. It's none if the year has had no handover.
pub fn wait_end(db: State, year: Int) -> Moment? {
  claim every id: Text {
    if is_handover(db, year, id) and db.record.row((year, id)) is some(entry) {
      result is some(end) and end >= entry.at + 72h
    }
  }

  claim if result is some(end) {
    any id: Text {
      is_handover(db, year, id)
        and db.record.row((year, id)) is some(entry)
        and end == entry.at + 72h
    }
  }

  (try entries(db, year).map(((_, entry)) => entry.at).max()) + time_to_object
}

// With the newest first.
export query of_district(db: State, year: Int, district_id: Text) -> List<Line> by anyone {
  district = access.round(db, year).plan.district(district_id) else return []
  entries(db, year)
    .filter(((_, entry)) => entry.event.seat() == district.name)
    .map((((_, id), entry)) => entry.line(id))
    .reversed()
}

// The year's handovers, with their keys in the record, and the oldest first.
fn entries(db: State, year: Int) -> List<((Int, Text), Entry)> {
  openings = db.record.all_with_key(it => it.openings, year).keys()
  db.record
    .all_with_key(it => it.seats, year)
    .to_list()
    .filter(((key, entry)) => entry.event is :handover(_, _) or openings.any(it => it.1 < key.1))
}

// An earlier release recorded a handover like any other change of seat, so its place tells.
pub spec fn is_handover(db: State, year: Int, id: Text) -> Bool {
  match db.record.row((year, id))?.event {
    some(:handover(_, _)) => true
    some(:appointed(_, _)) | some(:vacated(_)) | some(:disabled(_, _)) => any opening: Text {
      opening < id and db.record.row((year, opening))?.event is some(:opened(_))
    }
    else => false
  }
}
