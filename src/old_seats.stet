// Everything about seats that's only for an earlier release's data. That release didn't mark
// handovers in the record, and emptied seats without saving who had left.
import server/rules as callers
import ../share/plan { District }
import ./record { Entry, Event }
import ./state { database, Holder, State }

// ## Handovers that aren't marked

// One was recorded like any other change of seat, so it's told by coming after ranking opened.
// `openings` has the keys of that year's `opened` entries.
pub fn is_unmarked_handover(key: (Int, Text), event: Event, openings: [(Int, Text)]) -> Bool {
  event is :appointed(_, _) | :vacated(_) | :disabled(_, _) and openings.any(it => it.1 < key.1)
}

// ## Last holders who weren't saved

// The record has only names. So these seats are looked up once, at a start, before any district can
// be added or renamed.
pub fn settle_once() {
  if database.state().has_settled_old_seats { return }
  database.change(callers.no_caller(), (db, _) => settle(edit db))
}

fn settle(edit db: State) {
  if db.has_settled_old_seats { return }
  db.has_settled_old_seats = true
  year = db.year_under_way() else return
  entries =
    db.record.all_with_key(it => it.seats, year).to_list().map(((key, entry)) => (key.1, entry))
  saved_leavers = db.leavers.all().under(year).count()
  for district in db.rounds.get(year)?.plan.districts else [] {
    seat = (year, district.id)
    if db.last_holder(seat) is none
        and leaver(db, year, district, entries, saved_leavers) is some(holder) {
      db.leavers.put(seat, holder)
    }
  }
}

// Their account is known if they sent a ranking, or if no other has that name.
fn leaver(
  db: State,
  year: Int,
  district: District,
  entries: [(Text, Entry)],
  saved_leavers: Int,
) -> Holder? {
  // Ids are in the order that they were made, so an earlier entry was about another district.
  own = entries.filter(
    ((id, it)) => id > district.id and it.event.seat_district_name() == district.name
  )
  (last_id, last) = try own.last()
  if not empties_a_seat(last.event) { return none }

  // Each leaver who was saved has an entry that's newer than all of the earlier release's. With too
  // few after it, this is one of theirs, about another district that had this name then.
  later = entries.count(((id, it)) => id > last_id and empties_a_seat(it.event))
  if later < saved_leavers { return none }

  (_, appointment) = try own.last_where(((_, it)) => it.event is :appointed(_, _))
  :appointed(_, name) = appointment.event else return none
  if record.last_send(db, year, district.id) is some(send) and send.at >= appointment.at {
    return Holder { id: send.author_id, name }
  }

  namesakes = db.names.all().keys().filter(id => db.names.get(id) == name)
  Holder { id: if namesakes is [only] { only } else { none }, name }
}

fn empties_a_seat(event: Event) -> Bool { event is :vacated(_) | :handover(_, :unseated(_)) }
