// An early release emptied seats without saving who had left, and the record has only names. Those
// seats are looked up once, at a start, before any district can be added or renamed.
import server/rules as callers
import ../share/plan { District }
import ./record { Entry }
import ./state { database, Holder, State }

pub fn settle_once() {
  if database.state().has_settled_old_seats { return }
  database.change(callers.no_caller(), (db, _) => settle(edit db))
}

fn settle(edit db: State) {
  if db.has_settled_old_seats { return }
  db.has_settled_old_seats = true
  year = db.year_under_way() else return
  entries =
    db.record.all_with_key(it => it.seats, year).to_list().map(((key, entry)) => (key.1, entry))
  untraced = untraced_emptyings(db, year, entries)
  for district in db.rounds.get(year)?.plan.districts else [] {
    seat = (year, district.id)
    if db.last_holder(seat) is none
        and leaver(db, year, district, entries, untraced) is some(holder) {
      db.leavers.put(seat, holder)
    }
  }
}

// The ids of the entries that may be the early release's. Each row of `leavers` accounts for one
// that came later.
fn untraced_emptyings(db: State, year: Int, entries: [(Text, Entry)]) -> List<Text> {
  emptyings = entries.filter(((_, it)) => it.event is :vacated(_) | :handover(_, :unseated(_)))
  traced = db.leavers.all().under(year).count()
  emptyings[..max(emptyings.size - traced, 0)].map(((id, _)) => id)
}

// Their account is known if they sent a ranking, or if no other has that name.
fn leaver(
  db: State,
  year: Int,
  district: District,
  entries: [(Text, Entry)],
  untraced: [Text],
) -> Holder? {
  // Ids are in the order that they were made, so an earlier entry was about another district.
  own = entries.filter(((id, it)) => id > district.id and it.event.seat() == district.name)
  if not untraced.has(try own.last()?.0) { return none }
  (_, appointment) = try own.last_where(((_, it)) => it.event is :appointed(_, _))
  :appointed(_, name) = appointment.event else return none
  if record.last_send(db, year, district.id) is some(send) and send.at >= appointment.at {
    return Holder { id: send.author_id, name }
  }

  namesakes = db.names.all().keys().filter(id => db.names.get(id) == name)
  Holder { id: if namesakes is [only] { only } else { none }, name }
}
