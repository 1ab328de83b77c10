// A handover is a change of seat, or the disabling of a delegate, between the opening of ranking
// and the results. One coordinator can make one, so it has to happen in the open. seat_changes.stet
// records it, and this file finds it again, for the wait and for a district's page.
import ./access
import ./old_seats
import ./record { Line }
import ./state { State }

pub const time_to_object = 72h

type Key = (Int, Text)  // in the record

// Results can't be published before this. It's none if the year has had no handover. This reads all
// of the year's record, since a walk over an index isn't proved not to panic.
pub fn wait_end(db: State, year: Int) -> Moment? {
  claim every key: Key {
    if key.0 == year and is_handover(db, key) and db.record.row(key) is some(entry) {
      result is some(end) and end >= entry.at + 72h
    }
  }

  claim if result is some(end) {
    any key: Key {
      key.0 == year
        and is_handover(db, key)
        and db.record.row(key) is some(entry)
        and end == entry.at + 72h
    }
  }

  keys = db.record.all().under(year).keys()
  prove every key: Key {
    keys.has(key) == (key.0 == year and db.record.row(key) is not none)
  }

  handovers = handovers_among(db, keys)
  prove every key in handovers { key.0 == year and is_handover(db, key) }
  prove every key in keys {
    if is_handover(db, key) { handovers.has(key) }
  }

  end_of_wait(db, handovers)
}

// The same time, if it's still to come. Every visitor's page asks for this.
pub fn held_until(db: State, year: Int, now: Moment) -> Moment? {
  end = try end_of_wait(db, handovers_among(db, seat_keys(db, year)))
  if now < end { end } else { none }
}

// With the newest first.
export query of_district(db: State, year: Int, district_id: Text) -> List<Line> by anyone {
  district = access.round(db, year).plan.district(district_id) else return []
  handovers_among(db, seat_keys(db, year))
    .filter_map(key => db.record.get(key)?.line(key.1))
    .filter(line => line.event.seat_district_name() == district.name)
    .reversed()
}

fn seat_keys(db: State, year: Int) -> List<Key> {
  db.record.all_with_key(it => it.seats, year).keys()
}

fn handovers_among(db: State, keys: [Key]) -> List<Key> {
  openings = keys.filter(key => db.record.get(key)?.event is some(:opened(_)))
  keys.filter(key => {
    event = db.record.get(key)?.event else return false
    event is :handover(_, _) or old_seats.is_unmarked_handover(key, event, openings)
  })
}

fn end_of_wait(db: State, handovers: [Key]) -> Moment? {
  (try handovers.filter_map(key => db.record.get(key)?.at).max()) + time_to_object
}

pub spec fn is_handover(db: State, key: Key) -> Bool {
  match db.record.row(key)?.event {
    some(:handover(_, _)) => true
    some(:appointed(_, _)) | some(:vacated(_)) | some(:disabled(_, _)) => any opening: Key {
      opening.0 == key.0 and opening.1 < key.1 and db.record.row(opening)?.event is some(:opened(_))
    }
    else => false
  }
}
