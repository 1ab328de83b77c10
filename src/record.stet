// The public record of who did what to a budget, and when. It never says what a ranking holds.
import server/backend { Tx }
import ./account
import ./state { State }

pub type Event =
  | started
  | discarded
  | locked
  | unlocked
  | opened(deadline: Moment)
  | extended(deadline: Moment)
  // `appointed`, `vacated` and `disabled` are for a seat before ranking opens, and `handover` from
  // then on. An earlier release used the first three throughout, so in its entries, one that comes
  // after `opened` is a handover too (see old_seats.stet).
  | appointed(district: Text, delegate: Text)
  | vacated(district: Text)
  | ranked(district: Text)
  | published
  | disabled(district: Text, delegate: Text)
  | enabled(district: Text, delegate: Text)  // This is never a handover.
  | handover(district: Text, change: SeatChange)

// What a coordinator did to a seat.
pub type SeatChange =
  | seated(delegate: Text)  // The seat's first holder that year, or its last one again.
  | replaced(delegate: Text, last_holder: Text)  // Another account than the last holder's.
  | unseated(delegate: Text)
  | disabled(delegate: Text)

// The district's name, if this changes who can speak for it. Enabling an account doesn't count.
pub fn Event.seat_district_name(self) -> Text? {
  match self {
    :appointed(district, _)
      | :vacated(district)
      | :disabled(district, _)
      | :handover(district, _) => district
    else => none
  }
}

pub data Entry { at: Moment, author_id: Text, author: Text, event: Event }

pub fn add(edit db: State, edit tx: Tx, year: Int, take event: Event) {
  entry = Entry {
    at: tx.now,
    author_id: tx.user_id,
    author: account.name_of(db, tx.user_id),
    event,
  }

  db.record.insert((year, tx.new_id()), entry)
}

// Says who sent the ranking that a district has, and when. Its name can't have changed since.
pub fn last_send(db: State, year: Int, district_id: Str) -> Entry? {
  district = try db.rounds.get(year)?.plan.district(district_id)
  sends = db.record.all_with_key(it => it.sends, (year, district.name))
  db.record.get(try sends.reversed().limit(1).keys().first())
}

// This entry says that the district's ranking was sent, and no later one does.
pub spec fn is_last_send(db: State, year: Int, district: Text, id: Text) -> Bool {
  db.record.row((year, id))?.event == :ranked(district) and every other: Text {
    if db.record.row((year, other))?.event == :ranked(district) { other <= id }
  }
}

pub spec fn has_only_grown(before: State, after: State) -> Bool {
  after.record.has_same_origin(before.record) and every key: (Int, Text) {
    if before.record.row(key) is some(entry) { after.record.row(key) == entry }
  }
}

pub spec fn has_gained(before: State, after: State, year: Int, event: Event) -> Bool {
  any key: (Int, Text) {
    key.0 == year and before.record.row(key) is none and after.record.row(key)?.event == event
  }
}

pub data Line { key id: Text, at: Moment, author: Text, event: Event }

pub fn Entry.line(self, id: Str) -> Line { Line { id, at: @at, author: @author, event: @event } }

// `next` is what to pass as `before` for the following page, if there is one.
pub data RecordPage { lines: List<Line>, next: Text? }

const page_size = 50

export query newest(db: State, year: Int, before: Text?) -> RecordPage by anyone {
  page = db.record.all()
    .under(year)
    .reversed()
    .page(before else "", page_size, ((_, id), entry) => entry.line(id))

  RecordPage { lines: page.items, next: page.next }
}
