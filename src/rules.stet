// The rules that every change has to follow. `State.rules` gives each one its name.
import server/private_rows
import server/saved_state { Tx }
import ../share/audit
import ../share/plan { District }
import ../share/ranking { Ranking }
import ./access
import ./record { Event, SeatChange }
import ./roles
import ./round { Stage }
import ./state { Holder, State }

pub fn names_are_own(before: State, after: State, tx: Tx) -> Bool {
  roles.coordinates(tx.role)
    or after.names.all_changes(before.names, (id, _, _) => id == tx.user_id)
}

// Residents know a delegate only by name, so a new name would pass for a new delegate.
pub fn delegates_keep_their_names(before: State, after: State) -> Bool {
  after.names.all_changes(
    before.names,
    (id, was, now) => was is none or now == was or not after.has_a_seat_in_any_year(id),
  )
}

pub fn only_coordinators_change_budgets(before: State, after: State, tx: Tx) -> Bool {
  after.rounds.all_changes(before.rounds, (_, _, _) => roles.coordinates(tx.role))
    and after.delegates.all_changes(before.delegates, (_, _, _) => roles.coordinates(tx.role))
}

pub fn stages_are_in_order(before: State, after: State) -> Bool {
  after.rounds.all_changes(
    before.rounds,
    (_, was, now) => round.is_in_order(was?.stage, now?.stage),
  )
}

pub fn locked_plans_stay(before: State, after: State) -> Bool {
  after.rounds.all_changes(before.rounds, (_, was, now) => {
    previous = was else return true
    previous.stage is :grading or (now is some(next) and next.plan == previous.plan)
  })
}

pub fn only_own_delegate_ranks(before: State, after: State, tx: Tx) -> Bool {
  after.rankings.all_changes(before.rankings, (key, _, _) => {
    before.delegates.get(key) == tx.user_id and not roles.coordinates(tx.role)
  })
}

pub fn rankings_are_in_time(before: State, after: State, tx: Tx) -> Bool {
  after.rankings.all_changes(before.rankings, (key, _, _) => {
    before.rounds.get(key.0)?.stage is some(:ranking(deadline)) and tx.now < deadline
  })
}

pub fn ranked_themes_exist(before: State, after: State) -> Bool {
  after.rankings.all_changes(before.rankings, ((year, district_id), _, now) => {
    sealed = now else return true
    sent = sealed.read(private_rows.read_as(district_id)) else return false
    after.rounds.get(year)?.plan.has_themes(sent.ranking.priorities) == true
  })
}

// A deadline is never brought forward, and the rule below waits for it, so every district has this
// long.
pub fn there_is_time_to_rank(before: State, after: State, tx: Tx) -> Bool {
  after.rounds.all_changes(before.rounds, (_, was, now) => {
    some(:ranking(deadline)) = now?.stage else return true
    was?.stage is some(:ranking(_)) or deadline >= tx.now + 72h
  })
}

pub fn nobody_is_cut_off(before: State, after: State, tx: Tx) -> Bool {
  after.rounds.all_changes(before.rounds, (year, was, now) => {
    some(:ranking(deadline)) = was?.stage else return true
    next = now else return false
    next.stage is :ranking(_)
      or tx.now >= deadline
      or next.plan.districts.all(district => after.rankings.has((year, district.id)))
  })
}

pub fn there_is_time_to_object(before: State, after: State, tx: Tx) -> Bool {
  after.publications.all_changes(
    before.publications,
    (year, _, _) => has_no_recent_handover(after, year, tx.now),
  )
}

fn has_no_recent_handover(db: State, year: Int, now: Moment) -> Bool {
  claim result == every key: (Int, Text) {
    if key.0 == year and db.record.row(key) is some(entry) and entry.event is :handover(_, _) {
      now >= entry.at + 72h
    }
  }

  db.record.all().under(year).keys().all(key => {
    entry = db.record.get(key) else return true
    entry.event is not :handover(_, _) or now >= entry.at + 72h
  })
}

pub fn results_follow_the_formula(before: State, after: State) -> Bool {
  after.publications.all_changes(before.publications, (year, _, now) => {
    published = now else return true
    after.rounds.get(year) is some(saved) and audit.passes(published.results, saved.plan)
  })
}

pub fn every_ranking_is_counted(before: State, after: State) -> Bool {
  after.publications.all_changes(before.publications, (year, _, now) => {
    counted = now?.results.rankings else return true
    has_just_the_senders(counted, after, year) and counted == access.published_rankings(after, year)
  })
}

// This looks them up itself, so that it wouldn't agree with a slip in `published_rankings`.
fn has_just_the_senders(counted: Map<Text, Ranking>, db: State, year: Int) -> Bool {
  claim if every id: Text { counted.has(id) == db.rankings.has((year, id)) } { result }

  db.rankings.all().under(year).keys().all(key => counted.has(key.1))
    and counted.all((id, _) => db.rankings.has((year, id)))
}

pub fn results_stay(before: State, after: State) -> Bool {
  after.publications.all_old_rows(before.publications, _ => false)
}

pub fn record_stays(before: State, after: State) -> Bool {
  after.record.all_old_rows(before.record, _ => false)
}

// ## What has to go in the public record

pub fn entries_are_signed(before: State, after: State, tx: Tx) -> Bool {
  author = after.names.get(tx.user_id) else ""
  after.record.all_changes(before.record, (_, _, now) => {
    entry = now else return true
    entry.author_id == tx.user_id and entry.author == author and entry.at == tx.now
  })
}

pub fn stages_are_recorded(before: State, after: State) -> Bool {
  after.rounds.all_changes(before.rounds, (year, was, now) => {
    was?.stage == now?.stage or adds_entry(before, after, year, step_taken(was?.stage, now?.stage))
  })
}

fn step_taken(from: Stage?, to: Stage?) -> Event {
  match to {
    none => :discarded
    some(:grading) => if from is none { :started } else { :unlocked }
    some(:locked) => :locked
    some(:ranking(deadline)) => if from is some(:locked) {
      :opened(deadline)
    } else {
      :extended(deadline)
    }
    some(:published) => :published
  }
}

pub fn seats_are_recorded(before: State, after: State) -> Bool {
  after.delegates.all_changes(before.delegates, ((year, id), _, now) => {
    districts = districts_of(after, year) + districts_of(before, year)
    districts.any(it => {
      event: Event = if before.rounds.get(year)?.stage is some(:ranking(_)) {
        :handover(it.name, handover_to(before, (year, id), now))
      } else {
        seat_event(after, it, now)
      }

      it.id == id and adds_entry(before, after, year, event)
    })
  })
}

fn handover_to(before: State, seat: (Int, Text), person_id: Text?) -> SeatChange {
  last = before.last_holder(seat)
  id = person_id else return :unseated(last?.name else "")
  name = before.names.get(id) else ""
  if last is some(holder) and holder.id != id {
    :replaced(name, holder.name)
  } else {
    :seated(name)
  }
}

// Otherwise a coordinator could empty a seat first, and a new account would pass for the old one.
// Only once may a last holder be filled in, for a seat that has none.
pub fn leavers_are_remembered(before: State, after: State) -> Bool {
  if before.has_settled_old_seats and not after.has_settled_old_seats { return false }
  is_settling = after.has_settled_old_seats and not before.has_settled_old_seats
  after.delegates.all_changes(before.delegates, (seat, was, now) => {
    id = was else return true
    now is not none or after.leavers.get(seat) == Holder { id, name: before.names.get(id) else "" }
  })
    and after.leavers.all_changes(before.leavers, (seat, was, _) => {
      (before.delegates.has(seat) or (is_settling and was is none))
        and not after.delegates.has(seat)
    })
}

pub fn seat_event(db: State, district: District, person_id: Text?) -> Event {
  id = person_id else return :vacated(district.name)
  :appointed(district.name, db.names.get(id) else "")
}

pub fn rankings_are_recorded(before: State, after: State) -> Bool {
  after.rankings.all_changes(before.rankings, ((year, id), _, _) => {
    districts_of(after, year)
      .any(it => it.id == id and adds_entry(before, after, year, :ranked(it.name)))
  })
}

// A send is the only entry that anyone but a coordinator can add, and they come one at a time.
pub fn record_is_not_flooded(before: State, after: State, tx: Tx) -> Bool {
  roles.coordinates(tx.role) or after.record.all_changes(before.record, (_, _, now) => {
    sends = before.record.all_with_key(it => it.senders, tx.user_id).values()
    now?.event is some(:ranked(_))
      and after.record.size() == before.record.size() + 1
      and sends.count(send => tx.now < send.at + 24h) < 20
  })
}

fn districts_of(db: State, year: Int) -> List<District> {
  db.rounds.get(year)?.plan.districts else []
}

fn adds_entry(before: State, after: State, year: Int, event: Event) -> Bool {
  not after.record.all_changes(before.record, (key, _, now) => key.0 != year or now?.event != event)
}
