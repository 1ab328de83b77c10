// What the server saves, and the rules that it follows. Rows are held in memory, and each change is
// synced to a log on disk before the reply is sent.
import server/members
import server/private_rows { Private }
import server/saved_state
import server/store
import ../share/ranking { Ranking }
import ./roles { Role }
import ./round { Round }

// A form shows the message that follows each `where`.
pub type UserName = Text
  where not it.is_blank() and it.char_count() <= 100, "Enter a name of up to 100 characters."

pub data SentRanking { ranking: Ranking, at: Moment }

pub data DelegateIndexes { person: store.Index<(Int, Text)> }

// In any one year, a person speaks for only one district.
pub DelegateIndexes is store.Indexes<(Int, Text), Text> {
  fn add_keys(edit self, key: (Int, Text), person_id: Text) {
    @person.add_unique((key.0, person_id))
  }
}

pub type State {
  // By user id. Show these to others, and not email addresses.
  pub names: store.Table<Text, UserName> = store.Table(),
  pub rounds: store.Table<Int, Round> = store.Table(),  // by year

  // The user id of each delegate, by year and district id.
  pub delegates: store.Table<(Int, Text), Text, store.InMemory, DelegateIndexes> = store.Table(),

  // These have the same keys. Each is owned by its district, and sealed until it's published.
  pub rankings: store.Table<(Int, Text), Private<SentRanking>> = store.Table(),
}

pub State is store.Tables

pub fn State.latest_year(self) -> Int? { @rounds.all().keys().last() }

pub fn State.year_under_way(self) -> Int? {
  year = try @latest_year()
  if @rounds.get(year)?.stage == :published { none } else { year }
}

pub fn State.district_of(self, year: Int, person_id: Str) -> Text? {
  ((_, district_id), _) = try @delegates.find(it => it.person, (year, person_id))
  district_id
}

pub const database = saved_state.Database<State>.new()

// Users sign in with an email address that they've shown is theirs. Their session is in a cookie.
pub const store_options: saved_state.Options = saved_state.Options {
  members: members.Options {
    token_transport: :cookie,
    names: :confirmed_emails,
    // So that an admin who leaves can be removed by another. Any admin can then demote or disable
    // the rest, so say that in your README.
    top_role: Role.admin.rank(),
  },
}

pub State is saved_state.Stored {
  keeps_members = true
  keeps_jobs = true
  staff_role = Role.coordinator.rank()  // The lowest rank for an export that takes `Staff`.

  // This runs after every change, whichever mutation, job or sign-up made it. If a rule is broken,
  // nothing is saved. To add a rule, copy one of these, and test it in state.tests.
  fn rules(before: State, after: State, edit tx: saved_state.Tx) {
    // A new table won't compile until it's listed here. Give it a rule, or write `name: _`.
    State { names, rounds, delegates, rankings } = after

    only_own_name = names.all_changes(before.names, (member_id, _, _) => member_id == tx.user_id)
    tx.guard_rule(
      "only a coordinator can set someone else's name",
      only_own_name or tx.role >= Role.coordinator.rank(),
    )

    by_coordinator = rounds.all_changes(before.rounds, (_, _, _) => roles.coordinates(tx.role))
      and delegates.all_changes(before.delegates, (_, _, _) => roles.coordinates(tx.role))
    kept_by_coordinator = tx.keeps_rule("only a coordinator changes a budget", by_coordinator)
    proved require kept_by_coordinator

    in_order =
      rounds.all_changes(before.rounds, (_, was, now) => round.is_in_order(was?.stage, now?.stage))
    kept_in_order = tx.keeps_rule("a budget goes through its stages in order", in_order)
    proved require kept_in_order

    stays_locked = rounds.all_changes(before.rounds, (_, was, now) => {
      previous = was else return true
      previous.stage is :grading or (now is some(next) and next.plan == previous.plan)
    })

    kept_locked = tx.keeps_rule("locked grades and pots don't change", stays_locked)
    proved require kept_locked

    by_own_delegate = rankings.all_changes(before.rankings, (key, _, _) => {
      before.delegates.get(key) == tx.user_id and not roles.coordinates(tx.role)
    })

    kept_own = tx.keeps_rule("only a district's own delegate changes its ranking", by_own_delegate)
    proved require kept_own

    in_time = rankings.all_changes(before.rankings, (key, _, _) => {
      before.rounds.get(key.0)?.stage is some(:ranking(deadline)) and tx.now < deadline
    })

    kept_in_time = tx.keeps_rule("a ranking only changes while ranking is open", in_time)
    proved require kept_in_time

    themes_exist = rankings.all_changes(before.rankings, (key, _, now) => {
      sealed = now else return true
      sent = sealed.read(private_rows.read_as(key.1)) else return false
      rounds.get(key.0) is some(its_round) and its_round.plan.has_themes(sent.ranking.priorities)
    })

    tx.guard_rule("a ranking names only that year's themes", themes_exist)
  }
}
