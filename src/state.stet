// What the server saves, and the rules that it follows. Rows are held in memory, and each change is
// synced to a log on disk before the reply is sent.
part invariants

import unicode
import extra/text_order
import server/members
import server/private_rows { Private }
import server/saved_state
import server/store
import ../share/audit
import ../share/formula { Results }
import ../share/plan { Name, Plan }
import ../share/ranking { Ranking }
import ./record { Entry }
import ./roles { Role }
import ./round { Round }
import ./rules

// A form shows the message that follows each `where`.
pub type UserName = Text
  where not it.is_blank() and it.char_count() <= 100, "Enter a name of up to 100 characters."

pub data SentRanking { ranking: Ranking, at: Moment }

pub data Publication { results: Results, at: Moment }

// The name is kept too, since an invitation can be renamed or withdrawn once it's off its seat.
// The id is none only if `old_seats.leaver` can't tell it.
pub data Holder { id: Text?, name: Text }

pub data DelegateIndexes { person: store.Index<(Int, Text)> }

// In a year, a person holds one seat at a time. They can be moved from one district to another.
pub DelegateIndexes is store.Indexes<(Int, Text), Text> {
  fn add_keys(edit self, key: (Int, Text), person_id: Text) {
    @person.add_unique((key.0, person_id))
  }
}

pub data RecordIndexes {
  sends: store.Index<(Int, Text)>,  // by year and district name
  senders: store.Index<Text>,       // the same entries, by user id
  seats: store.Index<Int>,          // by year, with the opening of ranking among them
}

pub RecordIndexes is store.Indexes<(Int, Text), Entry> {
  fn add_keys(edit self, key: (Int, Text), entry: Entry) {
    if entry.event is :ranked(district) {
      @sends.add((key.0, district))
      @senders.add(entry.author_id)
    }

    if entry.event.seat_district_name() is not none or entry.event is :opened(_) {
      @seats.add(key.0)
    }
  }
}

pub type State {
  // By user id. Show these to others, and not email addresses.
  pub names: store.Table<Text, UserName> = store.Table(),
  pub rounds: store.Table<Int, Round> = store.Table(),  // by year

  // The user id of each delegate, by year and district id.
  pub delegates: store.Table<(Int, Text), Text, store.InMemory, DelegateIndexes> = store.Table(),

  // Who had each seat when it was last emptied.
  pub leavers: store.Table<(Int, Text), Holder> = store.Table(),
  pub has_settled_old_seats: Bool = false,  // Whether old_seats.stet has made its one guess.

  // These have the same keys. Each is owned by its district, and sealed until it's published.
  pub rankings: store.Table<(Int, Text), Private<SentRanking>> = store.Table(),
  pub publications: store.Table<Int, Publication> = store.Table(),  // by year

  // By year, and then in order.
  pub record: store.Table<(Int, Text), Entry, store.InMemory, RecordIndexes> = store.Table(),
}

pub State is store.Tables

pub fn State.latest_year(self) -> Int? { @rounds.all().keys().last() }

pub fn State.year_under_way(self) -> Int? {
  year = try @latest_year()
  if @rounds.get(year)?.stage == :published { none } else { year }
}

pub fn State.district_of(self, year: Int, person_id: Str) -> Text? {
  ((_, district_id), _) = try @delegates.find(it => it.person, (year, person_id))
  district_id
}

pub fn State.has_a_seat_in_any_year(self, person_id: Str) -> Bool {
  // A rule and the code both call this, so they'd agree with a slip in it.
  claim result == any key: (Int, Text) { @delegates.row(key) == person_id }

  @delegates.all().keys().any(key => @delegates.get(key) == person_id)
}

// Who has the seat, or else had it last that year.
pub fn State.last_holder(self, seat: (Int, Text)) -> Holder? {
  // A rule and the code both call this, so they'd agree with a slip in it.
  claim if @delegates.row(seat) is some(holder_id) {
    result == Holder { id: holder_id, name: @names.row(holder_id) else "" }
  } else {
    result == @leavers.row(seat)
  }

  id = @delegates.get(seat) else return @leavers.get(seat)
  Holder { id, name: @names.get(id) else "" }
}

// Saves an edited draft, whose grades then follow each figure and scale at once.
pub fn State.save_draft(edit self, year: Int, draft: Plan) {
  @rounds.put(year, Round { plan: draft.regraded() })
}

pub const database = saved_state.Database<State>.new()

// Users sign in with an email address that they've shown is theirs. Their session is in a cookie.
pub const store_options: saved_state.Options = saved_state.Options {
  members: members.Options {
    token_transport: :cookie,
    names: :confirmed_emails,
    // Admins can demote or disable each other, so that one who leaves can be removed.
    top_role: Role.admin.rank(),
  },
}

pub State is saved_state.Stored {
  keeps_members = true
  keeps_jobs = true
  staff_role = Role.coordinator.rank()  // The lowest rank for an export that takes `Staff`.

  // This runs after every change, whichever mutation, job or sign-up made it. If a rule is broken,
  // nothing is saved. A `proved require` shows that no mutation can break its rule.
  fn rules(before: State, after: State, edit tx: saved_state.Tx) {
    // A new table won't compile until it's listed here, which is a reminder to give it a rule.
    State {
      names: _,
      rounds: _,
      delegates: _,
      leavers: _,
      has_settled_old_seats: _,
      rankings: _,
      publications: _,
      record: _,
    } = after

    kept_names = tx.keeps_rule(
      "only a coordinator can set someone else's name",
      rules.names_are_own(before, after, tx),
    )
    proved require kept_names

    kept_delegate_names = tx.keeps_rule(
      "a delegate's name doesn't change",
      rules.delegates_keep_their_names(before, after),
    )
    proved require kept_delegate_names

    kept_coordinators = tx.keeps_rule(
      "only a coordinator changes a budget",
      rules.only_coordinators_change_budgets(before, after, tx),
    )
    proved require kept_coordinators

    kept_order = tx.keeps_rule(
      "a budget goes through its stages in order",
      rules.stages_are_in_order(before, after),
    )
    proved require kept_order

    kept_lock =
      tx.keeps_rule("locked grades and pots don't change", rules.locked_plans_stay(before, after))
    proved require kept_lock

    kept_own = tx.keeps_rule(
      "only a district's own delegate changes its ranking",
      rules.only_own_delegate_ranks(before, after, tx),
    )
    proved require kept_own

    kept_deadline = tx.keeps_rule(
      "a ranking only changes while ranking is open",
      rules.rankings_are_in_time(before, after, tx),
    )
    proved require kept_deadline

    kept_time = tx.keeps_rule(
      "ranking opens for at least 72 hours",
      rules.there_is_time_to_rank(before, after, tx),
    )
    proved require kept_time

    kept_waiting = tx.keeps_rule(
      "results wait for the deadline, or for every district",
      rules.nobody_is_cut_off(before, after, tx),
    )
    proved require kept_waiting

    kept_objections = tx.keeps_rule(
      "results wait 72 hours after a handover",
      rules.there_is_time_to_object(before, after, tx),
    )
    proved require kept_objections

    kept_results =
      tx.keeps_rule("published results never change", rules.results_stay(before, after))
    proved require kept_results

    kept_record =
      tx.keeps_rule("the public record is only added to", rules.record_stays(before, after))
    proved require kept_record

    kept_authors = tx.keeps_rule(
      "each entry has its true author and time",
      rules.entries_are_signed(before, after, tx),
    )
    proved require kept_authors

    kept_stage_entries =
      tx.keeps_rule("each change of stage is recorded", rules.stages_are_recorded(before, after))
    proved require kept_stage_entries

    kept_seat_entries =
      tx.keeps_rule("each change of a seat is recorded", rules.seats_are_recorded(before, after))
    proved require kept_seat_entries

    kept_leavers = tx.keeps_rule(
      "an empty seat remembers its last holder",
      rules.leavers_are_remembered(before, after),
    )
    proved require kept_leavers

    kept_ranking_entries = tx.keeps_rule(
      "each ranking that's sent is recorded",
      rules.rankings_are_recorded(before, after),
    )
    proved require kept_ranking_entries

    kept_limit = tx.keeps_rule(
      "a delegate adds at most 20 entries to the record in 24 hours",
      rules.record_is_not_flooded(before, after, tx),
    )
    proved require kept_limit

    kept_themes = tx.keeps_rule(
      "a ranking names only that year's themes",
      rules.ranked_themes_exist(before, after),
    )
    proved require kept_themes

    kept_formula = tx.keeps_rule(
      "results are what the formula gives",
      rules.results_follow_the_formula(before, after),
    )
    proved require kept_formula

    kept_count = tx.keeps_rule(
      "results go by just the rankings that were sent that year",
      rules.every_ranking_is_counted(before, after),
    )
    proved require kept_count
  }

  // These are true of all the rows, whoever saved them. A release won't start if one is false.
  fn invariants(before: State, after: State, edit checks: saved_state.Checks) {
    kept_seats = checks.keeps_rule(
      "a seat is for a district in that year's plan",
      seats_are_in_plans(before, after),
    )
    proved require kept_seats

    kept_rankings = checks.keeps_rule(
      "a ranking belongs to its district, in a budget that has opened",
      rankings_are_in_plans(before, after),
    )
    proved require kept_rankings

    kept_publications = checks.keeps_rule(
      "a budget has results once it's published, and not before",
      results_match_stages(before, after),
    )
    proved require kept_publications

    kept_grades = checks.keeps_rule(
      "under a scale, each grade is what its figure and the cuts give",
      grades_follow_scales(before, after),
    )
    proved require kept_grades

    // These aren't proved. They can only refuse a change to a draft.
    checks.guard_rule(
      "districts are in alphabetical order",
      districts_are_alphabetical(before, after),
    )
    checks.guard_rule(
      "no district or theme is listed twice",
      nothing_is_listed_twice(before, after),
    )
    checks.guard_rule(
      "each figure has its scale, and each scale fits its theme or population",
      scales_are_in_place(before, after),
    )

    // A start has an empty `before`, and its proof needs every row to be read.
    if before.rounds.size() == 0 { after.check_all_rows(edit checks) }
    proved require if before.is_valid() and checks.have_passed() { after.is_valid() }
  }
}
