// How the saved rows agree with one another. `State.invariants` gives each test its name, and runs
// it after every change, and on all the rows when a new release starts.
part of state

// What other proofs need from the tests below.
pub spec fn State.is_valid(self) -> Bool {
  every key: (Int, Text) {
    if @delegates.row(key) is not none { has_district(@rounds.row(key.0), key.1) }
  }
}

pub proof fn new_state_is_valid() { claim State {}.is_valid() }

// This reads every row, so it's only for a start.
fn State.check_all_rows(self, edit checks: saved_state.Checks) {
  claim if checks.have_passed() { @is_valid() }

  checks.guard_rule("the stored rows are valid", @all_rows_are_valid())
}

fn State.all_rows_are_valid(self) -> Bool {
  claim result == @is_valid()

  @delegates.all().keys().all(key => has_district(@rounds.get(key.0), key.1))
}

// A change could break this by saving a seat, or by removing a district or a budget.
fn seats_are_in_plans(before: State, after: State) -> Bool {
  after.delegates.all_changes(before.delegates, ((year, id), _, now) => {
    now is none or has_district(after.rounds.get(year), id)
  })
    and after.rounds.all_changes(before.rounds, (year, was, now) => {
      previous = was else return true
      previous.plan.districts.all(
        it => not after.delegates.has((year, it.id)) or has_district(now, it.id)
      )
    })
}

fn has_district(saved: Round?, id: Str) -> Bool {
  saved is some(budget) and budget.plan.districts.any(district => district.id == id)
}

// The order settles a tie for a leftover centavo.
fn districts_are_alphabetical(before: State, after: State) -> Bool {
  after.rounds.all_new_values(
    before.rounds,
    saved => saved.plan.districts.map(it => it.name),
    names => {
      keys = names.map(name => text_order.sort_key(name))
      keys == keys.sorted()
    },
  )
}

// A district that was listed twice would get two shares for one ranking.
fn nothing_is_listed_twice(before: State, after: State) -> Bool {
  after.rounds.all_new_values(
    before.rounds,
    saved => saved.plan.districts.map(it => (it.id, it.name)),
    labels => are_distinct(labels),
  )
    and after.rounds.all_new_values(
      before.rounds,
      saved => saved.plan.themes.map(it => (it.id, it.name)),
      labels => are_distinct(labels),
    )
}

fn are_distinct(labels: [(Text, Name)]) -> Bool {
  Set.of(labels.map(((id, _)) => id)).size == labels.size
    and Set.of(labels.map(((_, name)) => unicode.name_key(name))).size == labels.size
}
