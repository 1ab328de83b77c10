// How the saved rows agree with one another. `State.invariants` gives each test its name, and runs
// it after every change, and on all the rows when a new release starts.
part of state

// What other proofs need from the tests below.
pub spec fn State.is_valid(self) -> Bool {
  every key: (Int, Text) {
    if @delegates.row(key) is not none { has_district(@rounds.row(key.0), key.1) }
  }
    and every key: (Int, Text) {
      if @rankings.row(key) is some(sealed) {
        sealed.owner == key.1 and may_have_ranked(@rounds.row(key.0), key.1)
      }
    }
    and every year: Int {
      (@publications.row(year) is not none) == (@rounds.row(year)?.stage == :published)
    }
}

pub proof fn new_state_is_valid() { claim State {}.is_valid() }

// This reads every row, so it's only for a start.
fn State.check_all_rows(self, edit checks: saved_state.Checks) {
  claim if checks.have_passed() { @is_valid() }

  checks.guard_rule("the stored rows are valid", @all_rows_are_valid())
}

fn State.all_rows_are_valid(self) -> Bool {
  claim result == @is_valid()

  @delegates.all().keys().all(key => has_district(@rounds.get(key.0), key.1))
    and @rankings.all()
      .keys()
      .all(key => @rankings.get(key)?.owner == key.1 and may_have_ranked(@rounds.get(key.0), key.1))
    and @rounds.all().keys().all(year => @results_match_stage(year))
    and @publications.all().keys().all(year => @results_match_stage(year))
}

// A change could break this by saving a seat, or by removing a district or a budget.
fn seats_are_in_plans(before: State, after: State) -> Bool {
  after.delegates.all_changes(before.delegates, ((year, id), _, now) => {
    now is none or has_district(after.rounds.get(year), id)
  })
    and after.rounds.all_changes(before.rounds, (year, was, now) => {
      previous = was else return true
      previous.plan.districts.all(
        it => not after.delegates.has((year, it.id)) or has_district(now, it.id)
      )
    })
}

fn has_district(saved: Round?, id: Str) -> Bool {
  saved is some(found) and found.plan.districts.any(district => district.id == id)
}

// Otherwise a ranking would earn no share, or its delegate couldn't read it.
fn rankings_are_in_plans(before: State, after: State) -> Bool {
  after.rankings.all_changes(before.rankings, ((year, id), _, now) => {
    sealed = now else return true
    sealed.owner == id and may_have_ranked(after.rounds.get(year), id)
  })
    and after.rounds.all_changes(before.rounds, (_, was, now) => {
      previous = was else return true
      previous.stage is :grading | :locked
        or previous.plan.districts.all(it => may_have_ranked(now, it.id))
    })
}

fn may_have_ranked(saved: Round?, id: Str) -> Bool {
  saved?.stage is some(:ranking(_)) | some(:published) and has_district(saved, id)
}

// A year that was already wrong is let off, for the proof's sake. At a start, none is.
fn results_match_stages(before: State, after: State) -> Bool {
  after.rounds.all_changes(before.rounds, (year, _, _) => {
    after.results_match_stage(year) or not before.results_match_stage(year)
  })
    and after.publications.all_changes(
      before.publications,
      (year, _, _) => after.results_match_stage(year),
    )
}

fn State.results_match_stage(self, year: Int) -> Bool {
  @publications.has(year) == (@rounds.get(year)?.stage == :published)
}

fn grades_follow_scales(before: State, after: State) -> Bool {
  after.rounds.all_new_values(before.rounds, saved => saved.plan, audit.grades_follow_scales)
}

// A figure that outlived its scale would come back under the next one.
fn scales_are_in_place(before: State, after: State) -> Bool {
  after.rounds.all_new_values(
    before.rounds,
    saved => saved.plan,
    it => {
      it.population_scale?.measure is none
        and it.theme_scales.all(
          (id, scale) => it.theme(id) is not none and scale.measure is not none
        )
        and it.districts.all(district => district.figures.all((id, _) => it.theme_scales.has(id)))
    },
  )
}

// The order settles a tie for a leftover centavo.
fn districts_are_alphabetical(before: State, after: State) -> Bool {
  after.rounds.all_new_values(
    before.rounds,
    saved => saved.plan.districts.map(it => it.name),
    names => {
      keys = names.map(name => text_order.sort_key(name))
      keys == keys.sorted()
    },
  )
}

// A district that was listed twice would get two shares for one ranking.
fn nothing_is_listed_twice(before: State, after: State) -> Bool {
  after.rounds.all_new_values(
    before.rounds,
    saved => saved.plan.districts.map(it => (it.id, it.name)),
    labels => are_distinct_as_saved(labels),
  )
    and after.rounds.all_new_values(
      before.rounds,
      saved => saved.plan.themes.map(it => (it.id, it.name)),
      labels => are_distinct_as_saved(labels),
    )
}

// This mustn't tidy the names first, as `names.read_the_same` does. An earlier release may have
// saved two that read the same, and the server wouldn't start on its data.
fn are_distinct_as_saved(labels: [(Text, Name)]) -> Bool {
  Set.of(labels.map(((id, _)) => id)).size == labels.size
    and Set.of(labels.map(((_, name)) => unicode.name_key(name))).size == labels.size
}
