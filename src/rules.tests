// These tests break each rule in `State.rules` on purpose. The mutations never do, so nothing else
// would notice if a rule were weakened or removed.
import ../share/formula { Results }
import ../share/plan { District, Plan, Theme }
import ../share/ranking { Ranking }
import ../share/scale { Cuts, Measure, Scale }
import ./names
import ./record { Entry }
import ./roles { Role }
import ./round { Round, Stage }
import ./state { Holder, Publication }
import ./test_helpers/sample_state { rank, sample }

// Returns the rule that stops this edit, if any does. Carla is a coordinator, and nobody else is.
// `events` go in the public record as part of the same change.
fn broken_rule(
  before: State,
  user_id: Str,
  make_edit: fn(edit State),
  events: [Event] = [],
) -> Text? {
  role: Role = if user_id == "carla" { :coordinator } else { :delegate }
  var after = copy before, tx = saved_state.fake_tx(user_id, Moment.epoch(), role.rank())
  make_edit(edit after)
  for event in events { record.add(edit after, edit tx, 2028, event) }
  saved_state.run_rules(before, after, edit tx)
  tx.broken_rule.map(rule => "{rule.text()}")
}

test "only a coordinator can set someone else's name" {
  expect broken_rule(State {}, each("ana", "carla"), db => db.names.put("ana", "Ana")) is none
  expect broken_rule(State {}, "bia", db => db.names.put("ana", "Ana"))
    == "only a coordinator can set someone else's name"
}

test "a delegate's name doesn't change, even once their budget is published" {
  refusal = "a delegate's name doesn't change"
  var before = sample(each(Stage.grading, Stage.published))
  before.names.put("ana", "Ana")
  before.names.put("davi", "Davi")
  expect broken_rule(before, "carla", db => db.names.put("ana", "Mal")) == refusal
  expect broken_rule(before, "carla", db => db.names.remove("ana")) == refusal
  expect broken_rule(before, "carla", db => db.names.put("davi", "David")) is none
}

test "only a coordinator changes a budget" {
  expect broken_rule(State {}, "carla", db => db.rounds.put(2028, Round {}), events: [:started])
    is none
  expect broken_rule(State {}, "ana", db => db.rounds.put(2028, Round {}))
    == "only a coordinator changes a budget"
}

test "nobody makes themselves a delegate" {
  expect broken_rule(State {}, "ana", db => db.delegates.put((2028, "ilhas"), "ana"))
    == "only a coordinator changes a budget"
}

const in_an_hour = Moment.epoch() + 1h
const in_72_hours = Moment.epoch() + 72h

fn set_stage(edit db: State, stage: Stage) {
  db.rounds.put(2028, sample(stage).rounds.get(2028) else never)
}

test "a budget goes through its stages in order" {
  expect broken_rule(
    sample(:locked),
    "carla",
    db => set_stage(edit db, :ranking(in_72_hours)),
    events: [:opened(in_72_hours)],
  ) is none
  wrong_steps: [(Stage, Stage)] = [
    (:grading, :ranking(in_an_hour)),
    (:ranking(in_an_hour), :grading),
    (:ranking(in_an_hour), :locked),
    (:ranking(in_an_hour), :ranking(in_an_hour - 1m)),
    (:locked, :published),
    (:published, :ranking(in_an_hour)),
  ]

  for (from, to) in wrong_steps {
    expect broken_rule(sample(from), "carla", db => set_stage(edit db, to))
      == "a budget goes through its stages in order"
  }
}

test "locked grades and pots don't change" {
  before = sample(each(Stage.locked, Stage.ranking(in_an_hour), Stage.published))
  var edited = before.rounds.get(2028) else never
  if each(true, false) {
    edited.plan.districts[0].population = 4
  } else {
    edited.plan.themes[0].pot = 1
  }

  expect broken_rule(before, "carla", db => db.rounds.put(2028, edited))
    == "locked grades and pots don't change"
}

const by_heads = Scale { cuts: Cuts { first: 50.01, second: 60, third: 70 }, source: "Censo" }
const by_holes = Scale { ..by_heads, measure: Measure { name: "Potholes" } }

// The figures give the grades that `sample` has.
fn add_scales(edit plan: Plan) {
  plan.population_scale = by_heads
  plan.theme_scales["paving"] = by_holes
  for edit district in plan.districts { district.figures["paving"] = 60 }
}

test "locked scales and figures don't change, even if the grades would stay the same" {
  var before = sample(each(Stage.locked, Stage.ranking(in_an_hour), Stage.published))
  _ = before.rounds.update(2028, it => add_scales(edit it.plan))
  var edited = before.rounds.get(2028) else never
  match each("figure", "source", "removal") {
    "figure" => edited.plan.districts[0].figures["paving"] = 61
    "source" => edited.plan.theme_scales["paving"] = Scale { ..by_holes, source: "Obras" }
    else => edited.plan.population_scale = none
  }

  expect broken_rule(before, "carla", db => db.rounds.put(2028, edited))
    == "locked grades and pots don't change"
}

test "only a district's own delegate changes its ranking" {
  refusal = "only a district's own delegate changes its ranking"
  var before = sample(:ranking(in_an_hour))
  expect broken_rule(before, "ana", db => rank(edit db, "ilhas"), events: [:ranked("Ilhas")])
    is none
  expect broken_rule(before, each("bia", "carla", ""), db => rank(edit db, "ilhas")) == refusal

  rank(edit before, "ilhas")
  expect broken_rule(before, "bia", db => db.rankings.remove((2028, "ilhas"))) == refusal

  before.delegates.put((2028, "centro"), "carla")
  expect broken_rule(before, "carla", db => rank(edit db, "centro")) == refusal
}

test "a ranking only changes while ranking is open" {
  before = sample(each(Stage.grading, Stage.locked, Stage.ranking(Moment.epoch()), Stage.published))
  expect broken_rule(before, "ana", db => rank(edit db, "ilhas"))
    == "a ranking only changes while ranking is open"
}

test "a ranking names only that year's themes" {
  expect broken_rule(
    sample(:ranking(in_an_hour)),
    "ana",
    db => rank(edit db, "ilhas", theme_id: "stadium"),
    events: [:ranked("Ilhas")],
  ) == "a ranking names only that year's themes"
}

fn publish(edit db: State) {
  set_stage(edit db, :published)
  results = Results(db.rounds.get(2028)?.plan else never, access.published_rankings(db, 2028))
  db.publications.put(2028, Publication { results, at: Moment.epoch() })
}

fn add_a_centavo(edit db: State) {
  _ = db.publications.update(2028, it => {
    it.results.divisions[0].shares[0].part.gets_leftover = true
  })
}

test "ranking opens for at least 72 hours, and one that's open can be extended by less" {
  early = in_72_hours - 1ms
  expect broken_rule(sample(:locked), "carla", db => set_stage(edit db, :ranking(early)), events: [
    :opened(early),
  ]) == "ranking opens for at least 72 hours"
  expect broken_rule(
    sample(:ranking(in_an_hour)),
    "carla",
    db => set_stage(edit db, :ranking(early)),
    events: [:extended(early)],
  ) is none
}

test "results wait for the deadline, or for every district" {
  var before = sample(:ranking(in_an_hour))
  rank(edit before, "ilhas")
  expect broken_rule(before, "carla", publish)
    == "results wait for the deadline, or for every district"
  rank(edit before, "centro")
  expect broken_rule(before, "carla", publish, events: [:published]) is none
  expect broken_rule(sample(:ranking(Moment.epoch())), "carla", publish, events: [:published])
    is none
}

test "results wait 72 hours after each of that year's handovers, even past the deadline" {
  var before = sample(:ranking(Moment.epoch()))
  entry = Entry {
    at: Moment.epoch() - 72h,
    author_id: "carla",
    author: "",
    event: :handover("Ilhas", :disabled("Ana")),
  }

  recent = Entry { ..entry, at: entry.at + 1ms }
  before.record.put((2028, "2"), entry)
  before.record.put((2027, "3"), recent)
  expect broken_rule(before, "carla", publish, events: [:published]) is none

  // It may come earlier in the record, if the clock has been set back.
  before.record.put((2028, each("1", "3")), recent)
  expect broken_rule(before, "carla", publish, events: [:published])
    == "results wait 72 hours after a handover"
}

test "results are what the formula gives, and never change" {
  var before = sample(:ranking(Moment.epoch()))
  rank(edit before, "ilhas")
  refusal = "results are what the formula gives"
  expect broken_rule(before, "carla", db => set_stage(edit db, :published), events: [:published])
    == "a budget has results once it's published, and not before"
  expect broken_rule(
    before,
    "carla",
    db => {
      publish(edit db)
      add_a_centavo(edit db)
    },
    events: [:published],
  ) == refusal

  publish(edit before)
  expect broken_rule(before, "carla", add_a_centavo) == "published results never change"
}

test "results go by just the rankings that were sent that year" {
  var before = sample(:ranking(Moment.epoch()))
  rank(edit before, "ilhas")
  sent = Ranking { priorities: ["paving"] }
  var counted = Map.of(["ilhas"], id => (Text(id), sent))
  match each("left out", "made up", "altered") {
    "left out" => counted.clear()
    "made up" => counted["centro"] = sent
    else => counted["ilhas"] = Ranking { ..sent, attendance: 9 }
  }

  results = Results(before.rounds.get(2028)?.plan else never, counted)
  expect broken_rule(
    before,
    "carla",
    db => {
      set_stage(edit db, :published)
      db.publications.put(2028, Publication { results, at: Moment.epoch() })
    },
    events: [:published],
  ) == "results go by just the rankings that were sent that year"
}

test "the public record is only added to" {
  entry = Entry { at: Moment.epoch(), author_id: "carla", author: "Carla", event: :unlocked }
  var before = State {}
  before.names.put("carla", "Carla")
  before.record.put((2028, "1"), entry)
  expect broken_rule(before, "carla", db => db.record.put((2028, "2"), entry)) is none
  expect broken_rule(before, "carla", db => db.record.remove((2028, "1"))) is not none
  expect broken_rule(before, "carla", db => db.record.put((2028, "1"), Entry {
    ..entry,
    event: :locked,
  })) is not none
}

test "an entry can't be put in another's name, or given another time" {
  entry = Entry { at: Moment.epoch(), author_id: "carla", author: "Carla", event: :unlocked }
  forged = each(
    Entry { ..entry, author_id: "ana" },
    Entry { ..entry, author: "Ana" },
    Entry { ..entry, at: in_an_hour },
  )
  var before = State {}
  before.names.put("carla", "Carla")
  expect broken_rule(before, "carla", db => db.record.put((2028, "1"), forged))
    == "each entry has its true author and time"
}

test "each change of stage is recorded, as the step that it was" {
  refusal = "each change of stage is recorded"
  later = in_72_hours + 1h
  steps: [(Stage, Stage, Event)] = [
    (:grading, :locked, :locked),
    (:locked, :grading, :unlocked),
    (:locked, :ranking(in_72_hours), :opened(in_72_hours)),
    (:locked, :ranking(later), :opened(later)),
    (:ranking(in_an_hour), :ranking(later), :extended(later)),
  ]

  for (from, to, right) in steps {
    expect broken_rule(sample(from), "carla", db => set_stage(edit db, to)) == refusal
    for (_, _, event) in steps {
      broken = broken_rule(sample(from), "carla", db => set_stage(edit db, to), events: [event])
      expect if event == right { broken is none } else { broken == refusal }
    }
  }

  var empty_draft = State {}
  empty_draft.rounds.put(2028, Round {})
  expect broken_rule(State {}, "carla", db => db.rounds.put(2028, Round {})) == refusal
  expect broken_rule(empty_draft, "carla", db => db.rounds.remove(2028)) == refusal
  expect broken_rule(sample(:ranking(Moment.epoch())), "carla", publish) == refusal
}

fn seat_davi(edit db: State) { db.delegates.put((2028, "ilhas"), "davi") }

fn unseat_ana(edit db: State) {
  db.delegates.remove((2028, "ilhas"))
  db.leavers.put((2028, "ilhas"), Holder { id: "ana", name: db.names.get("ana") else "" })
}

test "each change of a seat is recorded, with its district and its new delegate" {
  refusal = "each change of a seat is recorded"
  var before = sample(each(Stage.grading, Stage.locked))
  before.names.put("davi", "Davi")

  // An earlier entry doesn't count, and nor does one in another year's record.
  entry = Entry {
    at: Moment.epoch(),
    author_id: "carla",
    author: "",
    event: :appointed("Ilhas", "Davi"),
  }

  before.record.put((2028, "1"), entry)
  expect broken_rule(before, "carla", seat_davi) == refusal
  expect broken_rule(before, "carla", db => {
    seat_davi(edit db)
    db.record.put((2027, "2"), entry)
  }) == refusal

  expect broken_rule(before, "carla", seat_davi, events: [entry.event]) is none
  wrong: [Event] = [:appointed("Centro", "Davi"), :appointed("Ilhas", "Ana"), :vacated("Ilhas")]
  expect broken_rule(before, "carla", seat_davi, events: wrong) == refusal
  expect broken_rule(before, "carla", unseat_ana, events: [:vacated("Ilhas")]) is none
  expect broken_rule(before, "carla", unseat_ana, events: [:vacated("Centro")]) == refusal
}

test "once ranking has opened, a seat's entry names who lost it, and tells accounts apart" {
  var seated = sample(:ranking(in_an_hour))
  for id in ["ana", "davi"] { seated.names.put(id, "Ana") }
  var emptied = copy seated
  unseat_ana(edit emptied)
  var never_filled = copy emptied
  never_filled.leavers.clear()

  expect entries_that_pass(seated, seat_davi) == [:handover("Ilhas", :replaced("Ana", "Ana"))]
  expect entries_that_pass(seated, unseat_ana) == [:handover("Ilhas", :unseated("Ana"))]
  expect entries_that_pass(emptied, seat_davi) == [:handover("Ilhas", :replaced("Ana", "Ana"))]
  expect entries_that_pass(never_filled, seat_davi) == [:handover("Ilhas", :seated("Ana"))]
  expect entries_that_pass(emptied, db => db.delegates.put((2028, "ilhas"), "ana"))
    == [:handover("Ilhas", :seated("Ana"))]
}

fn entries_that_pass(before: State, make_edit: fn(edit State)) -> List<Event> {
  candidates: [Event] = [
    :appointed("Ilhas", "Ana"),
    :vacated("Ilhas"),
    :handover("Ilhas", :seated("Ana")),
    :handover("Ilhas", :replaced("Ana", "Ana")),
    :handover("Ilhas", :replaced("Ana", "Bia")),
    :handover("Centro", :replaced("Ana", "Ana")),
    :handover("Ilhas", :unseated("Ana")),
    :handover("Ilhas", :unseated("Bia")),
  ]

  candidates.filter(event => broken_rule(before, "carla", make_edit, events: [event]) is none)
}

test "an empty seat remembers its last holder" {
  refusal = "an empty seat remembers its last holder"
  var before = sample(:locked)
  expect broken_rule(before, "carla", db => db.delegates.remove((2028, "ilhas")), events: [
    :vacated("Ilhas"),
  ]) == refusal

  unseat_ana(edit before)
  davi = Holder { id: "davi", name: "" }
  expect broken_rule(before, "carla", db => db.leavers.put((2028, "ilhas"), davi)) == refusal
  expect broken_rule(before, "carla", db => db.leavers.clear()) == refusal
}

test "a last holder can be filled in just once, and only for a seat that has none" {
  refusal = "an empty seat remembers its last holder"
  var before = sample(:locked)
  unseat_ana(edit before)
  expect broken_rule(before, "", db => settle(edit db, "sul")) is none
  expect broken_rule(before, "", db => settle(edit db, each("ilhas", "centro"))) == refusal

  before.has_settled_old_seats = true
  expect broken_rule(before, "", db => settle(edit db, "sul")) == refusal
  expect broken_rule(before, "carla", db => { db.has_settled_old_seats = false }) == refusal
}

fn settle(edit db: State, district_id: Str) {
  db.has_settled_old_seats = true
  db.leavers.put((2028, district_id), Holder { id: "davi", name: "Davi" })
}

test "each ranking that's sent is recorded, under its own district" {
  expect broken_rule(sample(:ranking(in_an_hour)), "ana", db => rank(edit db, "ilhas"), events: [
    :ranked("Centro"),
  ]) == "each ranking that's sent is recorded"
}

test "a delegate adds at most 20 entries to the record in 24 hours, whatever their year" {
  refusal = "a delegate adds at most 20 entries to the record in 24 hours"
  sent = Event.ranked("Ilhas")
  entry = Entry { at: Moment.epoch() - 24h + 1ms, author_id: "ana", author: "", event: sent }
  var before = sample(:ranking(in_an_hour))
  for i in 0..19 { before.record.put((2027, "{i}"), entry) }
  before.record.put((2028, "expired"), Entry { ..entry, at: Moment.epoch() - 24h })
  before.record.put((2028, "another's"), Entry { ..entry, author_id: "bia" })
  expect broken_rule(before, "ana", db => rank(edit db, "ilhas"), events: [sent]) is none
  expect broken_rule(before, "ana", db => rank(edit db, "ilhas"), events: [sent, sent]) == refusal
  expect broken_rule(before, "ana", _ => {}, events: [:locked]) == refusal

  before.record.put((2028, "twentieth"), entry)
  expect broken_rule(before, "ana", db => rank(edit db, "ilhas"), events: [sent]) == refusal
}

// ## State.invariants

test "a seat is for a district in that year's plan" {
  refusal = "a seat is for a district in that year's plan"
  before = sample(:grading)
  expect broken_rule(before, "carla", remove_ilhas) == refusal
  expect broken_rule(before, "carla", db => db.rounds.remove(2028), events: [:discarded]) == refusal
  expect broken_rule(
    before,
    "carla",
    db => {
      unseat_ana(edit db)
      remove_ilhas(edit db)
    },
    events: [:vacated("Ilhas")],
  ) is none
}

fn remove_ilhas(edit db: State) {
  _ = db.rounds.update(2028, it => it.plan.districts.truncate(1))
}

test "there are no results before a budget is published" {
  before = sample(:ranking(in_an_hour))
  early = Publication {
    results: Results(before.rounds.get(2028)?.plan else never, Map()),
    at: Moment.epoch(),
  }

  expect broken_rule(before, each("carla", "ana"), db => db.publications.put(2028, early))
    == "a budget has results once it's published, and not before"
}

fn rule_against(edit_plan: fn(edit Plan)) -> Text? {
  broken_rule(sample(:grading), "carla", db => {
    _ = db.rounds.update(2028, it => edit_plan(edit it.plan))
  })
}

test "districts are in alphabetical order, whatever their capitals and accents" {
  expect rule_against(plan => { plan.districts[0].name = "água Branca" }) is none
  expect rule_against(plan => { plan.districts[0].name = "Sul" })
    == "districts are in alphabetical order"
}

test "no district or theme is listed twice, by its id or by its name" {
  refusal = "no district or theme is listed twice"
  (sul, parks) = (
    District { id: "sul", name: "Sul", residents: 1 },
    Theme { id: "parks", name: "Parks", pot: 1 },
  )
  expect rule_against(plan => plan.districts.push(sul)) is none
  expect rule_against(plan => plan.districts.push(District { ..sul, id: "centro" })) == refusal
  expect rule_against(plan => plan.districts.push(District { ..sul, name: "ILHAS" })) == refusal
  expect rule_against(plan => plan.themes.push(parks)) is none
  expect rule_against(plan => plan.themes.push(Theme { ..parks, id: "paving" })) == refusal
  expect rule_against(plan => plan.themes.push(Theme { ..parks, name: "PAVING" })) == refusal
}

test "two names that only read the same pass, since an earlier release may have saved them" {
  twin = District { id: "twin", name: "Ilhas\u{2800}", residents: 1 }
  expect names.read_the_same(twin.name, "Ilhas")
  expect rule_against(plan => plan.districts.push(twin)) is none
}

fn rule_against_scaled(edit_plan: fn(edit Plan)) -> Text? {
  rule_against(plan => {
    add_scales(edit plan)
    edit_plan(edit plan)
  })
}

test "under a scale, each grade is what its figure and the cuts give" {
  refusal = "under a scale, each grade is what its figure and the cuts give"
  reversed = Scale { ..by_holes, measure: Measure { name: "Clinics", more_need: :lower } }
  expect rule_against_scaled(plan => { plan.districts[1].figures["paving"] = 69.99 }) is none
  expect rule_against_scaled(plan => { plan.districts[1].figures["paving"] = 70 }) == refusal
  expect rule_against_scaled(plan => plan.districts[1].figures.clear()) == refusal
  expect rule_against_scaled(plan => plan.districts[1].shortages.clear()) == refusal
  expect rule_against_scaled(plan => { plan.districts[1].residents = 51 }) == refusal
  expect rule_against_scaled(plan => { plan.districts[1].population = none }) == refusal
  expect rule_against_scaled(plan => {
    plan.theme_scales["paving"] = reversed
    plan.districts[1].figures["paving"] = 60.01
  }) == refusal
}

test "each figure has its scale, and each scale fits its theme or population" {
  refusal = "each figure has its scale, and each scale fits its theme or population"
  expect rule_against_scaled(plan => plan.theme_scales.clear()) == refusal
  expect rule_against_scaled(plan => { plan.theme_scales["parks"] = by_holes }) == refusal
  expect rule_against_scaled(plan => { plan.theme_scales["paving"] = by_heads }) == refusal
  expect rule_against_scaled(plan => { plan.population_scale = by_holes }) == refusal
}
