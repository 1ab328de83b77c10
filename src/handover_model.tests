// Draws what coordinators and delegates do while ranking is open, and compares the server with a
// plain model. `State.rules` can't see accounts, mail or replies, so no rule covers those.
import calls { Edit }
import server/scenarios { checkpoint, move_clock }
import ../share/ranking { Ranking }
import ./main { play }
import ./rankings
import ./record { Event, SeatChange }
import ./test_helpers/accounts { signed_in }
import ./test_helpers/city { year }
import ./test_helpers/mailbox { recipients }
import ./test_helpers/town { Town, march, ranked_town }

table Person | shown_as: Str {
  ana        | "Ana"
  ana2       | "Ana"
  bia        | "Bia"
}

table Place | title: Str {
  ilhas     | "Ilhas"
  sul       | "Sul"
}

type Hours = Int where 1 <= it <= 80

type Step =
  | seat(Place, Person)
  | empty(Place)
  | disable(Person)
  | enable(Person)
  | send(Place)
  | pass(Hours)

type Steps = List<Step> where 6 <= it.size <= 14

data Model {
  holders: Map<Place, Person>,
  last_holders: Map<Place, Person>,
  sent: Map<Place, (Person, Ranking)>,
  disabled: Set<Person> = Set(),
}

// The entry that a step adds to the record if it's a handover, and who gets a mail.
data Outcome { entry: Event? = none, told: Person? = none }

fn id_of(town: Town, person: Person) -> Text {
  match person {
    :ana => town.ana.id
    :ana2 => town.other_ana.id
    :bia => town.bia.id
  }
}

fn Model.place_of(self, person: Person) -> Place? {
  Place.all.first_where(place => @holders.get(place) == person)
}

fn Model.seat(edit self, town: Town, place: Place, person: Person) -> Outcome {
  _ = town.city.admin.post_call(town.city.appoints(place.title, id_of(town, person)))
  if @place_of(person) is not none or @disabled.has(person) { return Outcome {} }
  (leaver, last) = (@holders.get(place), @last_holders.get(place) else panic("both had one"))
  change: SeatChange = if last == person {
    :seated(person.shown_as)
  } else {
    :replaced(person.shown_as, last.shown_as)
  }

  outcome = Outcome { entry: :handover(place.title, change), told: leaver }
  @holders[place] = person
  @last_holders[place] = person
  outcome
}

fn Model.empty(edit self, town: Town, place: Place) -> Outcome {
  town.city.appoint(place.title, none)
  leaver = @holders.swap_remove(place) else return Outcome {}
  Outcome { entry: :handover(place.title, :unseated(leaver.shown_as)), told: leaver }
}

fn Model.set_disabled(edit self, town: Town, person: Person, is_disabled: Bool) -> Outcome {
  town.city.set_disabled(id_of(town, person), is_disabled)
  was_disabled = @disabled.has(person)
  if is_disabled { _ = @disabled.add(person) } else { _ = @disabled.swap_remove(person) }
  place = @place_of(person) else return Outcome {}
  if was_disabled or not is_disabled { return Outcome {} }
  Outcome { entry: :handover(place.title, :disabled(person.shown_as)), told: person }
}

fn Model.send(edit self, town: Town, place: Place, note: Str) -> Outcome {
  sender = @holders.get(place) else return Outcome {}
  if @disabled.has(sender) or Clock.now() >= march(11, "09:00") { return Outcome {} }
  ranking = town.city.ranking(["Housing"], none, note)
  change = Edit.of(@visible_to(sender), some(ranking))
  _ = signed_in(sender.name).send(Server.rankings.save(year, town.city.id(place.title), change))
  @sent[place] = (sender, ranking)
  Outcome {}
}

fn Model.visible_to(self, person: Person) -> Ranking? {
  (sender, ranking) = try @sent.get(try @place_of(person))
  if sender == person { ranking } else { none }
}

// A run can outlast a session, which ends after 30 days.
fn pass_time(edit town: Town, time: Duration) {
  move_clock(time)
  town.city.admin = signed_in("admin")
}

test "each handover is recorded, mailed and waited for, and leaves the rankings alone" (
  steps: Steps,
) with scenarios {
  set_time_limit(5m)
  play(() => {
    var town = ranked_town()
    holders = Map.of([(Place.ilhas, Person.ana), (Place.sul, Person.bia)], pair => pair)
    var model = Model { holders, last_holders: holders, sent: Map() }
    model.sent[:ilhas] = (:ana, town.city.ranking(["Paving", "Housing"], none, "Rua 7"))
    model.sent[:sul] = (:bia, town.city.ranking(["Paving"], none, ""))
    var handovers = List<Event>(), wait_end: Moment? = none

    for i, step in steps {
      since = checkpoint()
      outcome = match step {
        :seat(place, person) => model.seat(town, place, person)
        :empty(place) => model.empty(town, place)
        :disable(person) => model.set_disabled(town, person, true)
        :enable(person) => model.set_disabled(town, person, false)
        :send(place) => model.send(town, place, "Step {i}")
        :pass(hours) => {
          pass_time(edit town, 1h * hours)
          Outcome {}
        }
      }

      expect recipients(since)
        == if outcome.told is some(it) { ["{it.name}@example.com"] } else { [] }
      lines = town.city.entries()
      if outcome.entry is some(entry) {
        handovers.insert(0, entry)
        wait_end = lines[0].at + 72h
      }

      expect lines.map(it => it.event).filter(it => it is :handover(_, _)) == handovers
      is_held = wait_end is some(end) and Clock.now() < end
      expect town.city.budget().held_until == if is_held { wait_end } else { none }
      if is_held {
        expect town.city.publish() fails e and e.code == "handover_wait"
      }

      for person in Person.all.filter(it => not model.disabled.has(it)) {
        mine = signed_in(person.name).send(Server.rankings.mine())
        expect mine?.ranking == model.visible_to(person)
      }
    }

    pass_time(edit town, 72h)
    town.city.publish()
    for place, (_, ranking) in model.sent {
      expect town.city.budget().results?.rankings.get(town.city.id(place.title)) == ranking
    }
  })
}
