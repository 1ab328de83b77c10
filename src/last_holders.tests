// A handover's entry names as a seat's last holder only someone who held that seat.
import test_tabs
import server/scenarios
import ./main { play }
import ./record { Event }
import ./test_helpers/accounts { invited }
import ./test_helpers/city { City }
import ./test_helpers/town { Town, draft_town }

with scenarios, test_tabs

fn add(city: City, name: Str) {
  city.add_district(name, 100, population: 2, shortages: [2, 2])
}

test "a new district with a renamed one's old name has no last holder, and the renamed one keeps hers" {
  play(() => {
    town = draft_town()
    town.city.appoint("Ilhas", none)
    town.city.edit_district("Ilhas", new_name: "Ilha Grande")
    town.city.appoint("Ilha Grande", town.ana.id)
    add(town.city, "Ilhas")
    town.city.lock_and_open()

    town.city.appoint("Ilhas", invited("davi", shown_as: "Davi").id)
    expect town.city.sentences()[0] == "Admin made Davi the delegate of Ilhas."
    town.city.appoint("Ilha Grande", invited("rui", shown_as: "Rui").id)
    expect town.city.sentences()[0]
      == "Admin made Rui, another account, the delegate of Ilha Grande in place of Ana."
  })
}

test "a district that's removed and added again has no last holder" {
  play(() => {
    town = draft_town()
    town.city.remove_district("Ilhas")
    add(town.city, "Ilhas")
    town.city.lock_and_open()
    town.city.appoint("Ilhas", town.ana.id)
    expect town.city.sentences()[0] == "Admin made Ana the delegate of Ilhas."
  })
}

type Place = ilhas | sul | norte
type Step = add(Place) | remove(Place) | rename(Place, Place) | seat_ana(Place) | empty(Place)
type Steps = List<Step> where 4 <= it.size <= 10

table title(place: Place) -> Str {
  :ilhas => "Ilhas"
  :sul   => "Sul"
  :norte => "Norte"
}

// Each district in the draft, with who last held its seat, if anyone has.
type LastHolders = Map<Place, Text?>

fn take_step(town: Town, edit held: LastHolders, step: Step) {
  match step {
    :add(place) if not held.has(place) => {
      add(town.city, title(place))
      held[place] = none
    }
    :remove(place) if held.has(place) and held.size > 1 => {
      town.city.remove_district(title(place))
      _ = held.swap_remove(place)
    }
    :rename(from, to) if held.has(from) and not held.has(to) => {
      town.city.edit_district(title(from), new_name: title(to))
      held[to] = held.swap_remove(from) else never
    }
    :seat_ana(place)
        if held.has(place) and not town.city.budget().delegates.values().has("Ana") => {
      town.city.appoint(title(place), town.ana.id)
      held[place] = "Ana"
    }
    :empty(place) if held.has(place) => town.city.appoint(title(place), none)
    else => {}
  }
}

test "whatever is done to a draft, a handover names just whoever last held that district's seat" (
  steps: Steps,
) {
  set_time_limit(3m)
  play(() => {
    town = draft_town()
    var held: LastHolders = Map()
    (held[:ilhas], held[:sul]) = ("Ana", "Bia")
    for step in steps { take_step(town, edit held, step) }
    town.city.lock_and_open()

    for place, last in held {
      town.city.appoint(title(place), invited(place.name, shown_as: "Davi").id)
      expected: Event = :handover(
        title(place),
        if last is some(name) { :replaced("Davi", name) } else { :seated("Davi") },
      )
      expect town.city.entries()[0].event == expected
    }
  })
}
