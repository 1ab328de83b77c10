// A handover's entry names as a seat's last holder only someone who held that seat.
import calls { Edit, Seen }
import test_tabs { css, open_tab }
import server/scenarios
import ./city { City, year }
import ./districts { Details }
import ./main { play }
import ./stages
import ./town { Town, locked_town, new_account }

with scenarios, test_tabs

fn draft_town() -> Town {
  town = locked_town()
  town.city.admin.send(Server.stages.unlock(year))
  town
}

fn rename(city: City, from: Str, to: Str) {
  details = Details { name: from, residents: 100 }
  change = Edit.of(details, Details { ..details, name: to })
  _ = city.admin.send(Server.districts.update(year, city.id(from), change))
}

fn add(city: City, name: Str) {
  city.add_district(name, 100, population: 2, shortages: [2, 2])
}

fn remove(city: City, name: Str) {
  district = city.plan().district(city.id(name)) else panic("it's in the plan")
  city.admin.send(Server.districts.remove(year, Seen.of(district)))
}

fn lock_and_open(city: City) {
  city.lock()
  city.open_ranking()
}

fn newest_entry() -> Text {
  copy open_tab("/budgets/2028/record").texts(css(".record p"))[0]
}

test "a new district with a renamed one's old name has no last holder, and the renamed one keeps hers" {
  play(() => {
    town = draft_town()
    town.seat("Ilhas", none)
    rename(town.city, "Ilhas", "Ilha Grande")
    town.seat("Ilha Grande", town.ana.id)
    add(town.city, "Ilhas")
    lock_and_open(town.city)

    town.seat("Ilhas", new_account("davi", "Davi").id)
    expect newest_entry() == "Admin made Davi the delegate of Ilhas."
    town.seat("Ilha Grande", new_account("rui", "Rui").id)
    expect newest_entry()
      == "Admin made Rui, another account, the delegate of Ilha Grande in place of Ana."
  })
}

test "a district that's removed and added again has no last holder" {
  play(() => {
    town = draft_town()
    remove(town.city, "Ilhas")
    add(town.city, "Ilhas")
    lock_and_open(town.city)
    town.seat("Ilhas", town.ana.id)
    expect newest_entry() == "Admin made Ana the delegate of Ilhas."
  })
}
