import calls { Seen }
import test_tabs { css, open_tab }
import server/scenarios { anonymous }
import ./city { graded_city, published_city, ranking_city, year }
import ./delegates
import ./districts
import ./main { play }
import ./people
import ./stages
import ./years

with scenarios, test_tabs

test "a resident reads who did what, with the newest first" {
  play(() => {
    city = graded_city()
    ana = city.appoint("ana", "Ilhas")
    city.lock()
    city.open_ranking(time: 2m)
    _ = ana.send(city.ranks("Ilhas", ["Paving"]))
    city.admin.send(Server.stages.extend(year, Clock.now() + 5m))
    city.admin.send(Server.delegates.appoint(Seen.of(city.seat("Ilhas")), none))
    scenarios.wait(5m)
    city.publish()

    tab = open_tab("/")
    tab.click("Public record")
    expect tab.texts(css(".record p")) == [
      "Admin published the results.",
      "Admin left Ilhas without a delegate.",
      "Admin extended the deadline to March 1, 2027 at 9:05 AM.",
      "ana sent the ranking of Ilhas.",
      "Admin opened ranking until March 1, 2027 at 9:02 AM.",
      "Admin locked the grades.",
      "Admin made ana the delegate of Ilhas.",
      "Admin started the budget.",
    ]
  })
}

test "a long record goes on over a second page" {
  play(() => {
    city = graded_city()
    for _ in 0..26 {
      city.lock()
      city.admin.send(Server.stages.unlock(year))
    }

    tab = open_tab("/budgets/2028/record")
    expect tab.count(css(".record li")) == 50
    tab.click("Older entries")
    expect tab.texts(css(".record p"))
      == ["Admin unlocked the grades.", "Admin locked the grades.", "Admin started the budget."]
  })
}

// With the newest first.
fn events(of_year: Int) -> List<Event> {
  anonymous().send(Server.record.newest(of_year, none)).lines.map(line => line.event)
}

test "a seat that goes with its district, or with a draft, is recorded" {
  play(() => {
    city = graded_city()
    _ = (city.appoint("bia", "Centro"), city.appoint("ana", "Ilhas"))
    city.admin.send(Server.districts.remove(year, Seen.of(city.plan().districts[0])))
    city.admin.send(Server.years.discard(year, Seen.of(city.plan())))
    expect events(year)[..4]
      == [:discarded, :vacated("Ilhas"), :vacated("Centro"), :appointed("Ilhas", "ana")]
  })
}

test "a new year's record names each delegate who was carried over" {
  play(() => {
    (city, _) = published_city()
    city.admin.send(Server.people.set_disabled(city.seat("Centro").person_id else never, true))
    city.admin.send(Server.years.start(2029))
    expect events(2029) == [:appointed("Restinga", "rui"), :appointed("Ilhas", "ana"), :started]
  })
}

test "a resident sees that a delegate was shut out, even if they were let in again afterwards" {
  play(() => {
    (city, _) = ranking_city()
    ana_id = city.seat("Ilhas").person_id else panic("she was appointed")
    city.admin.send(Server.people.set_disabled(ana_id, true))
    scenarios.wait(11m)
    city.admin.send(Server.people.set_disabled(ana_id, false))
    city.publish()

    expect open_tab("/budgets/2028/record").texts(css(".record p"))[..3] == [
      "Admin published the results.",
      "Admin enabled the account of ana, the delegate of Ilhas.",
      "Admin disabled the account of ana, the delegate of Ilhas.",
    ]
  })
}
