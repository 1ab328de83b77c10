import calls { Edit }
import test_tabs { css, open_tab }
import server/scenarios { anonymous, as_user }
import ./main { play }
import ./people
import ./rankings
import ./roles { Role }
import ./test_helpers/city { City, graded_city, published_city, ranking_city, year }

with scenarios, test_tabs

test "a resident reads who did what, with the newest first" {
  play(() => {
    city = graded_city()
    ana = city.invite_delegate("ana", "Ilhas")
    city.lock_and_open()
    city.send_ranking(ana, ["Paving"])
    city.extend(Clock.now() + 96h + 5m)
    city.appoint("Ilhas", none)
    city.wait_for_deadline()
    city.publish()

    tab = open_tab("/")
    tab.click("Public record")
    expect tab.texts(css(".record p")) == [
      "Admin published the results.",
      "Admin removed ana, and left Ilhas without a delegate.",
      "Admin extended the deadline to March 5, 2027 at 9:05 AM.",
      "ana sent the ranking of Ilhas.",
      "Admin opened ranking until March 5, 2027 at 9:00 AM.",
      "Admin locked the grades.",
      "Admin made ana the delegate of Ilhas.",
      "Admin started the budget.",
    ]
  })
}

test "a long record goes on over a second page" {
  play(() => {
    city = graded_city()
    for _ in 0..26 {
      city.lock()
      city.unlock()
    }

    tab = open_tab("/budgets/2028/record")
    expect tab.count(css(".record li")) == 50
    tab.click("Older entries")
    expect tab.texts(css(".record p"))
      == ["Admin unlocked the grades.", "Admin locked the grades.", "Admin started the budget."]
  })
}

fn events(city: City) -> List<Event> { city.entries().map(line => line.event) }

test "a seat that goes with its district, or with a draft, is recorded" {
  play(() => {
    city = graded_city()
    _ = (city.invite_delegate("bia", "Centro"), city.invite_delegate("ana", "Ilhas"))
    city.remove_district("Centro")
    city.discard()
    expect events(city)[..4]
      == [:discarded, :vacated("Ilhas"), :vacated("Centro"), :appointed("Ilhas", "ana")]
  })
}

test "a new year's record names each delegate who was carried over" {
  play(() => {
    (city, _) = published_city()
    city.set_disabled(city.seat_of("Centro").person_id else never, true)
    expect events(city.start_year(2029))
      == [:appointed("Restinga", "rui"), :appointed("Ilhas", "ana"), :started]
  })
}

test "a resident sees that a delegate was shut out, even if they were let in again afterwards" {
  play(() => {
    (city, _) = ranking_city()
    ana_id = city.seat_of("Ilhas").person_id else panic("she was appointed")
    city.set_disabled(ana_id, true)
    city.wait_for_deadline()
    city.set_disabled(ana_id, false)
    scenarios.move_clock(72h)
    city.publish()

    expect city.sentences()[..3] == [
      "Admin published the results.",
      "Admin enabled the account of ana, the delegate of Ilhas.",
      "Admin disabled the account of ana, the delegate of Ilhas.",
    ]
  })
}

// All that can be done to someone else's account.
type AccountStep = disable | enable | set_role(Role) | invite_again(Role) | withdraw
type AccountSteps = List<AccountStep> where it.size <= 6

// `State.rules` can't see an account change, so no rule covers this.
test "the record gains an entry exactly when a delegate is shut out or let back in" (
  steps: AccountSteps,
) {
  set_time_limit(2m)
  play(() => {
    city = graded_city()
    _ = city.invite_delegate("ana", "Ilhas")
    id = city.seat_of("Ilhas").person_id else panic("she was appointed")
    city.lock_and_open()

    var could_rank = true
    for step in steps {
      entries = events(city).size
      _ = match step {
        :disable => city.admin.post_call(Server.people.set_disabled(id, true))
        :enable => city.admin.post_call(Server.people.set_disabled(id, false))
        :set_role(role) => city.admin.post_call(Server.people.set_role(id, role))
        :invite_again(role) =>
          city.admin.post_call(Server.people.invite("ana", "ana@example.com", role))
        :withdraw => city.admin.post_call(Server.people.withdraw(id))
      }

      added = events(city).size - entries
      can_rank = ana_can_rank(city)
      expect added == Int(can_rank != could_rank)
      could_rank = can_rank
    }
  })
}

fn ana_can_rank(city: City) -> Bool {
  login = anonymous().post_call(Server.account.sign_in("ana@example.com", "a-password"))
  if login.status() != 200 { return false }
  ana = as_user("ana").with_login(login)
  mine = ana.send(Server.rankings.mine()) else return false
  change = Edit.of(mine.ranking, some(city.ranking(["Paving"], none, "")))
  ana.post_call(Server.rankings.save(year, mine.district_id, change)).status() == 200
}
