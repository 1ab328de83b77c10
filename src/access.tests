import calls { Edit, ExportCall, Seen }
import server/access_test { Customer }
import server/scenarios { Reply, TestClient, anonymous }
import server/two_worlds
import ../share/plan { Plan }
import ../share/scale { Measure, Scale }
import ./districts { Details, Slot }
import ./figure_uploads { Preview }
import ./main { play }
import ./people
import ./rankings
import ./scales
import ./stages
import ./test_helpers/accounts { invited, joined, signed_in }
import ./test_helpers/city {
  City, Delegates, empty_city, graded_city, published_city, ranking_city,
}
import ./test_helpers/scaled_city { census }
import ./test_helpers/town { march }
import ./themes
import ./years

// This fails if a delegate can see or change what's another's, or use what's only for coordinators.
// It finds each export by itself. What's meant for everyone is listed here.
test "each route keeps users apart" with scenarios {
  set_time_limit(5m)
  access_test.run(play_while_ranking, set_up_users, [
    :shared("/_calls/account/join"),
    :shared("/_calls/reset/*"),
    :shared("/_calls/budgets/*"),
    :shared("/_calls/handovers/of_district"),
    :shared("/_calls/record/newest"),
    :shared("GET /budgets/:year/results.csv"),
    :shared("GET /budgets/:year/figures.csv"),
  ])
}

// The test above lets a `:shared` route send anything. This one plays a scene twice, changing only
// a secret, and fails if any route then sends an outsider something different.
test "only a coordinator can tell what someone's email address is" with scenarios {
  set_time_limit(5m)
  two_worlds.run(play, worlds => {
    (city, team) = ranking_city()
    (admin, bo) = (copy city.admin, joined("bo"))
    _ = worlds.secretly_either(
      owner: admin,
      outsiders: [copy bo, copy team.centro, anonymous()],
      () => admin.post_call(Server.people.invite("Ann", "ann@example.com", :delegate)),
      () => admin.post_call(Server.people.invite("Ann", "amy@example.com", :delegate)),
    )

    // As a delegate, she's named on the public pages and in the record.
    ann = admin.send(Server.people.list()).first_where(it => it.name == "Ann")
      else panic("she was invited")
    city.appoint("Ilhas", ann.id)
    for outsider in [copy bo, copy team.centro, anonymous()] { try_coordinating(outsider, city) }
  })
}

test "nobody but its sender can tell what a district sent, even its last or its next delegate"
    with scenarios {
  set_time_limit(25m)
  is_a_change = each(false, true)
  two_worlds.run(play, worlds => {
    (city, team) = city_in_its_second_year()
    sending = city.ranks("Ilhas", ["Housing", "Health"], attendance: 412, note: "No clinic.")
    first = if is_a_change { team.ilhas.send(sending) } else { none }
    ana_id = city.seat_of("Ilhas").person_id
    (successor, ilhas) = (city.invite_delegate("davi", "Ilhas"), city.id("Ilhas"))

    // The worlds differ in the themes, the attendance and the note. In the second, the successor
    // sends a bare ranking, or else repeats the one that the last delegate sent. He then sends it
    // again, which is a change only in the first.
    one: Ranking? = city.ranking(["Health", "Housing"], 37, "We flood.")
    other: Ranking? = first else city.ranking(["Paving"], none, "")
    draft: Ranking? = city.ranking(["Lighting"], 5, "It's dark.")
    _ = worlds.secretly_either(
      owner: successor,
      outsiders: [copy team.ilhas, copy team.centro, copy city.admin, anonymous()],
      () => send_twice(successor, city.year, ilhas, draft, one),
      () => send_twice(successor, city.year, ilhas, other, other),
    )

    _ = successor.send(Server.rankings.mine())  // This shows the test that the worlds differ.
    _ = team.centro.send(city.ranks("Centro", ["Paving"]))
    for outsider in [copy team.ilhas, copy team.centro, copy city.admin, anonymous()] {
      // An edit says what it began from, so its refusal could confirm a guess.
      _ = outsider.post_call(Server.rankings.save(city.year, ilhas, Edit.of(one, first)))
      try_coordinating(outsider, city)
    }

    // Ana gets the seat back, and guesses from there. She still has it when every route is tried.
    city.appoint("Ilhas", ana_id)
    _ = team.ilhas.post_call(Server.rankings.save(city.year, ilhas, Edit.of(one, none)))
  })
}

fn send_twice(sender: TestClient, year: Int, id: Str, first: Ranking?, second: Ranking?) -> Reply {
  _ = sender.send(Server.rankings.save(year, id, Edit.of(none, first)))
  sender.post_call(Server.rankings.save(year, id, Edit.of(first, second)))
}

// Ranking is open, and last year's results are public. On the way, each of the coordinator's
// mutations has worked once, which is how two_worlds learns to call it.
fn city_in_its_second_year() -> (City, Delegates) {
  first = empty_city()
  first.admin.send(confirms_empty_upload(first.year))
  first.discard()

  (last, team) = published_city()
  city = last.start_year(2029)
  try_coordinating(city.admin, city)  // This ends by discarding the draft, and starting it again.
  city.lock()
  city.unlock()
  city.lock_and_open()
  (city, team)
}

// This works on an empty draft. two_worlds varies each part of a call in turn, and with the city's
// plan in it twice, there would be more calls than it can hold.
fn confirms_empty_upload(year: Int) -> ExportCall<()> {
  Server.figure_uploads.confirm(year, "Região;Moradores", Seen.of(Preview.ready(Plan {}, Plan {})))
}

// These are the mutations that two_worlds can't make up arguments for. They name Ilhas and Health.
fn try_coordinating(caller: TestClient, city: City) {
  plan = city.plan()
  (district, theme) = (copy plan.districts[1], copy plan.themes[3])
  details = Details { name: district.name, residents: district.residents }
  slot = Slot { year: city.year, district_id: district.id, theme_id: theme.id }
  _ = caller.post_call(Server.districts.set_grade(slot, 4, 4))
  _ = caller.post_call(Server.districts.update(city.year, district.id, Edit.of(details, details)))
  _ = caller.post_call(Server.themes.update(city.year, theme.id, Edit.of(theme, theme)))
  scale = Scale { ..census, measure: Measure { name: "Clinics" } }
  _ = caller.post_call(Server.scales.add(city.year, theme.id, scale))
  _ = caller.post_call(Server.scales.update(city.year, theme.id, Edit.of(scale, scale)))
  _ = caller.post_call(Server.districts.set_figure(slot, none, 90_000))
  _ = caller.post_call(Server.figure_uploads.preview(city.year, "Região;Moradores"))
  _ = caller.post_call(confirms_empty_upload(city.year))
  _ = caller.post_call(Server.scales.remove(city.year, theme.id, Seen.of(scale)))
  _ = caller.post_call(Server.districts.remove(city.year, Seen.of(district)))
  _ = caller.post_call(Server.themes.remove(city.year, Seen.of(theme)))
  _ = caller.post_call(Server.stages.unlock(city.year))
  _ = caller.post_call(Server.stages.extend(city.year, march(20, "09:00")))
  _ = caller.post_call(Server.stages.publish(city.year))
  _ = caller.post_call(Server.years.discard(city.year, Seen.of(city.plan())))
  _ = caller.post_call(Server.years.start(city.year))
}

// List what a lower role may use after `except`, so that a route that's added later is refused too.
const only_for_admins = """
  /_calls/people/* except /_calls/people/list /_calls/people/invite /_calls/people/withdraw
  /_calls/people/set_disabled
  """

fn play_while_ranking(scene: fn()) {
  play(() => {
    city = graded_city()
    city.lock_and_open()
    scene()
  })
}

// This is called for each of two users, on one server. If the test can't make an export work, it
// prints a line to add here, and a release waits for that.
fn set_up_users(name: Str) -> Customer {
  (signed_out, admin) = (joined("old-{name}"), signed_in("admin"))
  expect signed_out.post("/_calls/sign_out", "").status() == 204
  (clerk, leaver) = (invited("clerk-{name}", :coordinator), invited("left-{name}", :coordinator))
  city = City { admin }

  // The test repeats the set-up's calls, and only an appointment that changes nothing works twice.
  city.appoint("Restinga", none)
  district = if city.budget().have_ranked.is_empty() { "Ilhas" } else { "Centro" }
  user = city.invite_delegate(name, district)
  _ = user.send(city.ranks(district, ["Paving"], note: "A note from {name}"))
  Customer {
    people: [user],
    staff: [copy admin, copy clerk.client],  // They may see every user's data.
    staff_only: [
      "/_calls/people/*", "/_calls/delegates/*", "/_calls/districts/*", "/_calls/stages/*",
      "/_calls/themes/*", "/_calls/scales/*", "/_calls/figure_uploads/*", "/_calls/years/*",
    ],
    refused: [(signed_out, "/_calls/account/my_name"), (clerk.client, only_for_admins)],
    leavers: [(leaver.client, admin.new_call(Server.people.set_disabled(leaver.id, true)))],
  }
}
