import server/access_test { Customer }
import server/scenarios { anonymous }
import server/two_worlds
import ./account { joined, signed_in }
import ./city { City, graded_city, ranking_city }
import ./main { play }
import ./people { invited }

// This fails if a delegate can see or change what's another's, or use what's only for coordinators.
// It finds each export by itself. What's meant for everyone is listed here.
test "each route keeps users apart" with scenarios {
  set_time_limit(5m)
  access_test.run(play_while_ranking, set_up_users, [
    :shared("/_calls/account/join"),
    :shared("/_calls/reset/*"),
    :shared("/_calls/budgets/*"),
    :shared("/_calls/record/newest"),
    :shared("GET /budgets/:year/results.csv"),
  ])
}

// The test above lets a `:shared` route send anything. This one plays a scene twice, changing only
// a secret, and fails if any route then sends an outsider something different.
test "only a coordinator can tell what someone's email address is" with scenarios {
  set_time_limit(5m)
  two_worlds.run(play, worlds => {
    (admin, (bo, _)) = (signed_in("admin"), invited("bo"))
    _ = worlds.secretly_either(
      owner: admin,
      outsiders: [bo, anonymous()],
      () => admin.post_call(Server.people.invite("Ann", "ann@example.com", :delegate)),
      () => admin.post_call(Server.people.invite("Ann", "amy@example.com", :delegate)),
    )
  })
}

test "nobody else can tell what a district has ranked, even a coordinator" with scenarios {
  set_time_limit(5m)
  two_worlds.run(play, worlds => {
    (city, team) = ranking_city()
    (one, other) = (city.ranks("Ilhas", ["Paving"]), city.ranks("Ilhas", ["Health", "Housing"]))
    _ = worlds.secretly_either(
      owner: team.ilhas,
      outsiders: [copy team.centro, copy city.admin, anonymous()],
      () => team.ilhas.post_call(one),
      () => team.ilhas.post_call(other),
    )
    _ = team.centro.send(city.ranks("Centro", ["Paving"]))
  })
}

// List what a lower role may use after `except`, so that a route that's added later is refused too.
const only_for_admins = """
  /_calls/people/* except /_calls/people/list /_calls/people/invite /_calls/people/withdraw
  /_calls/people/set_disabled
  """

fn play_while_ranking(scene: fn()) {
  play(() => {
    city = graded_city()
    city.lock()
    city.open_ranking(time: 24h)
    scene()
  })
}

// This is called for each of two users, on one server. If the test can't make an export work, it
// prints a line to add here, and a release waits for that.
fn set_up_users(name: Str) -> Customer {
  (signed_out, admin) = (joined("old-{name}"), signed_in("admin"))
  city = City { admin }
  district = if city.budget().have_ranked.is_empty() { "Ilhas" } else { "Centro" }
  user = city.appoint(name, district)
  _ = user.send(city.ranks(district, ["Paving"], note: "A note from {name}"))
  expect signed_out.post("/_calls/sign_out", "").status() == 204
  ((clerk, _), (leaver, leaver_id)) =
    (invited("clerk-{name}", :coordinator), invited("left-{name}", :coordinator))
  Customer {
    people: [user],
    staff: [copy admin, copy clerk],  // They may see every user's data.
    staff_only: [
      "/_calls/people/*", "/_calls/delegates/*", "/_calls/districts/*", "/_calls/stages/*",
      "/_calls/themes/*", "/_calls/years/*",
    ],
    refused: [(signed_out, "/_calls/account/my_name"), (clerk, only_for_admins)],
    leavers: [(leaver, admin.new_call(Server.people.set_disabled(leaver_id, true)))],
  }
}
