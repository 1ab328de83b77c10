// The first of these call the server directly, as anyone could.
import test_tabs { BrowserTab, css, open_tab }
import server/saved_state
import server/scenarios { anonymous, becomes_true, wait }
import ./main { play }
import ./record { Event }
import ./test_helpers/accounts { joined, sign_in_by_form }
import ./test_helpers/city { graded_city, published_city, ranked_city, ranking_city, year }
import ./test_helpers/earlier_release { with_old_record }

with scenarios

test "nobody but a district's own delegate changes its ranking" {
  play(() => {
    (city, team) = ranking_city()
    saving = city.ranks("Ilhas", ["Paving"])
    for outsider in [copy team.centro, copy city.admin, joined("mal")] {
      expect outsider.send(saving) fails e
        and e.message == "Only a district's own delegate can change its ranking."
    }

    expect anonymous().send(saving) fails e and e.kind is :signed_out
    expect team.ilhas.send(saving) is not none
  })
}

test "a delegate who is replaced loses the ranking, and the new one sends their own" {
  play(() => {
    (city, team) = ranking_city()
    city.send_ranking(team.ilhas, ["Paving"])
    successor = city.invite_delegate("davi", "Ilhas")
    expect team.ilhas.send(Server.rankings.mine()) is none
    expect team.ilhas.send(city.ranks("Ilhas", ["Health"])) fails e and e.kind is :forbidden
    expect successor.send(Server.rankings.mine())?.ranking is none
    sent = successor.send(city.ranks("Ilhas", ["Health"]))
    expect successor.send(Server.rankings.mine())?.ranking == sent
  })
}

test "a ranking is only taken between the opening and the deadline, which can be extended" {
  play(() => {
    city = graded_city()
    (ana, saving) = (city.invite_delegate("ana", "Ilhas"), city.ranks("Ilhas", ["Paving"]))
    expect ana.send(saving) fails e and e.message == "Ranking hasn't opened yet."
    city.lock()
    expect ana.send(saving) fails e and e.message == "Ranking hasn't opened yet."
    city.open_ranking()
    city.wait_for_deadline()
    expect ana.send(saving) fails e and e.message.contains("The deadline has passed")
    city.extend(Clock.now() + 1m)
    expect ana.send(saving) is not none
  })
}

test "a ranking can't be blank, or name a theme that doesn't exist" {
  play(() => {
    (city, team) = ranking_city()
    unknown: Ranking? = Ranking { priorities: [city.id("Paving"), "stadium"] }
    ilhas = city.id("Ilhas")
    expect team.ilhas.send(Server.rankings.save(year, ilhas, Edit.of(none, unknown))) fails e
      and e.message.contains("isn't in this year's budget")
    expect team.ilhas.send(Server.rankings.save(year, ilhas, Edit.of(none, none))) fails e
      and e.message.contains("one to four")
  })
}

test "a ranking that's sent again is saved, even if the server crashes or its disk fails" {
  set_time_limit(5m)
  play(() => {
    (city, team) = ranking_city()
    (saving, paving) = (city.ranks("Ilhas", ["Paving"]), city.id("Paving"))
    same_call = team.ilhas.with_header("idempotency-key", "first-ranking")
    _ = simulate(() => same_call.post_call(saving))
    _ = same_call.send(saving)
    expect team.ilhas.send(Server.rankings.mine())?.ranking == Ranking { priorities: [paving] }
  })
}

test "a send stops counting exactly 24 hours later, even among more than the limit" {
  db = with_old_record(List.filled(25, Event.ranked("Ilhas")))
  end = Moment.epoch() + 5m + 24h
  for now in [Moment.epoch() + 1h, end - 1ms] {
    expect check_send_limit(db, saved_state.fake_tx("ana", now)) fails e
      and e.message.ends_with("1970-01-02T00:05:00.000Z.")
  }

  check_send_limit(db, saved_state.fake_tx("ana", end))
}

// ## Through the page

test "a delegate picks four themes, reorders them, and sees each one's points" with test_tabs {
  play(() => {
    (city, team) = ranking_city()
    tab = open_tab("/sign-in", browser: "phone")
    sign_in_by_form(tab, "ana", "a-password")
    expect tab.is_visible("Ilhas: priorities for 2028") and tab.is_disabled("Send the ranking")
    expect tab.is_visible("R$1,000.00 · your shortage grade is 3")
    for name in ["Lighting", "Paving", "Housing", "Drainage"] { tab.click("Add {name}") }
    expect tab.is_disabled("Add Health") and tab.is_visible("Not sent yet")

    tab.click("Remove Lighting")
    tab.focus("Move Drainage")
    for key in ["space", "arrowup", "space"] { tab.press(key) }
    expect tab.texts(css(".priority strong")) == ["1. Paving", "2. Drainage", "3. Housing"]
    expect tab.texts(css(".points-sum b")).join(" ") == "4 1 3 8 3 1 4 8 2 1 2 5"
    expect tab.count(css(".points-sum i")) == 21

    tab.type("People at the assembly (optional)", "37")
    tab.click("Send the ranking")
    expect tab.is_visible("Sent")
    priorities = ["Paving", "Drainage", "Housing"].map(name => city.id(name))
    expect team.ilhas.send(Server.rankings.mine())?.ranking
      == Ranking { priorities, attendance: 37 }
    tab.click("Remove Paving")
    expect tab.is_visible("Your changes haven't been sent")
  })
}

test "a ranking that arrives after the deadline is refused, and the page says so" with test_tabs {
  play(() => {
    (city, team) = ranking_city()
    tab = team.ilhas.open_tab("/ranking")
    tab.click("Add Paving")
    city.wait_for_deadline(plus: -2s)
    tab.set_network(:late_request(4s), only: "/_calls/rankings/save")
    tab.click("Send the ranking")
    wait(20s)
    expect tab.has_text(css("body"), "The deadline has passed")
    expect tab.is_visible("Your district didn't send a ranking.")
  })
}

test "a second device doesn't overwrite a ranking unasked" with test_tabs {
  play(() => {
    (city, team) = ranking_city()
    tab = team.ilhas.open_tab("/ranking")
    tab.click("Add Health")
    sent = team.ilhas.send(city.ranks("Ilhas", ["Paving"]))
    expect team.ilhas.send(city.ranks("Ilhas", ["Housing"])) fails e
      and e.code == "changed_elsewhere"
    wait(2s)
    tab.click("Send the ranking")
    expect team.ilhas.send(Server.rankings.mine())?.ranking == sent
    tab.click("Keep mine")
    tab.click("Send the ranking")
    expect team.ilhas.send(Server.rankings.mine())?.ranking
      == Ranking { priorities: [city.id("Health")] }
  })
}

test "a ranking that hasn't been sent outlasts a look at the formula, or a reload" with test_tabs {
  play(() => {
    (city, team) = ranking_city()
    is_a_change = each(false, true)
    if is_a_change { city.send_ranking(team.ilhas, ["Lighting"]) }
    tab = team.ilhas.open_tab("/ranking")
    if is_a_change { tab.click("Remove Lighting") }
    for name in ["Health", "Paving"] { tab.click("Add {name}") }
    tab.type("People at the assembly (optional)", "37")
    tab.type("A note for residents (optional)", "We flood.")

    if each(true, false) {
      tab.click("The formula")
      tab.click("Our ranking")
    } else {
      tab.reload()
    }

    expect shown_ranking(tab) == ("1. Health 2. Paving", "37", "We flood.")
    expect not tab.is_visible("Sent")
    tab.click("Send the ranking")
    expect team.ilhas.send(Server.rankings.mine())?.ranking
      == city.ranking(["Health", "Paving"], 37, "We flood.")
  })
}

test "a ranking that hasn't been sent is erased when its delegate signs out" with test_tabs {
  play(() => {
    tab = ranking_city().1.ilhas.open_tab("/ranking")
    tab.click("Add Paving")
    tab.type("A note for residents (optional)", "We flood.")
    tab.click("Sign out")
    tab.visit("/ranking")
    sign_in_by_form(tab, each("ana", "bia"), "a-password")
    expect shown_ranking(tab) == blank_form
  })
}

test "a ranking that hasn't been sent doesn't follow its delegate to another district"
    with test_tabs {
  play(() => {
    (city, team) = ranking_city()
    tab = team.ilhas.open_tab("/ranking")
    tab.click("Add Paving")
    ana_id = city.seat_of("Ilhas").person_id
    city.appoint("Ilhas", none)
    city.appoint("Centro", ana_id)
    tab.reload()
    expect tab.is_visible("Centro: priorities for 2028") and shown_ranking(tab) == blank_form
  })
}

test "a page that slept since last year doesn't carry that ranking into this one" with test_tabs {
  play(() => {
    (last, team) = ranked_city()
    tab = team.ilhas.open_tab("/ranking")
    tab.click("Add Lighting")
    tab.set_network(:offline)
    last.publish()
    last.start_year(2029).lock_and_open()
    tab.set_network(:ok)

    expect becomes_true(1m, () => tab.is_visible("Ilhas: priorities for 2029"))
    expect shown_ranking(tab) == blank_form
  })
}

// The form's themes, attendance and note.
fn shown_ranking(tab: BrowserTab) -> (Text, Text, Text) {
  (
    tab.texts(css(".priority strong")).join(" "),
    tab.value("People at the assembly (optional)"),
    tab.value("A note for residents (optional)"),
  )
}

const blank_form: (Text, Text, Text) = ("", "", "")

test "someone with no district, or who is early, is told why they can't rank" with test_tabs {
  play(() => {
    expect graded_city()
      .invite_delegate("ana", "Ilhas")
      .open_tab("/ranking")
      .is_visible("Ranking hasn't opened yet.")
    expect joined("mal")
      .open_tab("/ranking")
      .has_text(css("main"), "You aren't a district's delegate.")
  })
}

test "afterwards, a delegate sees what they sent, and goes on to their amount" with test_tabs {
  play(() => {
    tab = published_city().1.ilhas.open_tab("/ranking")
    expect tab.texts(css(".priority strong")) == ["1. Drainage", "2. Paving"]
    expect tab.texts(css(".points-sum b")).join(" ") == "4 1 4 9 3 1 3 7"
    tab.click("See your district's amount")
    expect tab.texts(css(".figures dd"))[0] == "R$479.17"
  })
}
