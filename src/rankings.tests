// These call the server directly, as anyone could.
import server/scenarios { anonymous, wait }
import ./account { joined }
import ./city { graded_city, ranking_city, year }
import ./main { play }
import ./stages

with scenarios

test "nobody but a district's own delegate changes its ranking" {
  play(() => {
    (city, team) = ranking_city()
    saving = city.ranks("Ilhas", ["Paving"])
    for outsider in [copy team.centro, copy city.admin, joined("mal")] {
      expect outsider.send(saving) fails e
        and e.message == "Only a district's own delegate can change its ranking."
    }

    expect anonymous().send(saving) fails e and e.kind is :signed_out
    expect team.ilhas.send(saving) is not none
  })
}

test "a delegate who is replaced loses the ranking, and the new one takes it over" {
  play(() => {
    (city, team) = ranking_city()
    sent = team.ilhas.send(city.ranks("Ilhas", ["Paving"]))
    successor = city.appoint("davi", "Ilhas")
    expect team.ilhas.send(Server.rankings.mine()) is none
    expect team.ilhas.send(city.ranks("Ilhas", ["Health"])) fails e and e.kind is :forbidden
    expect successor.send(Server.rankings.mine())?.ranking == sent
  })
}

test "a ranking is only taken between the opening and the deadline, which can be extended" {
  play(() => {
    city = graded_city()
    (ana, saving) = (city.appoint("ana", "Ilhas"), city.ranks("Ilhas", ["Paving"]))
    expect ana.send(saving) fails e and e.message == "Ranking hasn't opened yet."
    city.lock()
    expect ana.send(saving) fails e and e.message == "Ranking hasn't opened yet."
    city.open_ranking(time: 1m)
    wait(1m)
    expect ana.send(saving) fails e and e.message.contains("The deadline has passed")
    city.admin.send(Server.stages.extend(year, Clock.now() + 1m))
    expect ana.send(saving) is not none
  })
}

test "a ranking can't be blank, or name a theme that doesn't exist" {
  play(() => {
    (city, team) = ranking_city()
    unknown: Ranking? = Ranking { priorities: [city.id("Paving"), "stadium"] }
    ilhas = city.id("Ilhas")
    expect team.ilhas.send(Server.rankings.save(year, ilhas, Edit.of(none, unknown))) fails e
      and e.message.contains("isn't in this year's budget")
    expect team.ilhas.send(Server.rankings.save(year, ilhas, Edit.of(none, none))) fails e
      and e.message.contains("one to four")
  })
}

test "a ranking that's sent again is saved, even if the server crashes or its disk fails" {
  set_time_limit(5m)
  play(() => {
    (city, team) = ranking_city()
    (saving, paving) = (city.ranks("Ilhas", ["Paving"]), city.id("Paving"))
    same_call = team.ilhas.with_header("idempotency-key", "first-ranking")
    _ = simulate(() => same_call.post_call(saving))
    _ = same_call.send(saving)
    expect team.ilhas.send(Server.rankings.mine())?.ranking == Ranking { priorities: [paving] }
  })
}
