// An account sends at most 20 rankings in any 24 hours.
import calls { Edit }
import tasks
import test_tabs { css }
import server/scenarios { wait }
import ./main { play, restart }
import ./rankings
import ./test_helpers/accounts { tab_in, tab_in_manaus }
import ./test_helpers/city { year }
import ./test_helpers/town { Town, march, ranked_town, set_clock }

with scenarios

// On 2 March, Bia sent a ranking each minute from 10:00 to 10:19. It's now 10:20.
fn flooded_town() -> Town {
  town = ranked_town()
  for minute in 0..20 {
    set_clock(march(2, "10:00") + 1m * minute)
    town.city.send_ranking(town.bia.client, ["Paving"], note: "Minute {minute}")
  }

  set_clock(march(2, "10:20"))
  town
}

fn expect_refusal(town: Town, until: Str) {
  (before, ranking) = (town.city.entries(), town.bia.shown_ranking())
  expect town.city.send_ranking(town.bia.client, ["Housing"], note: "Refused") fails e
    and e.message.contains("You can send again on {until}")
  expect town.city.entries() == before
  expect town.bia.shown_ranking() == ranking
}

test "a 21st send changes nothing, even after a restart, until the first is 24 hours old" {
  play(() => {
    town = flooded_town()
    expect_refusal(town, until: "2027-03-03T10:00:00")
    restart()
    expect_refusal(town, until: "2027-03-03T10:00:00")
    expect town.bia.shown_ranking()?.note == "Minute 19"

    // A call takes some milliseconds, so each send was just after its minute.
    set_clock(march(3, "10:00") - 1s)
    expect_refusal(town, until: "2027-03-03T10:00:00")
    set_clock(march(3, "10:00") + 500ms)
    town.city.send_ranking(town.bia.client, ["Housing"])
    expect_refusal(town, until: "2027-03-03T10:01:00")
    set_clock(march(3, "10:01") + 500ms)
    town.city.send_ranking(town.bia.client, ["Paving"])
  })
}

test "the limit goes with the account, so a successor can send at once" {
  play(() => {
    town = flooded_town()
    set_clock(march(2, "10:30"))
    town.city.appoint("Sul", town.other_ana.id)
    town.city.send_ranking(town.other_ana.client, ["Housing"])
    town.city.appoint("Ilhas", town.bia.id)
    expect_refusal(town, until: "2027-03-03T10:00:00")
  })
}

test "sends that race are counted one by one" {
  play(() => {
    town = ranked_town()
    sent = town.bia.shown_ranking()
    saving = Server.rankings.save(year, town.city.id("Sul"), Edit.of(sent, sent))
    replies = tasks.map_index(30, _ => town.bia.client.post_call(saving))
    expect replies.count(reply => reply.status() == 200) == 19
    expect replies.count(reply => reply.contains("You can send again")) == 11
  })
}

test "one send too many says when to try again, and stays in the form" with test_tabs {
  play(() => {
    town = flooded_town()
    tab = tab_in_manaus("bia", "/ranking")
    tab.click("Adicionar Housing")
    tab.type("Um recado para os moradores (opcional)", "Rua 9")
    tab.click("Enviar as prioridades")
    expect tab.has_text(css("form"), "Você pode enviar de novo em 3 de março de 2027 às 06:00:00.")
    expect tab.texts(css(".priority strong")) == ["1. Paving", "2. Housing"]
    expect tab.value("Um recado para os moradores (opcional)") == "Rua 9"

    set_clock(march(3, "10:00") + 500ms)
    tab.click("Enviar as prioridades")
    expect town.bia.shown_ranking() == town.city.ranking(["Paving", "Housing"], none, "Rua 9")
  })
}

test "in English, that time is in the device's zone too" with test_tabs {
  play(() => {
    (_, tab) = (flooded_town(), tab_in("America/Sao_Paulo", "bia", "/ranking"))
    tab.click("Add Housing")
    tab.set_network(each(:ok, :lost_reply(1)), only: "/_calls/rankings/save")
    tab.click("Send the ranking")
    wait(20s)
    expect tab.is_visible(
      "The limit is 20 sends in 24 hours. You can send again on March 3, 2027 at 7:00:00 AM."
    )
  })
}
