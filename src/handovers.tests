import tasks
import test_tabs { css, open_tab }
import server/scenarios { becomes_true }
import ./main { play, restart }
import ./stages
import ./test_helpers/accounts { invited, signed_in, tab_in_manaus }
import ./test_helpers/city { ranking_city, year }
import ./test_helpers/town { Town, locked_town, march, ranked_town, set_clock }

with scenarios

test "a second account with the delegate's name isn't shown her ranking" with test_tabs {
  play(() => {
    town = ranked_town()
    set_clock(march(2, "10:00"))
    town.city.appoint("Ilhas", town.other_ana.id)

    tab = town.other_ana.client.open_tab("/ranking")
    expect not tab.received_text().contains("Rua 7")
    expect tab.count(css(".priority")) == 0 and tab.value("A note for residents (optional)") == ""
    expect town.other_ana.shown_ranking() is none and town.ana.shown_ranking() is none
    expect tab.texts(css(".alert"))
      == ["{sealed_notice} It counts until you send your own, which replaces all of it."]

    set_clock(march(11, "09:00"))
    expect becomes_true(5s, () => tab.texts(css(".empty")) == [sealed_notice])
    town.city.publish()
    tab.reload()
    expect tab.texts(css(".priority strong")) == ["1. Paving", "2. Housing"]
  })
}

const sealed_notice = "Another account sent this district's ranking on March 1, 2027 at 9:30 AM. "
  + "You can't see it until the results are published."

test "a delegate who has lost the seat can't get her ranking by repeating her last call" {
  play(() => {
    (city, team) = ranking_city()
    same_call = team.ilhas.with_header("idempotency-key", "first-ranking")
    saving = city.ranks("Ilhas", ["Paving"], note: "Rua 7")
    for _ in 0..2 { expect same_call.post_call(saving).contains("Rua 7") }
    _ = city.invite_delegate("davi", "Ilhas")
    expect not same_call.post_call(saving).contains("Rua 7")
  })
}

test "a page that slept through two handovers ends up with a blank form" with test_tabs {
  play(() => {
    town = ranked_town()
    tab = town.ana.client.open_tab("/ranking")
    tab.set_network(:offline)
    town.city.appoint("Ilhas", town.other_ana.id)
    town.city.send_ranking(town.other_ana.client, ["Housing"])
    town.city.appoint("Ilhas", town.ana.id)
    tab.set_network(:ok)
    expect becomes_true(1m, () => tab.has_text(css("main"), "Another account sent"))
    expect tab.count(css(".priority")) == 0 and tab.value("A note for residents (optional)") == ""
  })
}

// ## What residents are told

const ana_for_ana = "Admin made Ana, another account, the delegate of Ilhas in place of Ana."
const ana_removed = "Admin removed Ana, and left Ilhas without a delegate."

test "the record says that another account was seated, though the names match" with test_tabs {
  play(() => {
    town = ranked_town()
    town.city.appoint("Ilhas", town.other_ana.id)
    expect town.city.sentences()[0] == ana_for_ana
  })
}

test "a seat that stands empty in between doesn't hide a change of account" with test_tabs {
  play(() => {
    town = ranked_town()
    set_clock(march(2, "10:00"))
    town.city.appoint("Ilhas", none)
    set_clock(march(2, "11:00"))
    if each(true, false) {
      town.city.appoint("Ilhas", town.other_ana.id)
      expect town.city.sentences()[..2] == [ana_for_ana, ana_removed]
    } else {
      town.city.appoint("Ilhas", town.ana.id)
      expect town.city.sentences()[..2] == ["Admin made Ana the delegate of Ilhas.", ana_removed]
      expect town.ana.shown_ranking() == town.city.ranking(["Paving", "Housing"], none, "Rua 7")
    }
  })
}

test "a seat's last holder is named even if she left before ranking opened" with test_tabs {
  play(() => {
    town = locked_town()
    town.city.appoint("Sul", none)
    town.open_and_rank(bia_sends: false)
    town.city.appoint("Sul", town.other_ana.id)
    sentences = town.city.sentences()
    expect sentences[0] == "Admin made Ana, another account, the delegate of Sul in place of Bia."
    expect sentences[3] == "Admin left Sul without a delegate."
  })
}

fn listed_handovers(district: Str) -> List<Text> {
  tab = open_tab("/")
  tab.click(district)
  tab.texts(css(".record li > *"))
}

test "a district's page lists its own handovers, before and after publication" with test_tabs {
  play(() => {
    town = taken_over_town()
    expect listed_handovers("Ilhas") == [ana_for_ana, "Mar 2, 2027, 10:00 AM"]
    set_clock(march(4, "12:00"))
    town.city.appoint("Ilhas", town.ana.id)
    set_clock(march(4, "13:00"))
    for is_disabled in [true, false] { town.city.set_disabled(town.ana.id, is_disabled) }
    expect_publishing_from(town, march(7, "13:00"))

    expect listed_handovers("Sul") == []
    expect listed_handovers("Ilhas") == [
      "Admin disabled the account of Ana, the delegate of Ilhas.",
      "Mar 4, 2027, 1:00 PM",
      ana_for_ana,
      "Mar 4, 2027, 12:00 PM",
      ana_for_ana,
      "Mar 2, 2027, 10:00 AM",
    ]
  })
}

// ## The wait

// A call takes some milliseconds, so a handover is just after the time that its scene set.
fn expect_publishing_from(town: Town, end: Moment) {
  set_clock(end - 1s)
  expect town.city.publish() fails e and e.code == "handover_wait"
  set_clock(end + 500ms)
  town.city.publish()
}

test "a change of seat before ranking opens isn't a handover" {
  play(() => {
    town = locked_town()
    town.city.appoint("Sul", invited("davi", shown_as: "Davi").id)
    town.city.appoint("Sul", town.bia.id)
    town.open_and_rank()
    set_clock(march(1, "09:31"))
    town.city.publish()
    expect town.totals() == (110_000, 50_000)
  })
}

// The second Ana was seated for Ilhas on 2 March at 10:00.
fn taken_over_town() -> Town {
  town = ranked_town()
  set_clock(march(2, "10:00"))
  town.city.appoint("Ilhas", town.other_ana.id)
  town
}

test "results wait 72 hours after a handover, and the old ranking still counts" {
  play(() => {
    town = taken_over_town()
    expect_publishing_from(town, march(5, "10:00"))
    expect town.totals() == (110_000, 50_000)
  })
}

test "a successor's ranking replaces the old one whole, and doesn't add to the wait" {
  play(() => {
    town = taken_over_town()
    set_clock(march(4, "09:00"))
    town.city.send_ranking(town.other_ana.client, ["Housing"])
    housing = town.city.ranking(["Housing"], none, "")
    expect town.other_ana.shown_ranking() == housing

    expect_publishing_from(town, march(5, "10:00"))
    expect town.totals() == (60_000, 100_000)
    expect town.city.budget().results?.rankings.get(town.city.id("Ilhas")) == housing
  })
}

test "giving the seat back is a handover too, and doesn't show her what her successor sent"
    with test_tabs {
  play(() => {
    town = taken_over_town()
    set_clock(march(4, "09:00"))
    town.city.send_ranking(town.other_ana.client, ["Housing"])
    set_clock(march(4, "12:00"))
    town.city.appoint("Ilhas", town.ana.id)

    tab = town.ana.client.open_tab("/ranking")
    expect tab.has_text(css(".alert"), "sent this district's ranking on March 4, 2027 at 9:00 AM.")
    expect tab.count(css(".priority")) == 0 and tab.value("A note for residents (optional)") == ""
    for name in ["Paving", "Housing"] { tab.click("Add {name}") }
    tab.click("Send the ranking")
    expect tab.is_visible("Sent") and tab.count(css(".alert")) == 0

    expect_publishing_from(town, march(7, "12:00"))
    expect town.totals() == (110_000, 50_000)
  })
}

test "emptying a seat starts the wait, and filling it starts it again" {
  play(() => {
    town = ranked_town()
    set_clock(march(2, "10:00"))
    town.city.appoint("Ilhas", none)
    expect town.city.publish() fails e and e.code == "handover_wait"
    set_clock(march(2, "11:00"))
    town.city.appoint("Ilhas", each(town.ana.id, town.other_ana.id))
    expect_publishing_from(town, march(5, "11:00"))
  })
}

// Bia sent nothing. She was disabled an hour before the deadline, and enabled the next day.
fn town_that_shut_bia_out() -> Town {
  town = locked_town()
  town.open_and_rank(bia_sends: false)
  set_clock(march(11, "08:00"))
  town.city.set_disabled(town.bia.id, true)
  set_clock(march(11, "09:00"))
  expect town.city.publish() fails e and e.code == "handover_wait"
  set_clock(march(12, "09:00"))
  town.city.set_disabled(town.bia.id, false)
  restart()
  town
}

test "disabling a delegate holds the results past the deadline, and past a restart" {
  play(() => {
    town = town_that_shut_bia_out()
    expect town.city.budget().stage == :ranking(march(11, "09:00"))
    expect_publishing_from(town, march(14, "08:00"))
    expect town.totals() == (160_000, 0)
  })
}

test "once the wait is over, results still wait for a deadline that was extended" {
  play(() => {
    town = town_that_shut_bia_out()
    town.city.extend(march(20, "09:00"))
    set_clock(march(14, "08:00") + 500ms)
    expect town.city.publish() fails e and e.message.contains("Wait for the deadline")
    town.city.send_ranking(signed_in("bia"), ["Paving"])
    town.city.publish()
  })
}

test "the coordinator and the residents are told when the wait ends, until it does" with test_tabs {
  play(() => {
    town = taken_over_town()
    (desk, home) = (town.city.admin.open_tab("/manage"), open_tab("/"))
    for tab in [copy desk, copy home] {
      expect tab.has_text(css(".alert"), "until March 5, 2027 at 10:00:00 AM.")
    }

    expect desk.is_disabled("Publish the results")
    set_clock(march(5, "10:00"))
    expect becomes_true(10s, () => desk.count(css(".alert")) + home.count(css(".alert")) == 0)
    expect desk.is_enabled("Publish the results")
  })
}

test "a refusal to publish gives the wait's end in the device's zone and language" with test_tabs {
  play(() => {
    town = ranked_town()
    set_clock(march(2, "10:00"))
    desk = tab_in_manaus("admin", "/manage")
    desk.click("Publicar o resultado")
    town.city.appoint("Ilhas", town.other_ana.id)
    desk.click("Publicar")
    expect desk.has_text(
      css("body"),
      "o resultado só pode ser publicado a partir de 5 de março de 2027 às 06:00:00.",
    )
  })
}

test "a handover that races with publishing either holds it up or is refused" {
  play(() => {
    town = ranked_town()
    replacing = town.city.appoints("Ilhas", town.other_ana.id)
    publishing_turn = each(0, 1)
    replies = tasks.map_index(2, turn => {
      if turn == publishing_turn {
        return town.city.admin.post_call(Server.stages.publish(year))
      }

      town.city.admin.post_call(replacing)
    })

    expect replies.count(reply => reply.status() == 200) == 1
  })
}
