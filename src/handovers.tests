import test_tabs { css }
import server/scenarios { becomes_true }
import ./city { ranking_city }
import ./main { play }
import ./town { march, ranked_town, set_clock }

with scenarios

test "a second account with the delegate's name isn't shown her ranking" with test_tabs {
  play(() => {
    town = ranked_town()
    set_clock(march(2, "10:00"))
    town.seat("Ilhas", town.other_ana.id)

    tab = town.other_ana.client.open_tab("/ranking")
    expect not tab.received_text().contains("Rua 7")
    expect tab.count(css(".priority")) == 0 and tab.value("A note for residents (optional)") == ""
    expect town.other_ana.shown_ranking() is none and town.ana.shown_ranking() is none
    expect tab.texts(css(".alert"))
      == ["{sealed_notice} It counts until you send your own, which replaces all of it."]

    set_clock(march(11, "09:00"))
    expect becomes_true(5s, () => tab.texts(css(".empty")) == [sealed_notice])
    town.city.publish()
    tab.reload()
    expect tab.texts(css(".priority strong")) == ["1. Paving", "2. Housing"]
  })
}

const sealed_notice = "Another account sent this district's ranking on March 1, 2027 at 9:30 AM. "
  + "You can't see it until the results are published."

test "a delegate who has lost the seat can't get her ranking by repeating her last call" {
  play(() => {
    (city, team) = ranking_city()
    same_call = team.ilhas.with_header("idempotency-key", "first-ranking")
    saving = city.ranks("Ilhas", ["Paving"], note: "Rua 7")
    for _ in 0..2 { expect same_call.post_call(saving).contains("Rua 7") }
    _ = city.appoint("davi", "Ilhas")
    expect not same_call.post_call(saving).contains("Rua 7")
  })
}
