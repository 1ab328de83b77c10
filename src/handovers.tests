import test_tabs { css, open_tab }
import server/scenarios { becomes_true }
import ./city { ranking_city }
import ./main { play }
import ./town { locked_town, march, ranked_town, set_clock }

with scenarios

test "a second account with the delegate's name isn't shown her ranking" with test_tabs {
  play(() => {
    town = ranked_town()
    set_clock(march(2, "10:00"))
    town.seat("Ilhas", town.other_ana.id)

    tab = town.other_ana.client.open_tab("/ranking")
    expect not tab.received_text().contains("Rua 7")
    expect tab.count(css(".priority")) == 0 and tab.value("A note for residents (optional)") == ""
    expect town.other_ana.shown_ranking() is none and town.ana.shown_ranking() is none
    expect tab.texts(css(".alert"))
      == ["{sealed_notice} It counts until you send your own, which replaces all of it."]

    set_clock(march(11, "09:00"))
    expect becomes_true(5s, () => tab.texts(css(".empty")) == [sealed_notice])
    town.city.publish()
    tab.reload()
    expect tab.texts(css(".priority strong")) == ["1. Paving", "2. Housing"]
  })
}

const sealed_notice = "Another account sent this district's ranking on March 1, 2027 at 9:30 AM. "
  + "You can't see it until the results are published."

test "a delegate who has lost the seat can't get her ranking by repeating her last call" {
  play(() => {
    (city, team) = ranking_city()
    same_call = team.ilhas.with_header("idempotency-key", "first-ranking")
    saving = city.ranks("Ilhas", ["Paving"], note: "Rua 7")
    for _ in 0..2 { expect same_call.post_call(saving).contains("Rua 7") }
    _ = city.appoint("davi", "Ilhas")
    expect not same_call.post_call(saving).contains("Rua 7")
  })
}

// ## What residents are told

// With the newest first.
fn record_sentences() -> List<Text> { open_tab("/budgets/2028/record").texts(css(".record p")) }

const ana_for_ana = "Admin made Ana, another account, the delegate of Ilhas in place of Ana."
const ana_removed = "Admin removed Ana, and left Ilhas without a delegate."

test "the record says that another account was seated, though the names match" with test_tabs {
  play(() => {
    town = ranked_town()
    town.seat("Ilhas", town.other_ana.id)
    expect record_sentences()[0] == ana_for_ana
  })
}

test "a seat that stands empty in between doesn't hide a change of account" with test_tabs {
  play(() => {
    town = ranked_town()
    set_clock(march(2, "10:00"))
    town.seat("Ilhas", none)
    set_clock(march(2, "11:00"))
    if each(true, false) {
      town.seat("Ilhas", town.other_ana.id)
      expect record_sentences()[..2] == [ana_for_ana, ana_removed]
    } else {
      town.seat("Ilhas", town.ana.id)
      expect record_sentences()[..2] == ["Admin made Ana the delegate of Ilhas.", ana_removed]
      expect town.ana.shown_ranking() == town.city.ranking(["Paving", "Housing"], none, "Rua 7")
    }
  })
}

test "a seat's last holder is named even if she left before ranking opened" with test_tabs {
  play(() => {
    town = locked_town()
    town.seat("Sul", none)
    town.open_and_rank(bia_sends: false)
    town.seat("Sul", town.other_ana.id)
    sentences = record_sentences()
    expect sentences[0] == "Admin made Ana, another account, the delegate of Sul in place of Bia."
    expect sentences[3] == "Admin left Sul without a delegate."
  })
}
