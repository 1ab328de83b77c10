// What becomes of a change of seat, before ranking opens, while it's open, and afterwards.
import test_tabs { css, open_tab }
import server/scenarios { checkpoint, move_clock }
import ./main { play }
import ./test_helpers/accounts { signed_in }
import ./test_helpers/mailbox { recipients }
import ./test_helpers/town { locked_town }

with scenarios, test_tabs

test "a delegate who is moved leaves her ranking behind, and sends another for her new district" {
  play(() => {
    town = locked_town()
    town.city.open_ranking()
    town.city.send_ranking(town.ana.client, ["Paving"])
    town.city.appoint("Ilhas", none)
    town.city.appoint("Sul", town.ana.id)
    expect town.city.sentences()[0]
      == "Admin made Ana, another account, the delegate of Sul in place of Bia."
    expect town.ana.shown_ranking() is none

    town.city.send_ranking(town.ana.client, ["Housing"])
    move_clock(72h)
    town.city.publish()
    expect town.totals() == (1_000_00, 600_00)
  })
}

test "disabling a delegate before ranking opens, or after the results, is no handover" {
  play(() => {
    (town, since) = (locked_town(), checkpoint())
    for is_disabled in [true, false] { town.city.set_disabled(town.ana.id, is_disabled) }
    expect town.city.entries()[..2].map(it => it.event)
      == [:enabled("Ilhas", "Ana"), :disabled("Ilhas", "Ana")]

    town.city.open_ranking()
    for sender in [signed_in("ana"), copy town.bia.client] {
      town.city.send_ranking(sender, ["Paving"])
    }

    town.city.publish()
    expect town.totals() == (500_00, 500_00)

    before = town.city.entries()
    town.city.set_disabled(town.bia.id, true)
    expect town.city.entries() == before and recipients(since).is_empty()
    tab = open_tab("/")
    tab.click("Ilhas")
    expect tab.texts(css("h1")) == ["Ilhas"] and tab.count(css(".record li")) == 0
  })
}
