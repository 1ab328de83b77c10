import test_tabs { css }
import server/scenarios
import ./main { play }
import ./town { march, ranked_town, set_clock }

with scenarios

test "a second account with the delegate's name isn't shown her ranking" with test_tabs {
  play(() => {
    town = ranked_town()
    set_clock(march(2, "10:00"))
    town.seat("Ilhas", town.other_ana.id)

    tab = town.other_ana.client.open_tab("/ranking")
    expect not tab.received_text().contains("Rua 7")
    expect tab.count(css(".priority")) == 0 and tab.value("A note for residents (optional)") == ""
    expect town.other_ana.shown_ranking() is none and town.ana.shown_ranking() is none
  })
}
