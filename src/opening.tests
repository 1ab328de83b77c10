// Every district has at least 72 hours to send its ranking.
import test_tabs { css }
import server/scenarios
import ./main { play }
import ./test_helpers/accounts { signed_in, tab_in_manaus }
import ./test_helpers/town { Town, locked_town, march, set_clock }

with scenarios

// Grades are locked, and Ana is disabled. A call takes some milliseconds, so it's just before
// 09:00.
fn town_without_ana() -> Town {
  set_clock(march(1, "08:00"))
  town = locked_town()
  town.city.set_disabled(town.ana.id, true)
  set_clock(march(1, "09:00") - 500ms)
  town
}

test "a deadline that's under 72 hours away is refused, and changes nothing" {
  play(() => {
    town = town_without_ana()
    before = town.city.entries()
    expect town.city.open_ranking(until: each(march(1, "09:00") + 4s, march(4, "08:59"))) fails e
      and e.message.contains("at least 72 hours")
    expect town.city.budget().stage == :locked
    expect town.city.entries() == before
  })
}

fn town_where_bia_has_sent() -> Town {
  town = town_without_ana()
  town.city.open_ranking(until: march(4, "09:00"))
  town.city.send_ranking(town.bia.client, ["Paving", "Housing"])
  town
}

test "a district that sends nothing is waited for until its 72 hours are over" {
  play(() => {
    town = town_where_bia_has_sent()
    set_clock(march(4, "08:59"))
    expect town.city.publish() fails e and e.message.contains("Wait for the deadline")
    set_clock(march(4, "09:00") + 500ms)
    town.city.publish()
    expect town.totals() == (0, 160_000)
  })
}

test "once every district has sent its ranking, the results needn't wait out the 72 hours" {
  play(() => {
    town = town_where_bia_has_sent()
    set_clock(march(2, "09:00"))
    town.city.set_disabled(town.ana.id, false)
    town.city.send_ranking(signed_in("ana"), ["Housing"])
    town.city.publish()
    expect town.totals() == (32_000, 128_000)
  })
}

test "the form states the minimum, and warns of each delegate who is disabled" with test_tabs {
  play(() => {
    town = town_without_ana()
    desk = town.city.admin.open_tab("/manage")
    expect desk.has_text(css(".next-step"), "The deadline has to be at least 72 hours away.")
    expect desk.texts(css(".alert")) == ["The delegate's account is disabled for Ilhas."]
    desk.type("Deadline for rankings", "2027-03-04T08:59")
    desk.click("Open ranking")
    desk.click("Open it")
    expect desk.is_visible("Choose a time that's at least 72 hours from now.")

    town.city.set_disabled(town.bia.id, true)
    expect shows_warnings(desk, ["The delegate's account is disabled for Ilhas and Sul."])
    town.city.appoint("Sul", none)
    town.city.set_disabled(town.ana.id, false)
    expect shows_warnings(desk, ["There's no delegate yet for Sul."])
  })
}

fn shows_warnings(desk: test_tabs.BrowserTab, warnings: [Text]) -> Bool {
  scenarios.becomes_true(5s, () => desk.texts(css(".alert.warning")) == warnings)
}

test "the form says the same in Portuguese" with test_tabs {
  play(() => {
    (_, desk) = (town_without_ana(), tab_in_manaus("admin", "/manage"))
    expect desk.has_text(css(".next-step"), "O prazo precisa ser de pelo menos 72 horas.")
    expect desk.texts(css(".alert")) == ["A conta do delegado está desativada para Ilhas."]
    desk.type("Prazo para as prioridades", "2027-03-04T04:59")
    desk.click("Abrir a priorização")
    desk.click("Abrir")
    expect desk.is_visible("Escolha um horário daqui a pelo menos 72 horas.")
  })
}
