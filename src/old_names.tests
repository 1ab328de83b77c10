// Names that an earlier release saved untidy. They stay as they are.
import test_tabs { css, open_tab }
import server/scenarios { anonymous }
import ./main { play, restart }
import ./sheet_reader { Fault }
import ./test_helpers/city { City, year }
import ./test_helpers/earlier_release { as_saved_earlier }
import ./test_helpers/town { Town, draft_town }

with scenarios

const second_sul = "Sul\u{2800}"

// The results are published. Besides Sul there's a district that reads the same, and besides Paving
// a theme. Bia was replaced by an account whose name ends in a right-to-left override.
fn town_with_twins() -> Town {
  town = draft_town()
  town.city.add_district("Twin", 50, population: 2, shortages: [2, 2])
  successor_id = town.other_ana.id
  as_saved_earlier(db => {
    db.names.put(successor_id, "Bia\u{202e}")
    _ = db.rounds.update(year, it => {
      it.plan.districts[2].name = second_sul
      it.plan.themes[1].name = "Paving\u{2800}"
    })
  })

  town.city.lock_and_open()
  town.city.send_ranking(town.ana.client, ["Paving", "Paving\u{2800}"])
  town.city.send_ranking(town.bia.client, ["Paving"])
  town.city.appoint("Sul", successor_id)
  town.city.wait_for_deadline()
  town.city.publish()
  town
}

test "a budget with names that read the same still opens, and the next year's can be started" {
  play(() => {
    town = town_with_twins()
    published = town.city.budget()
    restart()
    expect town.city.start_year(2029).plan() == published.plan
    expect town.city.budget() == published and town.totals() == (110_000, 50_000)
  })
}

test "an entry with an override in a name stays as it was saved, and reads from left to right"
    with test_tabs {
  play(() => {
    town = town_with_twins()
    expect town.city.entries()[1].event == :handover("Sul", :replaced("Bia\u{202e}", "Bia"))
    tab = open_tab("/budgets/2028/record")
    expect tab.texts(css(".record p"))[1]
      == "Admin made Bia, another account, the delegate of Sul in place of Bia."
    tab.click("Português")
    expect tab.texts(css(".record p"))[1]
      == "Admin nomeou Bia, outra conta, para representar Sul no lugar de Bia."
  })
}

fn residents(city: City) -> List<Int> { city.plan().districts.map(it => Int(it.residents)) }

test "an upload tells two such districts apart, and any other spelling means the tidy one" {
  play(() => {
    city = town_with_twins().city.start_year(2029)
    city.upload(anonymous().get("/budgets/2029/figures.csv").body.bytes)
    city.upload("Região;Moradores\n{second_sul};7\nSul;8".bytes)
    expect residents(city) == [100, 8, 7]
    city.upload("Região;Moradores\nSUL\u{2};9".bytes)
    expect residents(city) == [100, 9, 7]
  })
}

test "the tidy one of two such names can still be edited, and the other once it's renamed" {
  play(() => {
    city = town_with_twins().city.start_year(2029)
    city.edit_district("Sul", residents: 8)
    expect city.edit_district(second_sul, residents: 7) fails e
      and e.message.contains("already a district")
    city.edit_district(second_sul, new_name: "Sul 2", residents: 7)
    expect residents(city) == [100, 8, 7]

    expect city.admin.send(city.edits_theme("Paving", pot: 5)).pot == 5
  })
}

test "an untidy name still counts as taken, and is tidied by an edit once it has no twin" {
  play(() => {
    city = draft_town().city
    city.add_district("Twin", 50)
    as_saved_earlier(db => {
      _ = db.rounds.update(year, it => { it.plan.districts[2].name = second_sul })
    })

    city.add_district("Norte", 100)
    expect city.preview("Região;Moradores\nSul;7\nSUL;8")
      == :refused([Fault { row: 3, column: "Região", problem: :repeated_district }])

    city.remove_district("Sul")
    expect city.add_district("Sul", 100) fails e
      and e.message == "There's already a district with that name."
    city.edit_district(second_sul, residents: 70)
    expect city.plan().districts.map(it => "{it.name} {it.residents}")
      == ["Ilhas 100", "Norte 100", "Sul 70"]
  })
}
