// Names that an earlier release saved untidy. They stay as they are.
import calls { Edit, Seen }
import test_tabs { css, open_tab }
import server/scenarios { anonymous, checkpoint }
import ../share/plan { Theme }
import ./districts { Details }
import ./figure_uploads
import ./main { play, restart }
import ./people
import ./record
import ./test_helpers/city { City, year }
import ./test_helpers/earlier_release { as_saved_earlier }
import ./test_helpers/mailbox { recipients }
import ./test_helpers/town { Town, draft_town, ranked_town }
import ./themes

with scenarios

const second_sul = "Sul\u{2800}"

// The results are published. Besides Sul there's a district that reads the same, and besides Paving
// a theme. Bia was replaced by an account whose name ends in a right-to-left override.
fn town_with_twins() -> Town {
  town = draft_town()
  town.city.add_district("Twin", 50, population: 2, shortages: [2, 2])
  successor_id = town.other_ana.id
  as_saved_earlier(db => {
    db.names.put(successor_id, "Bia\u{202e}")
    _ = db.rounds.update(year, it => {
      it.plan.districts[2].name = second_sul
      it.plan.themes[1].name = "Paving\u{2800}"
    })
  })

  town.city.lock_and_open()
  town.city.send_ranking(town.ana.client, ["Paving", "Paving\u{2800}"])
  town.city.send_ranking(town.bia.client, ["Paving"])
  town.city.appoint("Sul", successor_id)
  town.city.wait_for_deadline()
  town.city.publish()
  town
}

test "a budget with names that read the same still opens, and the next year's can be started" {
  play(() => {
    town = town_with_twins()
    published = town.city.budget()
    restart()
    expect town.city.start_year(2029).plan() == published.plan
    expect town.city.budget() == published and town.totals() == (110_000, 50_000)
  })
}

test "an entry with an override in a name stays as it was saved, and reads from left to right"
    with test_tabs {
  play(() => {
    _ = town_with_twins()
    expect anonymous().send(Server.record.newest(year, none)).lines[1].event
      == :handover("Sul", :replaced("Bia\u{202e}", "Bia"))
    tab = open_tab("/budgets/2028/record")
    expect tab.texts(css(".record p"))[1]
      == "Admin made Bia, another account, the delegate of Sul in place of Bia."
    tab.click("Português")
    expect tab.texts(css(".record p"))[1]
      == "Admin nomeou Bia, outra conta, para representar Sul no lugar de Bia."
  })
}

test "a coordinator's untidy name doesn't scramble or break up a handover's mail" {
  play(() => {
    town = ranked_town()
    (carla, id) = people.invited("carla", :coordinator)
    name: Text = each("C D\u{202e}", "C\r\nD", "C\u{0}\rD\n")
    as_saved_earlier(db => db.names.put(id, name))
    since = checkpoint()
    carla.send(Server.people.set_disabled(town.ana.id, true))
    expect recipients(since) == ["ana@example.com"]
    expect since.outgoing_calls("MAIL")[0].body.lines()[0]
      == "C D desativou a sua conta, que representa Ilhas, no orçamento de 2028."
  })
}

fn residents(city: City) -> List<Int> { city.plan().districts.map(it => Int(it.residents)) }

fn upload(city: City, file: [u8]) {
  preview = city.admin.send(Server.figure_uploads.preview(city.year, file))
  city.admin.send(Server.figure_uploads.confirm(city.year, file, Seen.of(preview)))
}

test "an upload tells two such districts apart, and any other spelling means the tidy one" {
  play(() => {
    city = town_with_twins().city.start_year(2029)
    upload(city, anonymous().get("/budgets/2029/figures.csv").body.bytes)
    upload(city, "Região;Moradores\n{second_sul};7\nSul;8".bytes)
    expect residents(city) == [100, 8, 7]
    upload(city, "Região;Moradores\nSUL\u{2};9".bytes)
    expect residents(city) == [100, 9, 7]
  })
}

fn edit_district(city: City, position: Int, typed: Details) {
  saved = copy city.plan().districts[position]
  change = Edit.of(Details { name: saved.name, residents: saved.residents }, typed)
  _ = city.admin.send(Server.districts.update(city.year, saved.id, change))
}

test "the tidy one of two such names can still be edited, and the other once it's renamed" {
  play(() => {
    city = town_with_twins().city.start_year(2029)
    edit_district(city, 1, Details { name: "Sul", residents: 8 })
    expect edit_district(city, 2, Details { name: second_sul, residents: 7 }) fails e
      and e.message.contains("already a district")
    edit_district(city, 2, Details { name: "Sul 2", residents: 7 })
    expect residents(city) == [100, 8, 7]

    paving = copy city.plan().themes[0]
    change = Edit.of(paving, Theme { ..paving, pot: 5 })
    expect city.admin.send(Server.themes.update(city.year, paving.id, change)).pot == 5
  })
}
