// Puts a character that changes the direction of text into every saved name, and then reads each
// screen, dialog and mail that has a name in it.
import test_tabs { BrowserTab, css }
import server/scenarios { checkpoint }
import ./main { play }
import ./scales
import ./test_helpers/city { year }
import ./test_helpers/earlier_release { as_saved_earlier }
import ./test_helpers/mailbox { recipients }
import ./test_helpers/scaled_city { unpaved }
import ./test_helpers/town { Town, draft_town }

with scenarios, test_tabs

table Turn      | mark: Str {
  override      | "\u{202e}"
  open_isolate  | "\u{2067}"
  hebrew_letter | "\u{5d3}"
  arabic_letter | "\u{627}"
}

// The grades are unlocked, and nobody is seated. Paving has a scale.
fn town_with(turn: Turn) -> Town {
  town = draft_town()
  for district in ["Ilhas", "Sul"] { town.city.appoint(district, none) }
  town.city.admin.send(Server.scales.add(year, town.city.id("Paving"), unpaved))
  as_saved_earlier(db => {
    for (id, name) in db.names.all().to_list() { db.names.put(id, "{name}{turn.mark}") }
    _ = db.rounds.update(year, it => {
      for edit theme in it.plan.themes { theme.name = "{theme.name}{turn.mark}" }
      for edit district in it.plan.districts {
        district.name = "{district.name}{turn.mark}"
        district.figures[it.plan.themes[0].id] = 10
      }

      it.plan = it.plan.regraded()
    })
  })

  town
}

// Letters can't affect what's outside U+2068 and U+2069. A control could, so none may be left.
fn expect_contained(text: Str, turn: Turn) {
  outside = text.split_text("\u{2068}").list().map(part => part.cut_text("\u{2069}").1 else part)
  expect not outside.join("").contains(turn.mark)
  if turn is :override | :open_isolate { expect not text.contains(turn.mark) }
}

// Opens the address, presses these buttons in turn, and checks the page after each. The field that
// edits a name has it as it's saved.
fn read(tab: BrowserTab, turn: Turn, path: Str, buttons: [Str] = []) {
  tab.visit(path)
  expect_contained("{tab.title()} {tab.screen()}", turn)
  for selector in buttons {
    tab.click(css(selector))
    expect_contained(tab.screen().replace("<Name: \"Ilhas{turn.mark}\"", ""), turn)
  }
}

test "no name can turn the words around it while a budget is drafted" {
  set_time_limit(2m)
  play(() => {
    turn = each(Turn.all)
    town = town_with(turn)
    town.city.appoint("Ilhas{turn.mark}", town.ana.id)
    desk = town.city.admin.open_tab("/")
    for path in ["/", "/people", "/account"] { read(desk, turn, path) }
    read(desk, turn, "/manage?part=themes", [".pots li:first-child button:last-of-type"])
    read(desk, turn, "/manage?part=scales", [".scales > li:nth-child(2) > button:first-of-type"])
    read(desk, turn, "/manage?part=scales", [".scales > li:nth-child(2) > button:last-of-type"])
    read(desk, turn, "/manage?part=scales", [".scales > li:nth-child(3) > button"])
    read(desk, turn, "/manage?part=grades", [".grades tr:first-child .link", "dialog .danger"])
    read(desk, turn, "/manage?part=delegates", [".seats li:first-child > button"])

    for file in [
      "Região;Moradores;Paving{turn.mark}\nSul{turn.mark};5;5\nA{turn.mark};5;5",
      "Região;Moradores;A{turn.mark}",
    ] {
      desk.visit("/manage?part=grades")
      desk.add_file("dados.csv", "text/csv", file)
      desk.type(css("input[type=file]"), "dados.csv")
      expect desk.is_visible("Preview of dados.csv")
      expect_contained(desk.screen(), turn)
    }

    town.city.lock()
    town.city.set_disabled(town.ana.id, true)
    read(desk, turn, "/manage")
    expect desk.count(css(".alert.warning")) == 2
  })
}

test "no name can turn the words around it while districts rank, or afterwards" {
  set_time_limit(2m)
  play(() => {
    turn = each(Turn.all)
    (town, ilhas, paving) = (town_with(turn), Text("Ilhas{turn.mark}"), Text("Paving{turn.mark}"))
    town.city.appoint(ilhas, town.ana.id)
    town.city.lock_and_open()
    town.city.send_ranking(town.ana.client, [paving])
    read(town.ana.client.open_tab("/"), turn, "/ranking")

    since = checkpoint()
    town.city.appoint(ilhas, town.other_ana.id)
    expect recipients(since) == ["ana@example.com"]
    expect_contained(since.outgoing_calls("MAIL")[0].body, turn)
    for is_disabled in [true, false] { town.city.set_disabled(town.other_ana.id, is_disabled) }
    town.city.appoint("Sul{turn.mark}", town.bia.id)
    town.city.appoint("Sul{turn.mark}", none)

    town.city.wait_for_deadline()
    desk = town.city.admin.open_tab("/")
    read(desk, turn, "/manage", [".next-step .primary"])
    town.city.publish()
    for path in [
      "",
      "/record",
      "/districts/{town.city.id(ilhas)}",
      "/themes/{town.city.id(paving)}",
    ] {
      read(desk, turn, "/budgets/2028{path}")
    }

    expect desk.count(css(".shares tbody tr")) == 1
  })
}
