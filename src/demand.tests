// The demand for each theme, in a city whose themes and districts change from year to year.
import test_tabs { BrowserTab, css, open_tab }
import server/scenarios { TestClient, anonymous }
import ../share/plan { Theme }
import ./budgets
import ./districts { Slot }
import ./main { play }
import ./test_helpers/city { City, empty_city }

with scenarios, test_tabs

data Team { centro: TestClient, gloria: TestClient, ilhas: TestClient, norte: TestClient }

fn draft_of_2028() -> (City, Team) {
  city = empty_city()
  city.add_theme(Theme { name: "Paving", pot: 1_000, symbol: :road })
  city.add_theme(Theme { name: "Health", pot: 600, symbol: :health })
  city.add_theme(Theme { name: "Housing", pot: 300, symbol: :house })
  city.add_theme(Theme { name: "Culture", pot: 100, symbol: :culture })
  for name in ["Centro", "Glória", "Ilhas", "Norte"] {
    city.add_district(name, 100, shortages: [2, 2, 2, 2])
  }

  team = Team {
    centro: city.invite_delegate("bia", "Centro"),
    gloria: city.invite_delegate("gil", "Glória"),
    ilhas: city.invite_delegate("ana", "Ilhas"),
    norte: city.invite_delegate("nina", "Norte"),
  }

  (city, team)
}

// Ilhas changes its mind, and Norte sends nothing.
fn published_2028() -> (City, Team) {
  (city, team) = draft_of_2028()
  city.lock_and_open()
  city.send_ranking(team.centro, ["Paving", "Health"])
  city.send_ranking(team.gloria, ["Health", "Paving", "Housing"])
  city.send_ranking(team.ilhas, ["Culture"])
  city.send_ranking(team.ilhas, ["Paving"])
  publish_after_deadline(city)
  (city, team)
}

// Paving is renamed and Ilhas is removed. Health gives way to a new theme with the same name, so
// the themes are Roads, Housing, Culture and Health.
fn draft_of_2029() -> (City, Team) {
  (last, team) = published_2028()
  city = last.start_year(2029)
  city.edit_theme("Paving", new_name: "Roads")
  city.remove_district("Ilhas")
  city.remove_theme("Health")
  city.add_theme(Theme { name: "Health", pot: 600, symbol: :health })
  for district in city.plan().districts {
    slot = Slot { year: city.year, district_id: district.id, theme_id: city.id("Health") }
    city.admin.send(Server.districts.set_grade(slot, none, 2))
  }

  (city, team)
}

fn rank_in_2029(city: City, team: Team) {
  city.send_ranking(team.centro, ["Housing", "Roads"])
  city.send_ranking(team.gloria, ["Housing"])
  city.send_ranking(team.norte, ["Health", "Housing", "Culture", "Roads"])
}

fn publish_after_deadline(city: City) {
  city.wait_for_deadline()
  city.publish()
}

// ## What the server counts

fn demand_shown(reader: TestClient, year: Int) -> Demand? {
  reader.send(Server.budgets.of_year(year)).demand
}

// Each row has a theme's name, how many ranked it, and how many put it first.
fn three_sent(city: City, rows: [(Str, Int, Int)]) -> Demand {
  tallies = Map.of(rows, ((name, ranked, first)) => (city.id(name), Tally { ranked, first }))
  Demand { year: city.year, senders: 3, themes: tallies }
}

test "each district that sent a ranking counts once, by its last one" {
  play(() => {
    (city, _) = published_2028()
    expect demand_shown(anonymous(), 2028) == three_sent(city, [
      ("Paving", 3, 2), ("Health", 2, 1), ("Housing", 1, 0), ("Culture", 0, 0),
    ])
  })
}

test "the first year's rankings aren't counted while they're sealed, even for their sender" {
  play(() => {
    (city, team) = draft_of_2028()
    city.lock_and_open()
    city.send_ranking(team.gloria, ["Health"])
    if each(false, true) { city.wait_for_deadline() }
    for reader in [anonymous(), copy team.gloria, copy team.centro, copy city.admin] {
      expect demand_shown(reader, 2028) is none
    }
  })
}

test "last year's counts stay until this year's are published, even once every district has sent" {
  play(() => {
    (city, team) = draft_of_2029()
    last = demand_shown(anonymous(), 2028) else panic("it was published with rankings")
    city.lock_and_open()
    rank_in_2029(city, team)
    if each(false, true) { city.wait_for_deadline() }
    for reader in [anonymous(), copy team.norte, copy city.admin] {
      expect demand_shown(reader, 2029) == last
    }

    city.publish()
    expect demand_shown(anonymous(), 2029)
      == three_sent(city, [("Roads", 2, 0), ("Housing", 3, 2), ("Culture", 1, 0), ("Health", 1, 1)])
    expect demand_shown(anonymous(), 2028) == last
  })
}

test "a first year in which nobody sent a ranking has no demand, even after a later one has" {
  play(() => {
    (first, team) = draft_of_2028()
    first.lock_and_open()
    publish_after_deadline(first)
    city = first.start_year(2029)
    expect demand_shown(anonymous(), 2029) is none
    city.lock_and_open()
    city.send_ranking(team.centro, ["Paving"])
    publish_after_deadline(city)
    expect demand_shown(anonymous(), 2029)?.year == 2029 and demand_shown(anonymous(), 2028) is none
  })
}

// ## What residents read

const lines_of_2028: List<Text> = [
  "In 2028, ranked by 3 of 3 districts, and put first by 2.",
  "In 2028, ranked by 2 of 3 districts, and put first by 1.",
  "In 2028, ranked by 1 of 3 districts, and put first by none.",
  "In 2028, ranked by none of 3 districts.",
]

const lines_carried_over: List<Text> = [
  "In 2028, ranked by 3 of 3 districts, and put first by 2.",
  "In 2028, ranked by 1 of 3 districts, and put first by none.",
  "In 2028, ranked by none of 3 districts.",
  "Not on offer in 2028.",
]

// Returns the lines in the list of pots, after checking that the themes' own pages have the same.
fn lines_shown(tab: BrowserTab, city: City) -> List<Text> {
  var on_own_pages = List<Text>()
  for theme in city.plan().themes {
    tab.visit("/budgets/{city.year}/themes/{theme.id}")
    expect tab.texts(css("h1")) == [theme.name]
    on_own_pages += tab.texts(css(".demand"))
  }

  tab.visit("/budgets/{city.year}")
  expect tab.texts(css(".pots .demand")) == on_own_pages
  on_own_pages
}

test "no theme has a line until the first rankings are published" {
  play(() => {
    ((city, team), tab) = (draft_of_2028(), open_tab("/"))
    expect lines_shown(tab, city).is_empty()
    city.lock()
    expect lines_shown(tab, city).is_empty()
    city.open_ranking()
    city.send_ranking(team.gloria, ["Health"])
    expect lines_shown(tab, city).is_empty()
  })
}

test "a published year's lines are the same with or without an account" {
  play(() => {
    (city, team) = published_2028()
    for tab in [open_tab("/"), team.norte.open_tab("/"), city.admin.open_tab("/")] {
      expect lines_shown(tab, city) == lines_of_2028
    }
  })
}

test "a renamed theme keeps its demand, and a new one with an old name has none" {
  play(() => {
    ((city, _), tab) = (draft_of_2029(), open_tab("/"))
    expect lines_shown(tab, city) == lines_carried_over
    expect tab.texts(css(".pots a")) == ["Roads", "Housing", "Culture", "Health"]
    city.lock()
    expect lines_shown(tab, city) == lines_carried_over
  })
}

test "a year's own rankings take over once they're published, and the year before keeps its own" {
  play(() => {
    ((city, team), tab) = (draft_of_2029(), open_tab("/"))
    city.lock_and_open()
    rank_in_2029(city, team)
    expect lines_shown(tab, city) == lines_carried_over
    city.publish()
    expect lines_shown(tab, city) == [
      "In 2029, ranked by 2 of 3 districts, and put first by none.",
      "In 2029, ranked by 3 of 3 districts, and put first by 2.",
      "In 2029, ranked by 1 of 3 districts, and put first by none.",
      "In 2029, ranked by 1 of 3 districts, and put first by 1.",
    ]
    expect lines_shown(tab, City { ..city, year: 2028 }) == lines_of_2028
  })
}

test "a year in which nobody sent a ranking is passed over" {
  play(() => {
    ((city, _), tab) = (draft_of_2029(), open_tab("/"))
    city.lock_and_open()
    publish_after_deadline(city)
    expect lines_shown(tab, city) == lines_carried_over
    expect lines_shown(tab, city.start_year(2031)) == lines_carried_over
  })
}

test "one district is singular, in both languages" {
  play(() => {
    (city, team) = draft_of_2028()
    city.lock_and_open()
    city.send_ranking(team.gloria, ["Health"])
    publish_after_deadline(city)
    (tab, unranked) = (open_tab("/"), "In 2028, ranked by none of 1 district.")
    expect lines_shown(tab, city)
      == [unranked, "In 2028, ranked by 1 of 1 district, and put first by 1.", unranked, unranked]
    tab.click("Português")
    expect lines_shown(tab, city)[..2] == [
      "Em 2028, 0 de 1 região priorizou este tema.",
      "Em 2028, 1 de 1 região priorizou este tema, e 1 o pôs em primeiro lugar.",
    ]
  })
}

// ## A delegate's form

test "a delegate sees each theme's line beside it, in both languages" {
  play(() => {
    (city, team) = draft_of_2029()
    city.lock_and_open()
    tab = team.centro.open_tab("/ranking")
    expect tab.texts(css(".offers .theme-label")) == ["Roads", "Housing", "Culture", "Health"]
    expect tab.texts(css(".offers .demand")) == lines_carried_over
    tab.click("Português")
    expect tab.texts(css(".offers .demand")) == [
      "Em 2028, 3 de 3 regiões priorizaram este tema, e 2 o puseram em primeiro lugar.",
      "Em 2028, 1 de 3 regiões priorizou este tema, e nenhuma o pôs em primeiro lugar.",
      "Em 2028, nenhuma das 3 regiões priorizou este tema.",
      "Este tema não era uma opção em 2028.",
    ]
  })
}

test "the form's lines don't move as rankings are sent, and each stays with its theme" {
  play(() => {
    (city, team) = draft_of_2029()
    city.lock_and_open()
    city.send_ranking(team.gloria, ["Culture", "Health"])
    tab = team.centro.open_tab("/ranking")
    tab.click("Add Roads")
    tab.click("Send the ranking")
    expect tab.is_visible("Sent") and tab.texts(css(".offers .demand")) == lines_carried_over[1..]
  })
}

test "the first year's form has no lines" {
  play(() => {
    (city, team) = draft_of_2028()
    city.lock_and_open()
    city.send_ranking(team.gloria, ["Health"])
    tab = team.centro.open_tab("/ranking")
    expect tab.count(css(".offers li")) == 4 and tab.count(css(".demand")) == 0
  })
}
