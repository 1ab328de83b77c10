// What residents read. The points behind these figures are listed at `ranked_city`.
import test_tabs { BrowserTab, css, open_tab }
import server/scenarios { becomes_true }
import ../share/plan { Theme }
import ./districts
import ./main { play }
import ./test_helpers/city { graded_city, published_city, ranking_city, table_rows }
import ./test_helpers/scaled_city { rank_everywhere, scaled_city, sets_figure, slot }
import ./test_helpers/town { draft_town }

with scenarios, test_tabs

test "a resident sees each district's total, each pot, and what wasn't divided" {
  play(() => {
    (_, tab) = (published_city(), open_tab("/"))
    expect tab.texts(css(".figures dd")) == ["R$1,700.01", "R$70.00", "3 of 3"]
    expect tab.texts(css(".districts a")) == ["Centro", "Ilhas", "Restinga"]
    expect tab.texts(css(".districts strong")) == ["R$517.51", "R$479.17", "R$633.33"]
    expect tab.texts(css(".pots strong"))
      == ["R$1,000.00", "R$500.00", "R$100.01", "R$30.00", "R$70.00"]
    expect tab.texts(css(".pots small"))[2..] == [
      "In 2028, ranked by 2 of 3 districts, and put first by 1.",
      "In 2028, ranked by 1 of 3 districts, and put first by none.",
      "In 2028, ranked by none of 3 districts.",
    ]
    expect table_rows(tab, ".grades")[2] == "Restinga | 300 | 3 | 4 | 1 | 4 | 2 | 3"

    // Ilhas's 291.67 for paving is 46.05% of Restinga's 633.33.
    expect tab.attribute(css(".bar [title='Paving: R$291.67']"), "style")?.contains("46.05%")
      == true

    tab.type("Find your district", "ilha")
    expect tab.texts(css(".districts strong")) == ["R$479.17"]
    tab.type("Find your district", "Atlantis")
    expect tab.is_visible("No district has that name.")
  })
}

test "a resident follows which districts have ranked, and sees no money until it's published" {
  play(() => {
    ((city, team), tab) = (ranking_city(), open_tab("/"))
    city.send_ranking(team.ilhas, ["Paving"])
    expect becomes_true(5s, () => tab.texts(css(".figures dd")) == ["R$1,700.01", "1 of 3"])
    expect tab.texts(css(".districts .status"))
      == ["No ranking yet", "Ranking sent", "No ranking yet"]
    expect tab.count(css(".bar")) == 0
    tab.visit("/budgets/1999")
    expect tab.is_visible("There's no budget for that year.")
  })
}

// ## A district's page

fn follow(link: Str) -> BrowserTab {
  tab = open_tab("/")
  tab.click(link)
  tab
}

test "a district's amount is explained point by point, in the order that it ranked" {
  play(() => {
    (_, tab) = (published_city(), follow("Ilhas"))
    expect tab.is_visible("50 residents · Delegate: ana")
      and tab.is_visible("We flood every winter.")
    expect tab.has_text(
      css(".assembly"),
      "37 people came to the assembly. The district ranked 2 themes",
    )
    expect tab.texts(css(".figures dd")) == ["R$479.17", "R$9.58"]
    expect tab.texts(css(".share h3")) == ["Drainage", "Paving"]
    expect tab.texts(css(".share .points-sum b")).join(" ") == "4 1 4 9 3 1 3 7"
    expect tab.texts(css(".share .bar span")).join(" ") == "9 9 6 6 7 11"
    expect tab.texts(css(".share .own")) == ["9", "7"]
    expect tab.attribute(css(".own", text: "9"), "style")?.contains("37.5%") == true
    expect tab.texts(css(".working"))
      == ["R$500.00 × 9 ÷ 24 = R$187.50", "R$1,000.00 × 7 ÷ 24 = R$291.66"]
    expect tab.texts(css(".share p"))[2..] == [
      "That comes out exactly, with nothing to round.",
      "The assembly put this second. Out of 4, the district was graded 1 for population and 3 for lack of this service.",
      "3 districts ranked this theme, with 24 points between them. This one has 7.",
      "That's rounded down, with a remainder of 16/24 of a centavo. The pot had 1 centavo left for the largest remainders. This one was large enough, which adds a centavo.",
    ]
    expect tab.texts(css(".share .amount")) == ["R$187.50", "R$291.67"]
    unranked = "Not ranked, so no share"
    expect tab.texts(css(".sum .number"))
      == ["R$187.50", "R$291.67", unranked, unranked, unranked, "R$479.17"]
  })
}

test "a tie, a smaller remainder and a pot with no rivals are each explained" {
  play(() => {
    (_, centro, restinga) = (published_city(), follow("Centro"), follow("Restinga"))
    expect centro.texts(css(".share .amount")) == ["R$50.01", "R$187.50", "R$30.00", "R$250.00"]
    expect centro.texts(css(".share p"))[2].contains("tied with another and came first")
    expect centro.texts(css(".share p"))[7].contains("gets the whole pot")
    expect restinga.texts(css(".share .amount")) == ["R$458.33", "R$50.00", "R$125.00"]
    expect restinga.texts(css(".share p"))[2].ends_with("This one wasn't large enough.")
    expect restinga.texts(css(".share p"))[5].contains("tied with another, which came first")
  })
}

test "a tie for a centavo goes by points before the alphabet, and is explained" {
  play(() => {
    town = draft_town()
    town.city.edit_theme("Paving", pot: 1_000.08)
    town.city.admin.send(Server.districts.set_grade(slot(town.city, "Sul", "Paving"), 2, 3))
    town.city.lock_and_open()
    town.city.send_ranking(town.ana.client, ["Housing", "Paving"])
    town.city.send_ranking(town.bia.client, ["Paving"])
    town.city.publish()

    expect town.totals() == (1_037_53, 562_55)
    expect table_rows(follow("Paving"), ".shares") == [
      "Sul | 4 | 2 | 3 | 9 | R$562.54 | 8/16 | +R$0.01 | R$562.55",
      "Ilhas | 3 | 2 | 2 | 7 | R$437.53 | 8/16 | – | R$437.53",
    ]
    expect follow("Sul")
      .texts(css(".share p"))[2]
      .ends_with(
        "This one tied with another and came first, by points and then by name, which adds a centavo."
      )
  })
}

test "a district's page has its grades, and says if it got nothing for want of a ranking" {
  play(() => {
    ((city, _), tab) = (ranking_city(), follow("Ilhas"))
    expect tab.texts(css(".grade")).join(" ") == "1 3 4 2 4 2" and tab.count(css(".figures")) == 0
    city.wait_for_deadline()
    city.publish()
    expect becomes_true(5s, () => tab.texts(css(".figures dd")) == ["R$0.00", "R$0.00"])
    expect tab.is_visible("This district didn't send a ranking, so it has no share of any pot.")
    tab.visit("/budgets/2028/districts/atlantis")
    expect tab.is_visible("This budget has no such district.")
  })
}

test "a district's page gives each grade's reason, at every stage" {
  play(() => {
    (city, stage) = (scaled_city(), each("draft", "ranking", "published"))
    if stage != "draft" { rank_everywhere(city) }
    if stage == "published" { city.publish() }
    tab = follow("Glória")
    expect tab.texts(css(".reason .grade")) == ["2", "3", "3", "2"]
    expect tab.texts(css(".reason p")) == [
      "Number of residents: 25,000", "Source: Censo 2022",
      "% de ruas sem pavimento: 25", "Source: Obras 2026",
      "postos por 10 mil moradores: 1", "Source: Saúde 2026",
      "The coordinator chose this grade.",
    ]
    expect tab.texts(css(".bands span")).chunks(4).map(bands => bands.join(" | ")) == [
      "Under 25,000 | From 25,000 to under 45,000 | From 45,000 to under 90,000 | 90,000 or more",
      "Under 10 | From 10 to under 25 | From 25 to under 50 | 50 or more",
      "Over 2 | Over 1 and up to 2 | Over 0.5 and up to 1 | 0.5 or less",
    ]
    expect tab.texts(css(".bands [aria-current] > *")) == [
      "Grade 2: this district", "From 25,000 to under 45,000",
      "Grade 3: this district", "From 25 to under 50",
      "Grade 3: this district", "Over 0.5 and up to 1",
    ]
  })
}

// These are all the grades that a release from before there were scales can have saved.
test "with no scales, each grade is shown as the coordinator's choice, at every stage" {
  play(() => {
    _ = match each("draft", "ranking", "published") {
      "draft" => graded_city()
      "ranking" => ranking_city().0
      else => published_city().0
    }

    tab = follow("Ilhas")
    expect tab.texts(css(".reason .grade")).join(" ") == "1 3 4 2 4 2"
    expect tab.count(css(".reason p", text: "The coordinator chose this grade.")) == 6
  })
}

test "a grade that's missing marks no band, and isn't called the coordinator's choice" {
  play(() => {
    city = scaled_city()
    city.add_theme(Theme { name: "Parks", pot: 1 })
    city.admin.send(sets_figure(city, "Centro", "Paving", none))
    tab = follow("Centro")
    expect tab.is_visible("% de ruas sem pavimento: no figure yet")
    expect tab.texts(css(".reason p")).last() == "The coordinator hasn't chosen this grade yet."
    tab.click("Português")
    expect tab.is_visible("postos por 10 mil moradores: 2,01")
    expect tab.texts(css(".bands [aria-current] span"))
      == ["De 45.000 a menos de 90.000", "Mais de 2"]
  })
}

// ## A theme's page

test "a pot's page has everyone's working, which adds up to the pot" {
  play(() => {
    (_, tab) = (published_city(), follow("Paving"))
    expect tab.texts(css(".figures dd")) == ["R$1,000.00", "24"]
    expect table_rows(tab, ".shares") == [
      "Restinga | 4 | 3 | 4 | 11 | R$458.33 | 8/24 | – | R$458.33",
      "Ilhas | 3 | 1 | 3 | 7 | R$291.66 | 16/24 | +R$0.01 | R$291.67",
      "Centro | 1 | 4 | 1 | 6 | R$250.00 | 0/24 | – | R$250.00",
    ]
    expect tab.is_visible(
      "R$999.99 rounded down, plus R$0.01 left over, makes R$1,000.00: the whole pot."
    )
    expect table_rows(follow("Housing"), ".shares").size == 2
    expect follow("Lighting")
      .is_visible("No district ranked this theme, so its pot wasn't divided.")
  })
}

test "before the results, a pot's page has only the grades that count for it" {
  play(() => {
    (_, tab) = (ranking_city(), follow("Drainage"))
    expect table_rows(tab, ".grades")
      == ["Centro | 400 | 4 | 2", "Ilhas | 50 | 1 | 4", "Restinga | 300 | 3 | 1"]
  })
}

// ## The formula

test "a resident tries the formula out, with no budget at all" {
  play(() => {
    tab = follow("The formula")
    expect tab.texts(css(".shares strong")).join(" ")
      == "10 R$434,782.61 7 R$304,347.83 6 R$260,869.56"
    tab.type("Pot, in reais", "100")
    tab.type("Priority for Centro", "Not ranked")
    tab.type("Shortage grade: 4", "1")
    expect tab.texts(css(".shares strong")).join(" ") == "7 R$50.00 7 R$50.00"
  })
}
