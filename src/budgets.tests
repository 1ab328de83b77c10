// What residents read. The points behind these figures are listed at `ranked_city`.
import test_tabs { css, open_tab }
import server/scenarios { becomes_true }
import ./city { published_city, ranking_city, table_rows }
import ./main { play }

with scenarios, test_tabs

test "a resident sees each district's total, each pot, and what wasn't divided" {
  play(() => {
    (_, tab) = (published_city(), open_tab("/"))
    expect tab.texts(css(".figures dd")) == ["R$1,700.01", "R$70.00", "3 of 3"]
    expect tab.texts(css(".districts a")) == ["Centro", "Ilhas", "Restinga"]
    expect tab.texts(css(".districts strong")) == ["R$517.51", "R$479.17", "R$633.33"]
    expect tab.texts(css(".pots strong"))
      == ["R$1,000.00", "R$500.00", "R$100.01", "R$30.00", "R$70.00"]
    expect tab.texts(css(".pots small"))[2..]
      == ["Ranked by 2 districts", "Ranked by 1 district", "Nobody ranked it"]
    expect table_rows(tab, ".grades")[2] == "Restinga | 300 | 3 | 4 | 1 | 4 | 2 | 3"

    // Ilhas's 291.67 for paving is 46.05% of Restinga's 633.33.
    expect tab.attribute(css(".bar [title='Paving: R$291.67']"), "style")?.contains("46.05%")
      == true

    tab.type("Find your district", "ilha")
    expect tab.texts(css(".districts strong")) == ["R$479.17"]
    tab.type("Find your district", "Atlantis")
    expect tab.is_visible("No district has that name.")
  })
}

test "a resident follows which districts have ranked, and sees no money until it's published" {
  play(() => {
    ((city, team), tab) = (ranking_city(), open_tab("/"))
    _ = team.ilhas.send(city.ranks("Ilhas", ["Paving"]))
    expect becomes_true(5s, () => tab.texts(css(".figures dd")) == ["R$1,700.01", "1 of 3"])
    expect tab.texts(css(".districts .status"))
      == ["No ranking yet", "Ranking sent", "No ranking yet"]
    expect tab.count(css(".bar")) == 0
    tab.visit("/budgets/1999")
    expect tab.is_visible("There's no budget for that year.")
  })
}
