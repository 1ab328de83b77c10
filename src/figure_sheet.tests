import test_tabs { open_tab }
import server/scenarios { anonymous }
import ../share/plan { Theme }
import ./main { play }
import ./test_helpers/city { graded_city }
import ./test_helpers/scaled_city { adds_scale, scaled_city, sets_figure, unpaved }

with scenarios, test_tabs

fn download(address: Str) -> List<Text> {
  reply = anonymous().get(address)
  text = reply.body.strip_prefix("\u{feff}") else panic("Excel needs the mark")
  text.lines().map(it => Text(it))
}

test "anyone can download a year's figures, with the missing ones empty" {
  play(() => {
    city = scaled_city()
    city.admin.send(sets_figure(city, "Glória", "Paving", none))
    address = open_tab("/").attribute("Download the figures", "href") else panic("it's a link")
    expect download(address) == [
      "Região;Moradores;Paving;Health", "Centro;60000;9,99;2,01", "Glória;25000;;1",
      "Ilhas;9000;62,5;0",
    ]
    expect anonymous().get("/budgets/2029/figures.csv").status() == 404
  })
}

test "no name in the file runs as a formula, or spills into the next column" {
  play(() => {
    city = graded_city()
    city.add_district("=Sul", 7)
    city.add_district(`Vila "A"; B`, 8)
    city.add_theme(Theme { name: "@Parks", pot: 1 })
    city.admin.send(adds_scale(city, "@Parks", unpaved))
    expect download("/budgets/2028/figures.csv") == [
      `"Região";"Moradores";"'@Parks"`,
      `"'=Sul";7;`,
      "Centro;400;",
      "Ilhas;50;",
      "Restinga;300;",
      `"Vila ""A""; B";8;`,
    ]
  })
}
