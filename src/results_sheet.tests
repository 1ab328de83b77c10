import test_tabs { open_tab }
import server/scenarios { anonymous }
import ./main { play }
import ./test_helpers/city { ranked_city }

test "anyone can download the results, but only once they're published" with scenarios, test_tabs {
  play(() => {
    (city, _) = ranked_city()
    expect anonymous().get("/budgets/2028/results.csv").status() == 404
    city.publish()

    address = open_tab("/").attribute("Spreadsheet", "href") else panic("it's a link")

    // The writer may quote any cell, which makes no difference to a spreadsheet.
    lines = anonymous().get(address).body.lines().map(line => line.replace(`"`, ""))
    expect lines.size == 10 and lines[0].contains("Região;Tema;")
    expect lines[5] == "Ilhas;Paving;3;1;3;7;24;1000,00;291,67"
  })
}
