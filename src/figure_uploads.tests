import tasks
import test_tabs { BrowserTab, css, open_tab }
import server/scenarios { anonymous, wait }
import ../share/plan { Theme }
import ../share/scale { Cuts, Scale }
import ./main { play, restart }
import ./test_helpers/city { City, table_rows, year }
import ./test_helpers/scaled_city {
  adds_scale, all_grades, changes_scale, rank_everywhere, scaled_city, sets_figure, slot, unpaved,
}

with scenarios

// As Excel saves it, in Windows-1252.
const good_file = concat([
  "Regi",
  [0xe3],
  "o;Moradores;health;Paving\r\nGL",
  [0xd3],
  "RIA;45.000;;24,99\r\nS",
  [0xe9],
  ";1.500;;50\r\n;;;\r\nIlhas;;0,51;\r\n",
])

const bad_file = "Região;Moradores;Paving\nCentro;61.000;12.5\nIlhas;0;0.500\ncentro;;30\nNorte;;10"

fn download(of_year: Int, name: Str = "figures") -> List<u8> {
  anonymous().get("/budgets/{of_year}/{name}.csv").body.into_bytes()
}

test "an upload changes nothing until it's confirmed, and is then saved as it was previewed" {
  play(() => {
    city = scaled_city()
    _ = city.invite_delegate("gil", "Glória")
    first = city.budget()
    :ready(before, after) = city.preview(good_file) else panic("it has no faults")
    expect before == first.plan and city.budget() == first

    city.upload(good_file)
    restart()
    var expected = copy after
    expected.districts[3].id = city.id("Sé")
    expect city.plan() == expected and city.budget().delegates == first.delegates
    expect city.plan().districts[0] == before.districts[0]
    expect all_grades(city) == ["3 3 1 1", "1 2 4 4", "1 3 3 -", "2 2 2 -"]
    expect download(year).utf8_lossy().lines()[1..]
      == ["Centro;60000;9,99;2,01", "Glória;45000;24,99;1", "Ilhas;9000;62,5;0,51", "Sé;1500;50;"]
    expect city.lock() fails e and e.message.contains("enter every grade")
  })
}

test "a file with any fault changes nothing, even if it's confirmed" {
  play(() => {
    (city, file) = (scaled_city(), each(bad_file, "Região;Moradores;Housing\nCentro;61.000;3"))
    before = city.plan()
    expect city.preview(file) is :refused(_)
    expect city.upload(file) fails e and e.message.contains("has faults")
    expect city.plan() == before
  })
}

type Meanwhile = cuts | figure | grade | residents | district | theme | scale

test "a preview can't be confirmed once the draft has changed, but a fresh one can" {
  play(() => {
    city = scaled_city()
    late = city.uploads(good_file)
    match Meanwhile.all[each(0..7)] {
      :cuts => {
        cuts = Cuts { first: 10, second: 25, third: 50.01 }
        _ = city.admin.send(changes_scale(city, "Paving", Scale { ..unpaved, cuts }))
      }
      :figure => city.admin.send(sets_figure(city, "Glória", "Paving", 24.99))
      :grade => city.admin.send(Server.districts.set_grade(slot(city, "Centro", "Housing"), 2, 3))
      :residents => city.edit_district("Centro", residents: 60_001)
      :district => _ = city.admin.send(Server.districts.add(year, districts.Details {
        name: "Norte",
        residents: 5,
      }))
      :theme => city.add_theme(Theme { name: "Parks", pot: 1 })
      :scale => city.admin.send(adds_scale(city, "Housing", unpaved))
    }

    before = city.plan()
    expect city.admin.send(late) fails e and e.code == "changed_elsewhere"
    expect city.plan() == before
    city.upload(good_file)
    expect city.plan().districts.last()?.name == "Sé"
  })
}

test "only the file that was previewed can be confirmed, and only with the outcome that it had" {
  play(() => {
    city = scaled_city()
    (previewed, other) = (city.preview(good_file), concat(["Região;Moradores\nCentro;1"]))
    forged = Preview.ready(city.plan(), Plan { ..city.plan(), population_scale: none })
    for (file, seen) in [(copy other, previewed), (copy other, forged)] {
      expect city.admin.send(Server.figure_uploads.confirm(year, file, Seen.of(seen))) fails e
        and e.code == "changed_elsewhere"
    }
  })
}

test "a delegate can't upload, and nobody can while the grades are locked" {
  play(() => {
    city = scaled_city()
    (late, delegate, before) =
      (city.uploads(good_file), city.invite_delegate("gil", "Glória"), city.plan())
    expect delegate.post_call(Server.figure_uploads.preview(year, good_file)).status() == 403
    expect delegate.post_call(late).status() == 403

    city.lock()
    expect city.admin.send(late) fails e and e.message.contains("The grades are locked")
    expect city.preview(good_file) fails e and e.message.contains("The grades are locked")
    expect city.plan() == before

    city.unlock()
    city.upload(good_file)
    expect city.plan().districts.size == 4
  })
}

test "of three uploads that are confirmed at the same time, one is saved whole" {
  play(() => {
    city = scaled_city()
    ready = [1, 2, 3].map(n => city.uploads("Região;Moradores\nCentro;{n}\nZona {n};{n}"))
    replies = tasks.map_index(3, i => city.admin.post_call(ready[i]))
    n = (replies.find_where(reply => reply.status() == 200) else panic("none was saved")) + 1
    expect replies.count(reply => reply.contains("The draft has changed")) == 2
    expect city.plan().districts.map(it => "{it.name} {it.residents}")
      == ["Centro {n}", "Glória 25000", "Ilhas 9000", "Zona {n} {n}"]
  })
}

test "uploading the file that was downloaded previews no change" {
  play(() => {
    city = scaled_city()
    city.upload("Região;Moradores;Health\n=Sul;7;\n\"Vila \"\"A\"\"; B\";8;3")
    expect city.plan().districts.map(it => it.name)
      == ["=Sul", "Centro", "Glória", "Ilhas", `Vila "A"; B`]
    expect city.preview(download(year)) == :ready(city.plan(), city.plan())
  })
}

test "last year's file brings its grades back, and this year's changes leave last year alone" {
  play(() => {
    city = scaled_city()
    rank_everywhere(city)
    city.publish()
    (last, figures, results) = (city.budget(), download(year), download(year, name: "results"))
    next = city.start_year(2029)
    next.upload(figures)
    expect next.plan() == last.plan

    next.upload(good_file)
    expect city.budget() == last and download(year) == figures and download(2029) != figures
    expect download(year, name: "results") == results
  })
}

// ## The coordinator's page

fn upload_by_page(city: City, file: [u8], language: Str = "en") -> BrowserTab {
  tab = city.admin.open_tab("/manage?part=grades&lang={language}")
  tab.add_file("dados.csv", "text/csv", file)
  tab.type(css("input[type=file]"), "dados.csv")
  tab
}

test "the preview has the new districts, and each figure and grade that would change"
    with test_tabs {
  play(() => {
    city = scaled_city()
    (tab, resident) = (upload_by_page(city, good_file), open_tab("/"))
    expect tab.is_visible("New district: Sé")
    expect table_rows(tab, ".changes") == [
      "Glória | Population | 25,000 → 45,000 | 2 → 3",
      "Glória | Paving | 25 → 24.99 | 3 → 2",
      "Ilhas | Health | 0 → 0.51 | 4 → 3",
      "Sé | Population | – → 1,500 | – → 1",
      "Sé | Paving | – → 50 | – → 4",
    ]
    expect table_rows(resident, ".grades")[1] == "Glória | 25,000 | 2 | 3 | 3 | 2"

    tab.set_network(each(:ok, :lost_reply(1)))
    tab.click("Confirm and save")
    wait(45s)
    expect table_rows(resident, ".grades")[1] == "Glória | 45,000 | 3 | 2 | 3 | 2"
    expect tab.count(css("dialog")) == 0 and tab.is_visible("4 districts, 2 grades missing")
  })
}

test "the preview has a figure whose grade stays, and says if nothing would change" with test_tabs {
  play(() => {
    city = scaled_city()
    before = city.plan()
    tab = upload_by_page(city, "Região;Moradores\nCentro;60.001")
    expect table_rows(tab, ".changes") == ["Centro | Population | 60,000 → 60,001 | 3 (no change)"]
    tab.click("Cancel")
    expect city.plan() == before
    expect upload_by_page(city, download(year)).is_visible("This file would change nothing.")
  })
}

test "a refused file's faults are listed, with their rows and columns" with test_tabs {
  play(() => {
    city = scaled_city()
    tab = upload_by_page(city, bad_file)
    expect tab.texts(css(".faults strong")) == [
      "Row 2, column Paving:", "Row 3, column Moradores:", "Row 3, column Paving:",
      "Row 4, column Região:", "Row 5, column Moradores:",
    ]
    expect tab.texts(css(".faults li"))[3..] == [
      "Row 4, column Região: This district is repeated.",
      "Row 5, column Moradores: A new district needs its number of residents.",
    ]
    expect not tab.is_visible("Confirm and save")

    huge = concat([good_file, " ".repeat(3_000_000)])
    expect upload_by_page(city, huge, language: "pt-BR").texts(css(".faults li"))
      == ["O arquivo tem mais de 1 MB."]
  })
}

test "a preview that's out of date is refused, and a fresh one is offered" with test_tabs {
  play(() => {
    (city, is_locked) = (scaled_city(), each(false, true))
    tab = upload_by_page(city, good_file)
    cuts = Cuts { first: 10, second: 25, third: 51 }
    _ = city.admin.send(changes_scale(city, "Paving", Scale { ..unpaved, cuts }))
    if is_locked { city.lock() }
    wait(5s)
    tab.click("Confirm and save")
    expect tab.has_text(
      css("dialog .alert"),
      if is_locked { "The grades are locked" } else { "The draft has changed" },
    )
    expect city.plan().districts.size == 3

    if is_locked { city.unlock() }
    tab.click("Preview again")
    expect table_rows(tab, ".changes").last() == "Sé | Paving | – → 50 | – → 3"
    tab.click("Confirm and save")
    expect all_grades(city)[1] == "1 2 4 3"
  })
}

test "in Portuguese, so are the preview's numbers and a refusal" with test_tabs {
  play(() => {
    city = scaled_city()
    tab = upload_by_page(city, good_file, language: "pt-BR")
    expect table_rows(tab, ".changes")[1] == "Glória | Paving | 25 → 24,99 | 3 → 2"
    city.edit_district("Centro", residents: 60_001)
    tab.click("Confirmar e salvar")
    expect tab.is_visible("O rascunho mudou desde esta prévia, por isso nada foi salvo.")
  })
}

test "the largest numbers get to the page and back unrounded" with test_tabs {
  play(() => {
    (city, row) = (
      scaled_city(),
      "Centro;{each(9_007_199_254_740_993, Int.max_value())};999999999,99;1000000000",
    )
    tab = upload_by_page(city, "Região;Moradores;Paving;Health\n{row}")
    tab.click("Confirm and save")
    expect download(year).utf8_lossy().lines()[1] == row
    rank_everywhere(city)
    city.publish()
    tab.visit("/budgets/2028/districts/{city.id("Centro")}")
    expect tab.is_visible("% de ruas sem pavimento: 999,999,999.99")
  })
}

test "every change of a long preview can be reached, and all are saved" with test_tabs {
  set_time_limit(2m)
  play(() => {
    city = scaled_city()
    rows = List.filled_by(500, i => "Zona {i + 1};{i + 1};{i},5;0")
    tab = upload_by_page(city, "Região;Moradores;Paving;Health\n{rows.join("\n")}")
    expect tab.is_visible("1,500 figures would change. Nothing is saved until you confirm.")
    tab.click("Page 60")
    expect table_rows(tab, ".changes").last() == "Zona 500 | Health | – → 0 | – → 4"
    tab.click("Confirm and save")
    expect tab.is_visible("503 districts, 500 grades missing")
  })
}
