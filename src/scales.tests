import tasks
import test_tabs { BrowserTab, css }
import server/scenarios
import ../share/scale { Cuts, Figure, Measure }
import ./districts
import ./main { play }
import ./test_helpers/city { year }
import ./test_helpers/scaled_city {
  adds_scale, all_grades, census, changes_scale, clinics, grades, rank_everywhere, removes_scale,
  scaled_city, sets_figure, slot, unpaved,
}

with scenarios

test "the figures decide the grades, and so the money" {
  play(() => {
    city = scaled_city()
    expect all_grades(city) == ["3 2 1", "1 3 4", "1 3 4", "2 2 2"]
    rank_everywhere(city)
    city.publish()
    results = city.budget().results else panic("it's published")
    expect city.plan().districts.map(it => results.total_for(it.id)) == [582_50, 957_50, 360_00]
  })
}

test "grades follow each change of a figure or a scale at once" {
  play(() => {
    city = scaled_city()
    city.edit_district("Glória", residents: 24_999)
    cuts = Cuts { first: 5, second: 30, third: 62.51 }
    _ = city.admin.send(changes_scale(city, "Paving", Scale { ..unpaved, cuts }))
    measure = Measure { name: "dias de espera", more_need: :higher }
    _ = city.admin.send(changes_scale(city, "Health", Scale { ..clinics, measure }))
    expect all_grades(city) == ["3 1 1", "2 2 3", "4 3 1", "2 2 2"]

    city.admin.send(sets_figure(city, "Centro", "Paving", none))
    city.admin.send(sets_figure(city, "Ilhas", "Paving", 1_000_000_000))
    _ = city.admin.send(Server.districts.add(year, districts.Details {
      name: "Sé",
      residents: 90_000,
    }))

    expect all_grades(city) == ["3 1 1 4", "- 2 4 -", "4 3 1 -", "2 2 2 -"]
  })
}

test "bad cuts, texts and figures are refused, even in a direct request" {
  play(() => {
    city = scaled_city()
    (before, housing, paving) = (city.plan(), city.id("Housing"), city.id("Paving"))
    typed = `{"cuts":{"first":10,"second":25,"third":50},"source":"Obras","measure":{"name":"%"}}`
    add = `{"year":2028,"theme_id":"THEME","typed":TYPED}`.replace("THEME", housing)
    slips: [(Str, Str)] = [
      ("25", "10"), (":50", ":24.99"), (":10", ":-1"), (":10", ":1.005"), (":50", ":1000000000.01"),
      ("Obras", " "), ("Obras", "\u{200b}"), ("%", ""), ("%", "\u{ad}"), (`{"name":"%"}`, "null"),
    ]
    for (right, wrong) in slips {
      body = add.replace("TYPED", typed.replace(right, wrong))
      expect city.admin.post("/_calls/scales/add", body).status() == 400
    }

    set =
      `{"slot":{"year":2028,"district_id":"DISTRICT","theme_id":"THEME"},"was":25,"figure":FIGURE}`
        .replace("DISTRICT", city.id("Glória"))
        .replace("THEME", paving)
    for figure in ["-1", "1.005", "1e-3", "1000000000.01"] {
      reply = city.admin.post("/_calls/districts/set_figure", set.replace("FIGURE", figure))
      expect reply.status() == 400
    }

    expect city.admin.send(changes_scale(city, "Population", clinics)) fails e
      and e.message.contains("population's can't")
    expect city.plan() == before
    expect city.admin.post("/_calls/scales/add", add.replace("TYPED", typed)).status() == 200
    expect city.admin.post("/_calls/districts/set_figure", set.replace("FIGURE", "1.01")).status()
      == 200
  })
}

test "a grade that's under a scale can't be chosen by hand, and only such a theme takes figures" {
  play(() => {
    city = scaled_city()
    for (column, was) in [("Population", 3), ("Paving", 1)] {
      expect city.admin.send(
        Server.districts.set_grade(slot(city, "Centro", column), was, 4)
      ) fails e and e.message.contains("comes from a scale")
    }

    for column in ["Population", "Housing"] {
      expect city.admin.send(
        Server.districts.set_figure(slot(city, "Centro", column), none, 4)
      ) fails e and e.message.contains("Only a theme that has a scale")
    }
  })
}

test "no scale or figure is changed by a delegate, or while the grades are locked" {
  play(() => {
    (city, is_locked) = (scaled_city(), each(false, true))
    if is_locked { city.lock() }
    caller = if is_locked { copy city.admin } else { city.invite_delegate("gil", "Glória") }
    before = city.plan()
    replies = [
      caller.post_call(adds_scale(city, "Housing", unpaved)),
      caller.post_call(changes_scale(city, "Population", Scale { ..census, source: "IBGE" })),
      caller.post_call(removes_scale(city, "Paving")),
      caller.post_call(sets_figure(city, "Glória", "Paving", 26)),
    ]
    expect replies.all(it => if is_locked { it.contains("are locked") } else { it.status() == 403 })
    expect city.plan() == before
  })
}

test "adding a scale drops the grades that were chosen by hand, until there are figures" {
  play(() => {
    city = scaled_city()
    city.admin.send(adds_scale(city, "Housing", unpaved))
    expect grades(city, "Housing") == "- - -"
    for district in ["Centro", "Glória", "Ilhas"] {
      expect city.lock() fails e and e.message.contains("enter every grade")
      city.admin.send(sets_figure(city, district, "Housing", 0))
    }

    city.lock()
    expect grades(city, "Housing") == "1 1 1"
  })
}

test "removing a scale keeps its grades, as chosen by hand, and drops its figures" {
  play(() => {
    city = scaled_city()
    for column in ["Population", "Paving"] { city.admin.send(removes_scale(city, column)) }
    city.edit_district("Centro", residents: 1)
    expect all_grades(city) == ["3 2 1", "1 3 4", "1 3 4", "2 2 2"]
    city.admin.send(Server.districts.set_grade(slot(city, "Centro", "Paving"), 1, 2))
    expect grades(city, "Paving") == "2 3 4"

    city.admin.send(adds_scale(city, "Paving", unpaved))
    expect grades(city, "Paving") == "- - -"
    expect city.plan().districts.all(it => it.figures.keys() == [city.id("Health")])
  })
}

test "removing a theme removes its scale and its figures" {
  play(() => {
    city = scaled_city()
    city.remove_theme("Paving")
    expect city.plan().theme_scales.keys() == [city.id("Health")]
    expect city.plan().districts.all(it => it.figures.size == 1 and it.shortages.size == 2)
  })
}

test "a screen that's out of date can't overwrite or remove a scale, or bring one back" {
  play(() => {
    city = scaled_city()
    (change, removal) = (changes_scale(city, "Paving", clinics), removes_scale(city, "Paving"))
    _ = city.admin.send(changes_scale(city, "Paving", Scale { ..unpaved, source: "Obras 2027" }))
    expect city.admin.send(change) fails e and e.code == "changed_elsewhere"
    expect city.admin.send(removal) fails e and e.code == "changed_elsewhere"
    expect city.admin.send(adds_scale(city, "Paving", clinics)) fails e
      and e.message.contains("has just added a scale")
    city.admin.send(removes_scale(city, "Paving"))
    expect city.admin.send(change) fails e and e.message == "That scale has been removed."
  })
}

test "of three changes to one figure at the same time, only one is saved" {
  play(() => {
    city = scaled_city()
    changes = [
      sets_figure(city, "Ilhas", "Paving", 0),
      sets_figure(city, "Ilhas", "Paving", 10),
      sets_figure(city, "Ilhas", "Paving", 25),
    ]
    replies = tasks.map_index(3, i => city.admin.post_call(changes[i]))
    winner = replies.find_where(reply => reply.status() == 200) else panic("none was saved")
    expect replies.count(reply => reply.contains("Someone else has just changed")) == 2
    expect grades(city, "Paving") == "1 3 {winner + 1}"
  })
}

test "a new year copies the scales and the residents, but no theme's figures" {
  play(() => {
    city = scaled_city()
    rank_everywhere(city)
    city.publish()
    (last, next) = (city.budget(), city.start_year(2029))
    expect next.plan().population_scale == census
      and next.plan().theme_scales == last.plan.theme_scales
    expect all_grades(next) == ["3 2 1", "- - -", "- - -", "2 2 2"]
    expect next.plan().districts.all(it => it.figures.size == 0)

    _ = city.admin.send(changes_scale(next, "Paving", clinics))
    city.admin.send(sets_figure(next, "Centro", "Paving", 0))
    expect grades(next, "Paving") == "4 - -" and city.budget() == last
  })
}

// ## The coordinator's page

fn type_cuts(tab: BrowserTab, first: Str, second: Str, third: Str) {
  tab.type("First cut", first)
  tab.type("Second cut", second)
  tab.type("Third cut", third)
}

test "a coordinator adds a theme's scale, after a warning" with test_tabs {
  play(() => {
    city = scaled_city()
    tab = city.admin.open_tab("/manage?part=scales")
    tab.click("Add a scale for Housing")
    tab.type("What's measured", " postos  por 10 mil moradores")
    tab.type("More need is shown by", "Lower figures")
    tab.type("Source", "Saúde 2026")
    type_cuts(tab, "1", "1", "2")
    tab.click("Save")
    expect tab.is_visible("Each cut has to be higher than the one before.")

    tab.type("First cut", "0.5")
    tab.click("Save")
    expect tab.screen().contains("The grades that were chosen by hand there will be dropped.")
    tab.press("escape")
    expect grades(city, "Housing") == "2 2 2"
    tab.click("Save")
    tab.click("Add the scale")
    expect city.plan().scale_of(city.id("Housing")) == clinics
    expect tab.is_visible("3 grades are still to be entered.")
      and tab.is_disabled("Lock the grades")
    expect tab.texts(css(".bands span"))[12..]
      == ["Over 2", "Over 1 and up to 2", "Over 0.5 and up to 1", "0.5 or less"]
  })
}

test "a coordinator changes, removes and adds population's scale, until it's locked"
    with test_tabs {
  play(() => {
    city = scaled_city()
    tab = city.admin.open_tab("/manage?part=scales")
    tab.click("Edit the scale for Population")
    tab.type("Third cut", "60000")
    tab.click("Save")
    tab.click("Remove the scale for Population")
    tab.click("Remove")
    expect grades(city, "Population") == "4 2 1" and city.plan().population_scale is none

    tab.click("Add a scale for Population")
    type_cuts(tab, "25,000", "45000", "90000")
    tab.type("Source", "Censo 2022")
    tab.click("Save")
    tab.click("Add the scale")
    expect grades(city, "Population") == "3 2 1" and city.plan().population_scale == census

    tab.click("Lock the grades")
    expect tab.is_visible("Number of residents · Source: Censo 2022")
    expect tab.count(css(".scales button")) == 0
  })
}

test "a cut that's typed in Portuguese with a dot for thousands isn't taken for a small one"
    with test_tabs {
  play(() => {
    city = scaled_city()
    tab = city.admin.open_tab("/manage?part=scales&lang=pt-BR")
    tab.click("Editar a escala de População")
    tab.type("Primeiro corte", "20.000")
    tab.click("Salvar")
    expect tab.is_visible("Isso pode ser lido como dois números. Escreva 20000 ou 20.")
    expect city.plan().population_scale == census
    tab.type("Primeiro corte", "20000,5")
    tab.click("Salvar")
    expect city.plan().population_scale?.cuts.first == 20_000.5
  })
}

test "a coordinator types figures, and each grade follows" with test_tabs {
  play(() => {
    city = scaled_city()
    tab = city.admin.open_tab("/manage?part=grades")
    expect tab.count(css("select.grade")) == 3 and tab.value("Paving figure of Centro") == "9.99"
    typed: [(Str, Str)] = [
      ("Paving figure of Centro", "10"),
      ("Paving figure of Glória", "1.005"),
      ("Paving figure of Ilhas", "-1"),
      ("Health figure of Glória", ""),
      ("Health figure of Ilhas", "0.51"),
    ]
    for (field, text) in typed {
      tab.type(field, text)
      tab.press("tab")
    }

    expect all_grades(city) == ["3 2 1", "2 3 4", "1 - 3", "2 2 2"]
    expect tab.value("Paving figure of Glória") == "25.00"
      and tab.value("Paving figure of Ilhas") == "62.50"
    expect tab.texts(css(".grades span.grade")).join(" ") == "3 2 1 2 3 – 1 4 3"
    expect tab.is_visible("3 districts, 1 grade missing")
  })
}

test "a screen that was opened before a scale was added can't choose a grade there" with test_tabs {
  play(() => {
    city = scaled_city()
    tab = city.admin.open_tab("/manage?part=grades")
    tab.set_network(:late_request(5s))
    tab.type("Housing grade of Centro", "4")
    city.admin.send(adds_scale(city, "Housing", unpaved))
    scenarios.wait(6s)
    expect tab.screen().contains("That grade comes from a scale, so it can't be chosen by hand.")
    expect grades(city, "Housing") == "- - -"
  })
}

test "a figure that's typed in Portuguese has a comma, and 1.500 isn't taken for one and a half"
    with test_tabs {
  play(() => {
    city = scaled_city()
    tab = city.admin.open_tab("/manage?part=grades&lang=pt-BR")
    for (field, text) in [
      ("Dado de Paving em Centro", "49,99"),
      ("Dado de Paving em Ilhas", "1.500"),
    ] {
      tab.type(field, text)
      tab.press("tab")
    }

    figures: List<Figure> = [49.99, 25, 62.5]
    expect city.plan().districts.filter_map(it => it.figures.get(city.id("Paving"))) == figures
    expect tab.screen().contains("Dado de Paving em Ilhas: ")
  })
}
