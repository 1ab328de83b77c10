import tasks
import test_tabs { BrowserTab, css }
import server/scenarios { wait }
import ./main { play }
import ./test_helpers/city { empty_city, graded_city, year }

with scenarios

// The district's population grade, and then its grade for each theme.
fn shown_grades(tab: BrowserTab, district: Str) -> Text {
  columns: [Str] = ["Population", "Paving", "Drainage", "Housing", "Health", "Lighting"]
  columns.map(column => tab.value("{column} grade of {district}")).join(" ")
}

test "a coordinator adds a district and grades it" with test_tabs {
  play(() => {
    tab = graded_city().admin.open_tab("/manage?part=grades")
    tab.click("Add a district")
    tab.type("Name", "Água Branca")
    tab.type("Number of residents", "1200")
    tab.click("Save")
    expect tab.is_visible("4 districts, 6 grades missing") and tab.is_visible("1,200")
    expect tab.texts(css(".grades tbody button")) == ["Água Branca", "Centro", "Ilhas", "Restinga"]

    tab.type("Population grade of Água Branca", "2")
    tab.type("Drainage grade of Água Branca", "4")
    tab.reload()
    expect tab.is_visible("4 districts, 4 grades missing")
    expect shown_grades(tab, "Água Branca") == "2 0 4 0 0 0"
    expect shown_grades(tab, "Restinga") == "3 4 1 4 2 3"
  })
}

test "quick changes to a grade are saved in order, and one that can't be saved goes back"
    with test_tabs {
  play(() => {
    city = graded_city()
    tab = city.admin.open_tab("/manage?part=grades")
    tab.set_network(:late_request(2s))
    tab.type("Population grade of Centro", "3")
    tab.type("Population grade of Centro", "2")
    wait(10s)
    expect city.plan().districts[0].population == 2

    tab.set_network(:offline)
    tab.type("Population grade of Centro", "1")
    expect tab.value("Population grade of Centro") == "1"
    wait(1m)
    expect tab.value("Population grade of Centro") == "2"
  })
}

test "a district keeps its grades when it's renamed, and can be removed" with test_tabs {
  play(() => {
    tab = graded_city().admin.open_tab("/manage?part=grades")
    tab.click("Edit Centro")
    tab.type("Name", "ilhas")
    tab.click("Save")
    expect tab.is_visible("There's already a district with that name.")
    tab.type("Name", "Sul")
    tab.click("Save")
    tab.click("Edit Ilhas")
    tab.click("Remove it")
    tab.click("Remove")
    expect tab.texts(css(".grades tbody button")) == ["Restinga", "Sul"]
    expect shown_grades(tab, "Sul") == "4 1 2 2 1 1"
  })
}

test "removing a theme removes its grades" {
  play(() => {
    city = graded_city()
    city.remove_theme("Paving")
    expect city.plan().districts.all(district => district.shortages.size == 4)
  })
}

test "of three changes to one grade at the same time, only one is saved" {
  play(() => {
    city = graded_city()
    slot = Slot { year, district_id: city.id("Centro"), theme_id: none }
    replies =
      tasks.map_index(3, i => city.admin.post_call(Server.districts.set_grade(slot, 4, i + 1)))
    winner = replies.find_where(reply => reply.status() == 200) else panic("none was saved")
    expect replies.count(reply => reply.contains("Someone else has just changed")) == 2
    expect city.plan().districts[0].population == Grade.of(winner + 1)
  })
}

test "in a city with many districts, the last can be graded too" with test_tabs {
  play(() => {
    city = graded_city()
    for number in 1..=23 { city.add_district("Zona {number}", 10) }
    tab = city.admin.open_tab("/manage?part=grades")
    tab.click("Next page")
    tab.type("Paving grade of Zona 23", "4")
    expect shown_grades(tab, "Zona 23") == "1 4 0 0 0 0"
  })
}

test "editing a district doesn't move it past one that's spelled almost the same" {
  play(() => {
    city = graded_city()
    city.add_district("Sé", 10)
    city.add_district("Se", 10)
    (order, name) = (city.plan().districts.map(it => it.name), each("Se", "Sé"))
    city.edit_district(name, residents: 20)
    expect city.plan().districts.map(it => it.name) == order
    expect order == ["Centro", "Ilhas", "Restinga", "Se", "Sé"]
  })
}

test "a stray space doesn't list a district twice, or put it ahead in the alphabet" {
  play(() => {
    city = graded_city()
    city.add_district("Vila Alta", 10)
    expect city.add_district("Vila  Alta", 10) fails e and e.message.contains("already a district")
    city.add_district("Vila  Zeta", 10)
    expect city.plan().districts.map(it => it.name)[3..] == ["Vila Alta", "Vila Zeta"]
  })
}

// These are in alphabetical order, which isn't the order of their bytes.
const sorted_names: [Str] = ["Água Branca", "bela Vista", "Centro", "Se", "Sé", "Zona 2", "Zona 10"]

type Pick = Int where 0 <= it < 7
type Step = add(Pick) | rename(at: Pick, to: Pick) | remove(at: Pick)
type Steps = List<Step> where it.size <= 16

// The rules about order and repeats aren't proved, so this looks for a fair edit that they refuse.
test "after any edits, the districts are those in a plain sorted list" (steps: Steps) {
  set_time_limit(2m)
  play(() => {
    city = empty_city()
    var model: List<Pick> = [1, 4, 6]
    for pick in model.reversed() { city.add_district(sorted_names[pick], 1) }

    for step in steps {
      listed = city.plan().districts
      if listed.is_empty() and step is not :add(_) { continue }
      match step {
        :add(pick) => {
          reply = city.admin.post_call(Server.districts.add(year, named(pick)))
          expect reply.contains("already a district") == model.has(pick)
          if not model.has(pick) { model.push(pick) }
        }
        :rename(at, to) => {
          i = at % listed.size
          renaming = city.edits_district(listed[i].name, new_name: sorted_names[to])
          reply = city.admin.post_call(renaming)
          is_taken = model.has(to) and model[i] != to
          expect reply.contains("already a district") == is_taken
          if not is_taken { model[i] = to }
        }
        :remove(at) => {
          city.remove_district(listed[at % listed.size].name)
          model.remove(at % listed.size)
        }
      }

      model.sort()
      expect city.plan().districts.map(it => it.name) == model.map(pick => named(pick).name)
    }
  })
}

fn named(pick: Pick) -> Details { Details { name: sorted_names[pick], residents: 1 } }
