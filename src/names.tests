// The invariants compare names as they're saved, so a name has to be saved as it reads.
import test_tabs
import server/scenarios { Reply }
import ../share/plan { Name, Theme }
import ./districts { Details }
import ./main { play }
import ./people
import ./test_helpers/accounts { invited }
import ./test_helpers/city { City, graded_city, year }
import ./test_helpers/scaled_city { grades }
import ./test_helpers/town { draft_town, ranked_town }
import ./themes

with scenarios

table Unseen         | text: Str {
  space              | " "
  tab                | "\t"
  line_break         | "\n"
  no_break_space     | "\u{a0}"
  thin_space         | "\u{2009}"
  soft_hyphen        | "\u{ad}"
  zero_width_space   | "\u{200b}"
  left_to_right_mark | "\u{200e}"
  byte_order_mark    | "\u{feff}"
  reversing_override | "\u{202e}"
  braille_blank      | "\u{2800}"
  start_of_text      | "\u{2}"
  delete             | "\u{7f}"
}

type Gap = List<Unseen> where it.size <= 3

fn written(gap: [Unseen]) -> Text { gap.map(it => it.text).join("") }

// Each way in which a name is saved. Nobody can join without an invitation.
type Way = add_district | rename_district | upload_district | add_theme | rename_theme | invite

fn send_name(city: City, way: Way, name: Name) -> Reply {
  (district, theme) = (copy city.plan().districts[0], copy city.plan().themes[0])
  details = Details { name, residents: district.residents }
  match way {
    :add_district => city.admin.post_call(Server.districts.add(year, details))
    :rename_district => city.admin.post_call(city.edits_district(district.name, new_name: name))
    :upload_district => city.admin.post_call(city.uploads("Região;Moradores\n\"{name}\";100"))
    :invite => invite(city, name)
    :add_theme => city.admin.post_call(Server.themes.add(year, Theme { ..theme, name }))
    :rename_theme => city.admin.post_call(city.edits_theme(theme.name, new_name: name))
  }
}

test "a name is saved as it reads, and can't then be listed again" (
  way: Way,
  before: Gap,
  between: Gap,
  after: Gap,
) {
  set_time_limit(2m)
  play(() => {
    city = graded_city()
    typed: Name = "{written(before)}Vila {written(between)}Nova{written(after)}"
    expect send_name(city, way, typed).status() == 200
    if way is :invite {
      expect names_of_people(city).has("Vila Nova")
    } else if way is :add_district | :rename_district | :upload_district {
      expect city.plan().districts.last()?.name == "Vila Nova"
      expect send_name(city, :add_district, typed).contains("already a district")
    } else {
      expect city.plan().themes.any(it => it.name == "Vila Nova")
      expect send_name(city, :add_theme, typed).contains("already a theme")
    }
  })
}

test "a name that shows nothing is refused" {
  play(() => {
    city = graded_city()
    for way in Way.all {
      reason = if way is :upload_district { "has faults" } else { "Enter a name" }
      for name in ["\u{200b} \u{ad}", written(Unseen.all)] {
        expect send_name(city, way, name).contains(reason)
      }
    }
  })
}

// Chromium draws nothing for these, though Unicode doesn't list them as invisible.
const undrawn = "\u{fff9}\u{fffa}\u{fffb}\u{fffc}"

test "every character is kept if it shows, and otherwise becomes a space or is dropped" {
  set_time_limit(2m)
  for code in 0..=0x10ffff {
    character = Char.of(code) else continue
    expected: Text = if character.is_space() or code == 0x2800 {
      "a b"
    } else if unicode.category(character) is :control
        or unicode.is_default_ignorable(character)
        or undrawn.contains("{character}") {
      "ab"
    } else {
      "a{character}b"
    }

    expect read("a{character}b") == expected
  }
}

test "a name that was saved untidy still counts as taken" {
  expect read_the_same("Vila\u{a0} Nova\u{200b}", "VILA NOVA")
  expect not read_the_same("Vila Nova", "Vilanova") and not read_the_same("Sé", "Se")
}

fn invite(city: City, name: Text) -> Reply {
  city.admin.post_call(Server.people.invite(name, "rui@example.com", :delegate))
}

fn names_of_people(city: City) -> List<Text> {
  city.admin.send(Server.people.list()).map(person => person.name)
}

test "an invisible character in a new delegate's name can't hide the takeover" with test_tabs {
  play(() => {
    town = ranked_town()
    town.city.appoint("Sul", invited("bia2", shown_as: "Bia\u{202e}").id)
    expect town.city.budget().delegates.get(town.city.id("Sul")) == "Bia"
    expect town.city.sentences()[0]
      == "Admin made Bia, another account, the delegate of Sul in place of Bia."

    expect invite(town.city, "\u{2800}").contains("Enter a name of up to 100 characters.")
    expect invite(town.city, "Rui\nLima").status() == 200
    expect names_of_people(town.city).has("Rui Lima")
  })
}

test "a blank or a control character doesn't make a second Sul, or put Zumbi first" {
  play(() => {
    city = draft_town().city
    sul: Name = each("Sul\u{2800}", "Sul\u{2}")
    expect send_name(city, :add_district, sul).contains("already a district")
    city.upload("Região;Moradores\n{sul};250")
    for name in ["\u{2}Zumbi", "Vila\u{2800}Nova"] { city.add_district(name, 100) }
    expect city.plan().districts.map(it => "{it.name} {it.residents}")
      == ["Ilhas 100", "Sul 250", "Vila Nova 100", "Zumbi 100"]
  })
}

test "a theme can't take another's name, but a theme or a district can change its own capitals" {
  play(() => {
    town = draft_town()
    expect town.city.edit_theme("Paving", new_name: "housing") fails e
      and e.message == "There's already a theme with that name."
    town.city.edit_theme("Paving", new_name: "PAVING")
    town.city.edit_district("Sul", new_name: "SUL")
    for column in ["Population", "PAVING", "Housing"] { expect grades(town.city, column) == "2 2" }
    expect town.city.seat_of("SUL").person_id == town.bia.id
  })
}
