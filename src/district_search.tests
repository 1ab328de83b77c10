// Find your district, on the budget's page.
import test_tabs { BrowserTab, css, open_tab }
import server/scenarios
import ./main { play }
import ./test_helpers/city { empty_city }

with scenarios, test_tabs

fn page_with(districts: [Str]) -> BrowserTab {
  city = empty_city()
  for name in districts { city.add_district(name, 100) }
  open_tab("/")
}

fn search(tab: BrowserTab, typed: Str) -> List<Text> {
  tab.type("Find your district", typed)
  tab.texts(css(".districts a"))
}

test "stray spaces don't tell a resident that their district doesn't exist" {
  play(() => {
    tab = page_with(["Ilhas", "Sul", "Vila Nova"])
    for typed in ["Vila Nova ", " Vila Nova", "vila  nova"] {
      expect search(tab, typed) == ["Vila Nova"]
    }

    expect search(tab, "   ") == ["Ilhas", "Sul", "Vila Nova"]
    expect search(tab, "Norte ") == [] and tab.is_visible("No district has that name.")
  })
}

test "spaces alone aren't a name that no district has" {
  play(() => {
    tab = page_with([])
    expect search(tab, " ") == [] and tab.is_visible("No districts have been added yet.")
  })
}

table Space | text: Str {
  plain     | " "
  no_break  | "\u{a0}"
  wide      | "\u{3000}"
}

type Spaces = List<Space> where it.size <= 3

fn written(spaces: Spaces) -> Text { spaces.map(it => it.text).join("") }

test "a search finds the same districts, however it's spaced" (
  before: Spaces,
  between: Spaces,
  after: Spaces,
) {
  set_time_limit(2m)
  play(() => {
    tab = page_with(["Nova Vila", "Vila Nova", "Vilanova"])
    expect search(tab, "{written(before)}vila{written(after)}").size == 3
    expect search(tab, "{written(before)}vila{written(between)}nova{written(after)}")
      == if between.is_empty() { ["Vilanova"] } else { ["Vila Nova"] }
  })
}
