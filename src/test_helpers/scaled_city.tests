// A city whose grades come from figures, for the scenes about scales and their spreadsheet.
//
//                   Cuts                        Centro   Glória   Ilhas
//     Population    25,000  45,000  90,000      60,000   25,000   9,000
//     Paving        10  25  50                  9.99     25       62.5
//     Health        0.5  1  2 (lower is worse)  2.01     1        0
//     Housing       none, so graded by hand     2        2        2
import calls { Edit, ExportCall, Seen }
import ../../share/plan { Theme }
import ../../share/scale { Cuts, Figure, Measure, Scale }
import ../districts { Slot }
import ../scales
import ./city { City, empty_city, year }

pub const census = Scale {
  cuts: Cuts { first: 25_000, second: 45_000, third: 90_000 },
  source: "Censo 2022",
}

pub const unpaved = Scale {
  cuts: Cuts { first: 10, second: 25, third: 50 },
  source: "Obras 2026",
  measure: Measure { name: "% de ruas sem pavimento", more_need: :higher },
}

pub const clinics = Scale {
  cuts: Cuts { first: 0.5, second: 1, third: 2 },
  source: "Saúde 2026",
  measure: Measure { name: "postos por 10 mil moradores", more_need: :lower },
}

pub fn scaled_city() -> City {
  city = empty_city()
  city.add_theme(Theme { name: "Paving", pot: 1_000, symbol: :road })
  city.add_theme(Theme { name: "Health", pot: 600, symbol: :health })
  city.add_theme(Theme { name: "Housing", pot: 300, symbol: :house })
  rows: [(Str, Int, Figure, Figure)] = [
    ("Centro", 60_000, 9.99, 2.01), ("Glória", 25_000, 25, 1), ("Ilhas", 9_000, 62.5, 0),
  ]
  for (name, residents, _, _) in rows { city.add_district(name, residents, shortages: [2, 2, 2]) }
  city.admin.send(adds_scale(city, "Population", census))
  city.admin.send(adds_scale(city, "Paving", unpaved))
  city.admin.send(adds_scale(city, "Health", clinics))
  for (name, _, paving, health) in rows {
    city.admin.send(sets_figure(city, name, "Paving", paving))
    city.admin.send(sets_figure(city, name, "Health", health))
  }

  city
}

// The grades are locked, and every district has sent its ranking.
pub fn rank_everywhere(city: City) {
  (bia, gil, ana) = (
    city.invite_delegate("bia", "Centro"),
    city.invite_delegate("gil", "Glória"),
    city.invite_delegate("ana", "Ilhas"),
  )
  city.lock_and_open()
  city.send_ranking(bia, ["Paving", "Health"])
  city.send_ranking(gil, ["Health", "Paving", "Housing"])
  city.send_ranking(ana, ["Paving"])
}

// A column of the table of grades is "Population" or a theme's name.
pub fn theme_of(city: City, column: Str) -> Text? {
  if column == "Population" { none } else { city.id(column) }
}

pub fn slot(city: City, district: Str, column: Str) -> Slot {
  Slot { year: city.year, district_id: city.id(district), theme_id: theme_of(city, column) }
}

// Each district's grade, in order, as in "3 - 1".
pub fn grades(city: City, column: Str) -> Text {
  theme_id = theme_of(city, column)
  city.plan().districts
    .map(it => {
      grade = if theme_id is some(id) { it.shortages.get(id) } else { it.population }
      grade.map(given => "{given}") else "-"
    })
    .join(" ")
}

pub fn all_grades(city: City) -> List<Text> {
  ["Population", "Paving", "Health", "Housing"].map(column => grades(city, column))
}

pub fn adds_scale(city: City, column: Str, typed: Scale) -> ExportCall<()> {
  Server.scales.add(city.year, theme_of(city, column), typed)
}

pub fn changes_scale(city: City, column: Str, typed: Scale) -> ExportCall<Scale> {
  Server.scales.update(city.year, theme_of(city, column), Edit.of(scale_in(city, column), typed))
}

pub fn removes_scale(city: City, column: Str) -> ExportCall<()> {
  Server.scales.remove(city.year, theme_of(city, column), Seen.of(scale_in(city, column)))
}

fn scale_in(city: City, column: Str) -> Scale {
  city.plan().scale_of(theme_of(city, column)) else panic("it has no scale")
}

pub fn sets_figure(city: City, district: Str, theme: Str, figure: Figure?) -> ExportCall<()> {
  was = city.plan().district(city.id(district))?.figures.get(city.id(theme))
  Server.districts.set_figure(slot(city, district, theme), was, figure)
}
