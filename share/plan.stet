// What the coordinator enters for a year. All of it is public, so the page gets it as it's saved.
part grading

import unicode
import ./audit
import ./scale { Figure, Scale }

pub type Reais = Decimal(2)

// A form shows the message that follows each `where`.
pub type Name = Text
  where not unicode.trim(it).is_empty() and it.char_count() <= 60,
    "Enter a name of up to 60 characters."

pub type Pot = Reais
  where 0.01 <= it <= 1_000_000_000_000, "Enter an amount from one centavo to a trillion reais."

pub type Residents = Int where it >= 1, "Enter how many people live there."
pub type Grade = Int where 1 <= it <= 4, "Enter a grade from 1 to 4."

pub type Symbol = road | water | house | health | school | light | bus | park | culture | other

// The server gives each theme its id, and ignores any that a form sends.
pub data Theme { key id: Text = "", name: Name, pot: Pot, symbol: Symbol = :other }

// `population` is a grade, and `residents` is the head count behind it.
pub data District {
  key id: Text,
  name: Name,
  residents: Residents,
  population: Grade? = none,
  shortages: Map<Text, Grade> = Map(),  // by theme id
  figures: Map<Text, Figure> = Map(),   // by theme id, for the themes that have a scale
}

// The districts are in alphabetical order, which settles a tie for a leftover centavo.
pub data Plan {
  themes: List<Theme> = [],
  districts: List<District> = [],
  population_scale: Scale? = none,
  theme_scales: Map<Text, Scale> = Map(),  // by theme id
}

pub fn Plan.theme(self, id: Str) -> Theme? { @themes.first_where(theme => theme.id == id) }

pub fn Plan.district(self, id: Str) -> District? {
  @districts.first_where(district => district.id == id)
}

pub fn Plan.has_themes(self, ids: [Text]) -> Bool {
  claim result == every id in ids {
    any theme in @themes { theme.id == id }
  }

  ids.all(id => @themes.any(theme => theme.id == id))
}

pub fn Plan.missing_grades(self) -> Int {
  @districts.sum(district => {
    Int(district.population is none) + @themes.count(theme => not district.shortages.has(theme.id))
  })
}

pub fn Plan.is_ready(self) -> Bool {
  // It has to say yes to a complete plan too, or the grades could never be locked.
  claim result
    == (@themes.size > 0 and @districts.size > 0 and every district in @districts {
      district.population is not none
        and every theme in @themes { district.shortages.has(theme.id) }
    })

  not @themes.is_empty()
    and not @districts.is_empty()
    and @districts.all(district => district.is_graded(@themes))
}

fn District.is_graded(self, themes: [Theme]) -> Bool {
  @population is not none and themes.all(theme => @shortages.has(theme.id))
}
