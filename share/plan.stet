// What the coordinator enters for a year. All of it is public, so the page gets it as it's saved.
import unicode

pub type Reais = Decimal(2)

// A form shows the message that follows each `where`.
pub type Name = Text
  where not unicode.trim(it).is_empty() and it.char_count() <= 60,
    "Enter a name of up to 60 characters."

pub type Pot = Reais
  where 0.01 <= it <= 1_000_000_000_000, "Enter an amount from one centavo to a trillion reais."

pub type Symbol = road | water | house | health | school | light | bus | park | culture | other

// The server gives each theme its id, and ignores any that a form sends.
pub data Theme { key id: Text = "", name: Name, pot: Pot, symbol: Symbol = :other }

pub data Plan { themes: List<Theme> = [] }

pub fn Plan.theme(self, id: Str) -> Theme? { @themes.first_where(theme => theme.id == id) }
