// Names that people type or paste. Two that read the same on the page mustn't count as different.
import calls
import unicode
import ../share/legible { as_it_reads }
import ../share/plan { Name }
import ../share/scale { Caption }
import ./state { UserName }

// The name to save for a district or a theme.
pub fn tidy(typed: Name) -> Name {
  read(typed) else fail calls.invalid("Enter a name of up to 60 characters.", field: "name")
}

pub fn read(written: Str) -> Name? { Name.of(as_it_reads(written)) }

pub fn tidy_person(typed: UserName) -> UserName {
  UserName.of(as_it_reads(typed))
    else fail calls.invalid("Enter a name of up to 100 characters.", field: "name")
}

// The text to save for a scale's source, or for what it measures.
pub fn tidy_caption(typed: Caption, field: Str) -> Caption {
  Caption.of(as_it_reads(typed))
    else fail calls.invalid("Enter from 1 to 200 characters.", field: field)
}

// Capitals make no difference. A name that an earlier release saved may not be tidy.
pub fn are_same(a: Str, b: Str) -> Bool { key(a) == key(b) }

pub fn key(name: Str) -> Text { unicode.name_key(as_it_reads(name)) }

// Finds a saved name by any of its spellings. If an earlier release saved two that read the same,
// each is found by its exact spelling, and any other spelling finds the tidy one.
pub type Finder { positions: Map<Text, Int> }

pub fn Finder.new(saved: [Name]) -> Finder {
  var positions = Map<Text, Int>()
  for position, name in saved {
    positions[name] = position
    tidied = read(name) else continue
    if tidied == name or not positions.has(key(name)) { positions[key(name)] = position }
  }

  Finder { positions }
}

pub fn Finder.position_of(self, written: Str) -> Int? {
  @positions.get(written) else @positions.get(key(written))
}
