// Names that people type or paste. Each is saved tidy, which is as it reads on the page.
//
// Two names can be the same in two ways, since an earlier release saved them as they were typed:
// - They *read the same* if they match once they're tidied. Whatever is typed or uploaded is
//   compared in this way, so nobody can add a repeat, even of an untidy name.
// - They're *saved the same* if they match without that. invariants.stet forbids only this, so that
//   a plan with both "Sul" and "Sul" followed by an invisible character still opens.
//
// Capitals make no difference to either.
import calls
import unicode
import ../share/legible { as_it_reads }
import ../share/plan { Name, Plan }
import ../share/scale { Caption }
import ./state { UserName }

// The name to save for a district. `was` is its saved name, unless it's new.
pub fn for_district(typed: Name, draft: Plan, was: Name? = none) -> Name {
  free_name(typed, draft.districts.map(it => it.name), was)
    else fail calls.invalid("There's already a district with that name.", field: "name")
}

pub fn for_theme(typed: Name, draft: Plan, was: Name? = none) -> Name {
  free_name(typed, draft.themes.map(it => it.name), was)
    else fail calls.invalid("There's already a theme with that name.", field: "name")
}

// The tidy name, or none if that would be a new repeat. Keeping a name makes no new one, so the
// tidy one of two old Suls can still be edited. Saved names all differ, so `was` is its own.
fn free_name(typed: Name, saved: [Name], was: Name?) -> Name? {
  name = read(typed) else fail calls.invalid("Enter a name of up to 60 characters.", field: "name")
  if name == was { return name }
  if saved.any(other => other != was and read_the_same(other, name)) { none } else { name }
}

pub fn read(written: Str) -> Name? { Name.of(as_it_reads(written)) }

pub fn tidy_person(typed: UserName) -> UserName {
  UserName.of(as_it_reads(typed))
    else fail calls.invalid("Enter a name of up to 100 characters.", field: "name")
}

// The text to save for a scale's source, or for what it measures.
pub fn tidy_caption(typed: Caption, field: Str) -> Caption {
  Caption.of(as_it_reads(typed))
    else fail calls.invalid("Enter from 1 to 200 characters.", field: field)
}

pub fn read_the_same(a: Str, b: Str) -> Bool { reading_key(a) == reading_key(b) }

// Names have the same key if they read the same.
pub fn reading_key(name: Str) -> Text { unicode.name_key(as_it_reads(name)) }

// Finds a saved name by any of its spellings. If an earlier release saved two that read the same,
// each is found by its exact spelling, and any other spelling finds the tidy one.
pub type Finder { positions: Map<Text, Int> }

pub fn Finder.new(saved: [Name]) -> Finder {
  var positions = Map<Text, Int>()
  for position, name in saved {
    positions[name] = position
    tidied = read(name) else continue
    if tidied == name or not positions.has(reading_key(name)) {
      positions[reading_key(name)] = position
    }
  }

  Finder { positions }
}

pub fn Finder.position_of(self, written: Str) -> Int? {
  @positions.get(written) else @positions.get(reading_key(written))
}
