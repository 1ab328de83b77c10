// What a district's assembly decided.

pub const most_priorities = 4

pub type Place = Int where 1 <= it <= most_priorities

// Theme ids, with the most wanted first.
pub type Priorities = List<Text>
  where 1 <= it.size <= most_priorities and Set.of(it).size == it.size,
    "Choose from one to four different themes."

pub type Attendance = Int where it >= 1, "Enter how many people came, or leave this blank."
pub type Note = Text where it.char_count() <= 500, "Keep the note to 500 characters."

pub data Ranking { priorities: Priorities, attendance: Attendance? = none, note: Note = "" }

pub fn Ranking.place_of(self, theme_id: Str) -> Place? {
  claim (result is not none) == @priorities.has(theme_id)
  claim if result is some(place) { @priorities[place - 1] == theme_id }

  (try @priorities.find_where(id => id == theme_id)) + 1
}

pub table ranking_points(place: Place) -> Int {
  1    => 4
  2    => 3
  3    => 2
  else => 1
}

test "a ranking has one to four themes, and none twice" {
  expect Priorities.of(["a"]) is not none and Priorities.of(["a", "b", "c", "d"]) is not none
  expect Priorities.of([]) is none and Priorities.of(["a", "b", "c", "d", "e"]) is none
  expect Priorities.of(["a", "b", "a"]) is none
}
