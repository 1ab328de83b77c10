// A town of two districts, for the scenes in which days pass and seats change hands.
import time
import server/scenarios { move_clock }
import ../../share/plan { Theme }
import ./accounts { Account, invited }
import ./city { City, empty_city }

// `other_ana` has the same name as `ana`, and no seat.
pub data Town { city: City, ana: Account, bia: Account, other_ana: Account }

// Every grade is 2. Ana is seated for Ilhas, and Bia for Sul.
pub fn draft_town() -> Town {
  city = empty_city()
  city.add_theme(Theme { name: "Paving", pot: 1_000 })
  city.add_theme(Theme { name: "Housing", pot: 600 })
  for name in ["Ilhas", "Sul"] {
    city.add_district(name, 100, population: 2, shortages: [2, 2])
  }

  town = Town {
    city,
    ana: invited("ana", shown_as: "Ana"),
    bia: invited("bia", shown_as: "Bia"),
    other_ana: invited("ana2", shown_as: "Ana"),
  }

  town.city.appoint("Ilhas", town.ana.id)
  town.city.appoint("Sul", town.bia.id)
  town
}

pub fn locked_town() -> Town {
  town = draft_town()
  town.city.lock()
  town
}

// Ranking opened on 1 March at 09:00, and both districts sent theirs at 09:30.
pub fn ranked_town() -> Town {
  town = locked_town()
  town.open_and_rank()
  town
}

pub fn Town.open_and_rank(self, bia_sends: Bool = true) {
  @city.open_ranking(until: march(11, "09:00"))
  set_clock(march(1, "09:30"))
  @city.send_ranking(@ana.client, ["Paving", "Housing"], note: "Rua 7")
  if bia_sends { @city.send_ranking(@bia.client, ["Paving"]) }
}

// The published totals of Ilhas and Sul, in centavos.
pub fn Town.totals(self) -> (Int, Int) {
  results = @city.budget().results else panic("it isn't published")
  (results.total_for(@city.id("Ilhas")), results.total_for(@city.id("Sul")))
}

// A time in UTC, which is also the zone of a scene's browsers.
pub fn march(day: Int, hour: Str) -> Moment {
  time.parse("2027-03-{day.zero_pad(2)}T{hour}:00Z") else panic("that isn't a time")
}

pub fn set_clock(to: Moment) { move_clock(to - Clock.now()) }
