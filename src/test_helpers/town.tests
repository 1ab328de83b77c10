// A town of two districts, for the scenes in which days pass and seats change hands.
import test_tabs { BrowserTab, open_blank_tab }
import time
import server/scenarios { TestClient, move_clock }
import ../../share/plan { Theme }
import ../../share/ranking { Ranking }
import ../account { sign_in_by_form }
import ../people { invited }
import ../rankings
import ./city { City, empty_city }

pub data Account { client: TestClient, id: Text }

// `other_ana` has the same name as `ana`, and no seat.
pub data Town { city: City, ana: Account, bia: Account, other_ana: Account }

// Every grade is 2. Ana is seated for Ilhas, and Bia for Sul.
pub fn draft_town() -> Town {
  city = empty_city()
  city.add_theme(Theme { name: "Paving", pot: 1_000 })
  city.add_theme(Theme { name: "Housing", pot: 600 })
  for name in ["Ilhas", "Sul"] {
    city.add_district(name, 100, population: 2, shortages: [2, 2])
  }

  town = Town {
    city,
    ana: new_account("ana", "Ana"),
    bia: new_account("bia", "Bia"),
    other_ana: new_account("ana2", "Ana"),
  }

  town.city.appoint("Ilhas", town.ana.id)
  town.city.appoint("Sul", town.bia.id)
  town
}

pub fn locked_town() -> Town {
  town = draft_town()
  town.city.lock()
  town
}

// Ranking opened on 1 March at 09:00, and both districts sent theirs at 09:30.
pub fn ranked_town() -> Town {
  town = locked_town()
  town.open_and_rank()
  town
}

pub fn Town.open_and_rank(self, bia_sends: Bool = true) {
  @city.open_ranking(until: march(11, "09:00"))
  set_clock(march(1, "09:30"))
  @city.send_ranking(@ana.client, ["Paving", "Housing"], note: "Rua 7")
  if bia_sends { @city.send_ranking(@bia.client, ["Paving"]) }
}

pub fn new_account(mailbox: Str, name: Str) -> Account {
  (client, id) = invited(mailbox, shown_as: name)
  Account { client, id }
}

// The published totals of Ilhas and Sul, in centavos.
pub fn Town.totals(self) -> (Int, Int) {
  results = @city.budget().results else panic("it isn't published")
  (results.total_for(@city.id("Ilhas")), results.total_for(@city.id("Sul")))
}

pub fn Account.shown_ranking(self) -> Ranking? { @client.send(Server.rankings.mine())?.ranking }

// A browser in that time zone, in English, where they have signed in.
pub fn tab_in(zone: Str, mailbox: Str, path: Str) -> BrowserTab {
  tab = open_blank_tab(browser: zone)
  tab.set_time_zone(zone)
  tab.visit(path)
  sign_in_by_form(tab, mailbox, "a-password")
  tab
}

// A browser that's in Portuguese, and four hours behind UTC.
pub fn tab_in_manaus(mailbox: Str, path: Str) -> BrowserTab {
  tab = tab_in("America/Manaus", mailbox, path)
  tab.click("Português")
  tab
}

// A time in UTC, which is also the zone of a scene's browsers.
pub fn march(day: Int, hour: Str) -> Moment {
  time.parse("2027-03-{day.zero_pad(2)}T{hour}:00Z") else panic("that isn't a time")
}

pub fn set_clock(to: Moment) { move_clock(to - Clock.now()) }
