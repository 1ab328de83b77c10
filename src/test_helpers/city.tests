// A small city for the scenes, with figures that are easy to work out by hand. `City` has the
// everyday steps of any scene. A name that ends in s, such as `appoints`, returns the call unsent,
// for a scene that races it, delays it or has someone else send it.
import calls { Edit, ExportCall, Seen }
import test_tabs { BrowserTab, css, open_tab }
import server/scenarios { TestClient, anonymous, move_clock, wait }
import ../../share/plan { District, Grade, Plan, Pot, Theme }
import ../../share/ranking { Attendance, Ranking }
import ../budgets { Budget }
import ../delegates { Seat }
import ../districts { Details, Slot }
import ../figure_uploads { Preview }
import ../people
import ../rankings
import ../record { Line }
import ../stages
import ../themes
import ../years { Year }
import ./accounts { invited, signed_in }

pub const year = 2028

pub data City { admin: TestClient, year: Year = year }

// The first budget has been started, and has nothing in it.
pub fn empty_city() -> City { City { admin: signed_in("admin") }.start_year(year) }

// The city has its themes and its districts, and every grade has been entered.
pub fn graded_city() -> City {
  city = empty_city()
  city.add_theme(Theme { name: "Paving", pot: 1_000, symbol: :road })
  city.add_theme(Theme { name: "Drainage", pot: 500, symbol: :water })
  city.add_theme(Theme { name: "Housing", pot: 100.01, symbol: :house })
  city.add_theme(Theme { name: "Health", pot: 30, symbol: :health })
  city.add_theme(Theme { name: "Lighting", pot: 70, symbol: :light })
  city.add_district("Restinga", 300, population: 3, shortages: [4, 1, 4, 2, 3])
  city.add_district("Centro", 400, population: 4, shortages: [1, 2, 2, 1, 1])
  city.add_district("Ilhas", 50, population: 1, shortages: [3, 4, 2, 4, 2])
  city
}

pub data Delegates { centro: TestClient, ilhas: TestClient, restinga: TestClient }

// Each district has its delegate, and ranking is open for four days.
pub fn ranking_city() -> (City, Delegates) {
  city = graded_city()
  team = Delegates {
    centro: city.invite_delegate("bia", "Centro"),
    ilhas: city.invite_delegate("ana", "Ilhas"),
    restinga: city.invite_delegate("rui", "Restinga"),
  }

  city.lock_and_open()
  (city, team)
}

// Every district has sent its ranking. These are the points, as ranking + population + shortage:
//
//               Centro        Ilhas        Restinga
//     Paving    1+4+1 = 6     3+1+3 = 7    4+3+4 = 11
//     Drainage  3+4+2 = 9     4+1+4 = 9    2+3+1 = 6
//     Housing   4+4+2 = 10                 3+3+4 = 10
//     Health    2+4+1 = 7
//     Lighting
pub fn ranked_city() -> (City, Delegates) {
  (city, team) = ranking_city()
  city.send_ranking(team.restinga, ["Paving", "Housing", "Drainage"])
  city.send_ranking(team.centro, ["Housing", "Drainage", "Health", "Paving"])
  city.send_ranking(
    team.ilhas,
    ["Drainage", "Paving"],
    attendance: 37,
    note: "We flood every winter.",
  )
  (city, team)
}

pub fn published_city() -> (City, Delegates) {
  (city, team) = ranked_city()
  city.publish()
  (city, team)
}

// ## The draft

pub fn City.add_theme(self, theme: Theme) { _ = @admin.send(Server.themes.add(@year, theme)) }

pub fn City.add_district(
  self,
  name: Str,
  residents: Int,
  population: Grade = 1,
  shortages: [Grade] = [],
) {
  district_id = @admin.send(Server.districts.add(@year, Details { name, residents }))
  slot = Slot { year: @year, district_id, theme_id: none }
  @admin.send(Server.districts.set_grade(slot, none, population))
  theme_ids = @plan().themes.map(theme => theme.id)
  for i, grade in shortages {
    @admin.send(Server.districts.set_grade(Slot { ..slot, theme_id: theme_ids[i] }, none, grade))
  }
}

// Whatever isn't given stays as it's saved.
pub fn City.edit_district(self, name: Str, new_name: Str? = none, residents: Int? = none) {
  _ = @admin.send(@edits_district(name, new_name, residents))
}

pub fn City.edits_district(
  self,
  name: Str,
  new_name: Str? = none,
  residents: Int? = none,
) -> ExportCall<Details> {
  saved = @district(name)
  was = Details { name, residents: saved.residents }
  now = Details { name: new_name else name, residents: residents else saved.residents }
  Server.districts.update(@year, saved.id, Edit.of(was, now))
}

pub fn City.edit_theme(self, name: Str, new_name: Str? = none, pot: Pot? = none) {
  _ = @admin.send(@edits_theme(name, new_name, pot))
}

pub fn City.edits_theme(
  self,
  name: Str,
  new_name: Str? = none,
  pot: Pot? = none,
) -> ExportCall<Theme> {
  saved = @theme(name)
  now = Theme { ..saved, name: new_name else name, pot: pot else saved.pot }
  Server.themes.update(@year, saved.id, Edit.of(saved, now))
}

pub fn City.remove_district(self, name: Str) {
  @admin.send(Server.districts.remove(@year, Seen.of(@district(name))))
}

pub fn City.remove_theme(self, name: Str) {
  @admin.send(Server.themes.remove(@year, Seen.of(@theme(name))))
}

pub fn City.upload(self, file: [u8]) { @admin.send(@uploads(file)) }

// This previews the file now, and returns the call that would confirm it.
pub fn City.uploads(self, file: [u8]) -> ExportCall<()> {
  Server.figure_uploads.confirm(@year, file, Seen.of(@preview(file)))
}

pub fn City.preview(self, file: [u8]) -> Preview {
  @admin.send(Server.figure_uploads.preview(@year, file))
}

// ## Seats

pub fn City.seat_of(self, district: Str) -> Seat {
  id = @id(district)
  @admin.send(Server.delegates.seats(@year)).first_where(it => it.district_id == id)
    else panic("it has no seat")
}

// With no person, this empties the seat.
pub fn City.appoint(self, district: Str, person_id: Text?) {
  @admin.send(@appoints(district, person_id))
}

pub fn City.appoints(self, district: Str, person_id: Text?) -> ExportCall<()> {
  Server.delegates.appoint(Seen.of(@seat_of(district)), person_id)
}

// Invites someone, makes them the district's delegate, and signs them in.
pub fn City.invite_delegate(self, name: Str, district: Str) -> TestClient {
  delegate = invited(name)
  @appoint(district, delegate.id)
  delegate.client
}

pub fn City.set_disabled(self, person_id: Str, is_disabled: Bool) {
  @admin.send(Server.people.set_disabled(person_id, is_disabled))
}

// ## Rankings

// Sends a ranking for the sender's own district, over whatever they're shown.
pub fn City.send_ranking(
  self,
  sender: TestClient,
  theme_names: [Str],
  attendance: Attendance? = none,
  note: Str = "",
) {
  mine = sender.send(Server.rankings.mine()) else panic("they have no seat")
  change = Edit.of(mine.ranking, some(@ranking(theme_names, attendance, note)))
  _ = sender.send(Server.rankings.save(@year, mine.district_id, change))
}

// The call that sends a district's first ranking, which anyone may try.
pub fn City.ranks(
  self,
  district: Str,
  theme_names: [Str],
  attendance: Attendance? = none,
  note: Str = "",
) -> ExportCall<Ranking?> {
  sent: Ranking? = @ranking(theme_names, attendance, note)
  Server.rankings.save(@year, @id(district), Edit.of(none, sent))
}

pub fn City.ranking(self, theme_names: [Str], attendance: Attendance?, note: Str) -> Ranking {
  Ranking { priorities: theme_names.map(name => @id(name)), attendance, note }
}

// ## Stages

// Returns the city as it is in that year.
pub fn City.start_year(self, new_year: Year) -> City {
  @admin.send(Server.years.start(new_year))
  City { ..self, year: new_year }
}

pub fn City.discard(self) { @admin.send(Server.years.discard(@year, Seen.of(@plan()))) }
pub fn City.lock(self) { @admin.send(Server.stages.lock(@year, Seen.of(@plan()))) }
pub fn City.unlock(self) { @admin.send(Server.stages.unlock(@year)) }

// Unless it's given, the deadline is four days away.
pub fn City.open_ranking(self, until: Moment? = none) {
  @admin.send(Server.stages.open_ranking(@year, Seen.of(@plan()), until else (Clock.now() + 96h)))
}

pub fn City.lock_and_open(self) {
  @lock()
  @open_ranking()
}

pub fn City.extend(self, until: Moment) { @admin.send(Server.stages.extend(@year, until)) }

// The clock jumps most of the way, and an open page sees the last seconds go by.
pub fn City.wait_for_deadline(self, plus: Duration = 1s) {
  :ranking(deadline) = @budget().stage else panic("ranking isn't open")
  move_clock(deadline - 10s - Clock.now())
  wait(10s + plus)
}

pub fn City.publish(self) { @admin.send(Server.stages.publish(@year)) }

// ## Reading it back

pub fn City.budget(self) -> Budget { @admin.send(Server.budgets.of_year(@year)) }
pub fn City.plan(self) -> Plan { @budget().plan }

pub fn City.district(self, name: Str) -> District {
  @plan().districts.first_where(it => it.name == name) else panic("no district has that name")
}

pub fn City.theme(self, name: Str) -> Theme {
  @plan().themes.first_where(it => it.name == name) else panic("no theme has that name")
}

// The id of the district or the theme that has this name.
pub fn City.id(self, name: Str) -> Text {
  Plan { districts: places, themes: topics, .. } = @plan()
  places.first_where(it => it.name == name)?.id
    else topics.first_where(it => it.name == name)?.id
    else panic("nothing has that name")
}

// The public record's first page, with the newest entry first.
pub fn City.entries(self) -> List<Line> {
  anonymous().send(Server.record.newest(@year, none)).lines
}

// The same entries, as a resident reads them.
pub fn City.sentences(self) -> List<Text> {
  open_tab("/budgets/{@year}/record").texts(css(".record p"))
}

// Each row of a table, as its cells' texts with " | " between them.
pub fn table_rows(tab: BrowserTab, selector: Str) -> List<Text> {
  width = tab.count(css("{selector} thead th"))
  cells = tab.texts(css("{selector} tbody tr > *"))
  cells.chunks(width).map(row => row.join(" | "))
}
