// The people in a scene. Someone's `name` begins their address, as in ana@example.com.
//
// `Server.FILE.NAME(…)` makes the call that the page would. A client's `send` sends it and returns
// the result, or fails as it would on the page. `post_call` returns the whole reply.
import test_tabs { BrowserTab, open_blank_tab }
import server/scenarios { TestClient, anonymous, as_user, checkpoint }
import ../../share/ranking { Ranking }
import ../account
import ../people
import ../rankings
import ../reset
import ../roles { Role }
import ./mailbox { mailed_code }

pub data Account { client: TestClient, id: Text }

// Someone whom the admin has invited, and who has chosen a password and signed in.
pub fn invited(name: Str, role: Role = :delegate, shown_as: Str? = none) -> Account {
  (admin, since) = (signed_in("admin"), checkpoint())
  id = admin.send(Server.people.invite(shown_as else name, "{name}@example.com", role))
  anonymous().send(Server.reset.set_password(mailed_code(name, since), "a-password"))
  Account { client: signed_in(name), id }
}

// The same, for a scene that needs only a delegate's client.
pub fn joined(name: Str) -> TestClient { invited(name).client }

// The settings in `play` add an admin, who is `signed_in("admin")`.
pub fn signed_in(name: Str) -> TestClient {
  signing_in = Server.account.sign_in("{name}@example.com", "a-password")
  as_user(name).with_login(anonymous().post_call(signing_in))
}

pub fn Account.shown_ranking(self) -> Ranking? { @client.send(Server.rankings.mine())?.ranking }

pub fn sign_in_by_form(tab: BrowserTab, name: Str, password: Str) {
  tab.type("Email", "{name}@example.com")
  tab.type("Password", password)
  tab.click("Sign in")
}

// A browser in that time zone, in English, where they have signed in.
pub fn tab_in(zone: Str, name: Str, path: Str) -> BrowserTab {
  tab = open_blank_tab(browser: zone)
  tab.set_time_zone(zone)
  tab.visit(path)
  sign_in_by_form(tab, name, "a-password")
  tab
}

// A browser that's in Portuguese, and four hours behind UTC.
pub fn tab_in_manaus(name: Str, path: Str) -> BrowserTab {
  tab = tab_in("America/Manaus", name, path)
  tab.click("Português")
  tab
}
