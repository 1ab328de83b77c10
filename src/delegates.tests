import test_tabs { css }
import server/scenarios
import ./city { graded_city, year }
import ./main { play }
import ./people { invited }
import ./districts

with scenarios

test "a coordinator appoints one delegate, invites another and dismisses the first" with test_tabs {
  play(() => {
    (city, _) = (graded_city(), invited("ana"))
    tab = city.admin.open_tab("/manage?part=delegates")
    tab.click("Choose a delegate for Ilhas")
    expect tab.texts(css("option")) == ["No delegate", "ana (ana@example.com)"]
    tab.type("Someone with an account", "ana (ana@example.com)")
    tab.click("Save")

    tab.click("Choose a delegate for Centro")
    expect tab.texts(css("option")) == ["No delegate"]
    tab.type("Their name", "Bia")
    tab.type("Their email", "bia@example.com")
    tab.click("Invite and appoint")
    expect tab.texts(css(".seats small"))
      == ["Bia · bia@example.com", "ana · ana@example.com", "No delegate"]
    expect tab.texts(css(".seats .badge")) == ["Invitation not accepted yet"]

    tab.click("Choose a delegate for Ilhas")
    tab.type("Someone with an account", "No delegate")
    tab.click("Save")
    expect city.seat("Ilhas").person_id is none
  })
}

test "a delegate has one district and an active account, and isn't a coordinator" {
  play(() => {
    (city, (_, coordinator_id), (_, leaver_id)) =
      (graded_city(), invited("carla", :coordinator), invited("leo"))
    city.admin.send(Server.people.set_disabled(leaver_id, true))
    _ = city.appoint("ana", "Ilhas")
    ana_id = city.seat("Ilhas").person_id else panic("she was appointed")
    centro = Seen.of(city.seat("Centro"))

    expect city.admin.send(Server.delegates.appoint(centro, ana_id)) fails e
      and e.message.contains("another district's")
    for id in [coordinator_id, leaver_id, "nobody"] {
      expect city.admin.send(Server.delegates.appoint(centro, id)) fails e
        and e.message.contains("active account")
    }

    expect city.admin.send(Server.people.set_role(ana_id, :coordinator)) fails e
      and e.message.contains("Replace them")
    expect city.admin.send(Server.people.withdraw(ana_id)) fails e
      and e.message.contains("Replace them")
  })
}

test "a screen that's out of date can't replace a delegate whom it doesn't show" {
  play(() => {
    (city, (_, bia_id)) = (graded_city(), invited("bia"))
    vacant = Seen.of(city.seat("Ilhas"))
    _ = city.appoint("ana", "Ilhas")
    expect city.admin.send(Server.delegates.appoint(vacant, bia_id)) fails e
      and e.code == "changed_elsewhere"
  })
}

test "removing a district frees its delegate" {
  play(() => {
    city = graded_city()
    _ = city.appoint("ana", "Centro")
    ana_id = city.seat("Centro").person_id
    city.admin.send(Server.districts.remove(year, Seen.of(city.plan().districts[0])))
    city.admin.send(Server.delegates.appoint(Seen.of(city.seat("Ilhas")), ana_id))
  })
}

test "a delegate can't take a seat, or empty one" {
  play(() => {
    (city, (mal, mal_id)) = (graded_city(), invited("mal"))
    _ = city.appoint("ana", "Ilhas")
    appointing = Server.delegates.appoint(Seen.of(city.seat("Ilhas")), each(some(mal_id), none))
    expect mal.send(appointing) fails e and e.kind is :forbidden
  })
}
