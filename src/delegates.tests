import tasks
import test_tabs { css }
import server/scenarios
import ./main { play }
import ./people
import ./test_helpers/accounts { invited }
import ./test_helpers/city { City, graded_city, ranking_city }

with scenarios

test "a coordinator appoints one delegate, invites another and dismisses the first" with test_tabs {
  play(() => {
    (city, _) = (graded_city(), invited("ana"))
    tab = city.admin.open_tab("/manage?part=delegates")
    tab.click("Choose a delegate for Ilhas")
    expect tab.texts(css("option")) == ["No delegate", "ana (ana@example.com)"]
    tab.type("Someone with an account", "ana (ana@example.com)")
    tab.click("Save")

    tab.click("Choose a delegate for Centro")
    expect tab.texts(css("option")) == ["No delegate"]
    tab.type("Their name", "Bia")
    tab.type("Their email", "bia@example.com")
    tab.click("Invite and appoint")
    expect tab.texts(css(".seats small"))
      == ["Bia · bia@example.com", "ana · ana@example.com", "No delegate"]
    expect tab.texts(css(".seats .badge")) == ["Invitation not accepted yet"]

    tab.click("Choose a delegate for Ilhas")
    tab.type("Someone with an account", "No delegate")
    tab.click("Save")
    expect city.seat_of("Ilhas").person_id is none
  })
}

test "a delegate has one district and an active account, and isn't a coordinator" {
  play(() => {
    (city, coordinator_id, leaver_id) =
      (graded_city(), invited("carla", :coordinator).id, invited("leo").id)
    city.set_disabled(leaver_id, true)
    _ = city.invite_delegate("ana", "Ilhas")
    ana_id = city.seat_of("Ilhas").person_id else panic("she was appointed")

    expect city.appoint("Centro", ana_id) fails e and e.message.contains("another district's")
    for id in [coordinator_id, leaver_id, "nobody"] {
      expect city.appoint("Centro", id) fails e and e.message.contains("active account")
    }

    expect city.admin.send(Server.people.set_role(ana_id, :coordinator)) fails e
      and e.message.contains("Replace them")
    expect city.admin.send(Server.people.withdraw(ana_id)) fails e
      and e.message.contains("Replace them")
  })
}

test "a screen that's out of date can't replace a delegate whom it doesn't show" {
  play(() => {
    (city, bia_id) = (graded_city(), invited("bia").id)
    late = city.appoints("Ilhas", bia_id)
    _ = city.invite_delegate("ana", "Ilhas")
    expect city.admin.send(late) fails e and e.code == "changed_elsewhere"
  })
}

test "removing a district frees its delegate" {
  play(() => {
    city = graded_city()
    _ = city.invite_delegate("ana", "Centro")
    ana_id = city.seat_of("Centro").person_id
    city.remove_district("Centro")
    city.appoint("Ilhas", ana_id)
  })
}

test "a delegate can't take a seat, or empty one" {
  play(() => {
    (city, mal) = (graded_city(), invited("mal"))
    _ = city.invite_delegate("ana", "Ilhas")
    appointing = city.appoints("Ilhas", each(some(mal.id), none))
    expect mal.client.send(appointing) fails e and e.kind is :forbidden
  })
}

// Either would be a way round the public record, which goes by seats and names.
test "a second invitation can't promote a delegate, or rename someone who has joined" {
  play(() => {
    city = graded_city()
    _ = seat_an_invitee(city)
    expect city.admin.send(Server.people.invite("Bia", "bia@example.com", :coordinator)) fails e
      and e.message.contains("Replace them")

    _ = city.invite_delegate("ana", "Ilhas")
    expect city.admin.send(Server.people.invite("Mal", "ana@example.com", :delegate)) fails e
      and e.kind is :invalid
    expect city.budget().delegates.values().sorted() == ["Bia", "ana"]
  })
}

test "inviting another district's delegate by mistake doesn't rename them" with test_tabs {
  play(() => {
    city = graded_city()
    _ = seat_an_invitee(city)
    tab = city.admin.open_tab("/manage?part=delegates")
    tab.click("Choose a delegate for Ilhas")
    tab.type("Their name", "Ana")
    tab.type("Their email", "bia@example.com")
    tab.click("Invite and appoint")
    expect city.budget().delegates.values() == ["Bia"]
    expect tab.is_visible("That address is a delegate's, and was invited under another name.")
  })
}

test "a published budget goes on naming a delegate who never joined" {
  play(() => {
    city = graded_city()
    bia_id = seat_an_invitee(city)
    city.lock_and_open()
    city.wait_for_deadline()
    city.publish()
    if each(true, false) {
      city.admin.send(Server.people.withdraw(bia_id))
    } else {
      _ = city.admin.post_call(Server.people.invite("Mal", "bia@example.com", :delegate))
    }

    expect city.budget().delegates.values() == ["Bia"]
  })
}

test "a delegate's invitation can be sent again, and a name can be corrected off the seat" {
  play(() => {
    city = graded_city()
    bia_id = seat_an_invitee(city)
    expect city.admin.send(Server.people.invite("bia ", "bia@example.com", :delegate)) == bia_id
    expect city.budget().delegates.values() == ["Bia"]

    city.appoint("Centro", none)
    expect city.admin.send(Server.people.invite("Beatriz", "bia@example.com", :delegate)) == bia_id
    city.appoint("Centro", bia_id)
    expect city.budget().delegates.values() == ["Beatriz"]
  })
}

// Makes Bia the delegate of Centro before she has accepted her invitation, and returns her id.
fn seat_an_invitee(city: City) -> Text {
  id = city.admin.send(Server.people.invite("Bia", "bia@example.com", :delegate))
  city.appoint("Centro", id)
  id
}

test "a ranking that races with its delegate's replacement is refused, or is recorded before it" {
  play(() => {
    ((city, team), davi_id) = (ranking_city(), invited("davi").id)
    saving = city.ranks("Ilhas", ["Paving"])
    replacing = city.appoints("Ilhas", davi_id)
    ana_turn = each(0, 1)
    replies = tasks.map_index(2, turn => {
      if turn == ana_turn { team.ilhas.post_call(saving) } else { city.admin.post_call(replacing) }
    })

    is_saved = replies[ana_turn].status() == 200
    expect is_saved or replies[ana_turn].contains("Only a district's own delegate")
    lines = city.entries()
    expect lines[0].event == :handover("Ilhas", :replaced("davi", "ana"))
    expect (lines[1].event == :ranked("Ilhas")) == is_saved
    expect city.budget().have_ranked.size == Int(is_saved)
  })
}
