import calls { Edit }
import tasks
import test_tabs { css, open_tab }
import server/scenarios
import ../share/plan { Theme }
import ../share/ranking { Ranking }
import ./districts { Details, Slot }
import ./main { play, restart }
import ./rankings
import ./test_helpers/city {
  City, empty_city, graded_city, published_city, ranked_city, ranking_city, table_rows, year,
}
import ./themes

with scenarios

test "a coordinator starts the first budget, and a resident sees it" with test_tabs {
  play(() => {
    resident = open_tab("/", browser: "resident")
    expect resident.is_visible("No budget has been started yet.")
    _ = empty_city()
    resident.reload()
    expect resident.is_visible("The 2028 budget")
  })
}

test "a coordinator locks the grades, unlocks them, and later opens ranking" with test_tabs {
  play(() => {
    city = graded_city()
    _ = city.invite_delegate("ana", "Ilhas")
    tab = city.admin.open_tab("/manage?part=grades")
    tab.click("Lock the grades")
    expect table_rows(tab, ".grades")[1] == "Ilhas | 50 | 1 | 3 | 4 | 2 | 4 | 2"
    expect tab.is_visible("There's no delegate yet for Centro and Restinga.")
    tab.click("Unlock the grades")
    tab.type("Paving grade of Ilhas", "4")
    tab.click("Lock the grades")

    tab.type("Deadline for rankings", "2027-02-28T18:00")
    tab.click("Open ranking")
    tab.click("Open it")
    expect tab.is_visible("That time has already passed.")
    tab.type("Deadline for rankings", "2027-03-10T18:00")
    tab.click("Open ranking")
    tab.click("Open it")
    expect tab.texts(css("[aria-current=step] .words")) == ["Assemblies rank"]

    tab.type("Later deadline", "2027-03-09T18:00")
    tab.click("Extend")
    expect tab.is_visible("Choose a time that's after the current deadline.")
    tab.type("Later deadline", "2028-03-12T18:00")
    tab.click("Extend")
    expect tab.is_visible("Choose a time within the next 180 days.")
    tab.type("Later deadline", "2027-03-12T18:00")
    tab.click("Extend")
    expect tab.has_text(css(".next-step h2"), "Ranking is open until March 12, 2027")
  })
}

test "grades can't be locked while one is missing, and ranking waits for the lock" with test_tabs {
  play(() => {
    city = graded_city()
    complete = Seen.of(city.plan())
    expect city.open_ranking() fails e and e.message.contains("Lock the grades before")
    city.add_district("Sul", 10, shortages: [1, 1, 1, 1])
    tab = city.admin.open_tab("/manage")
    expect tab.is_disabled("Lock the grades") and tab.is_visible("1 grade is still to be entered.")
    expect city.lock() fails e and e.message.contains("enter every grade")
    expect city.admin.send(Server.stages.lock(year, complete)) fails e
      and e.code == "changed_elsewhere"
  })
}

test "nothing in a locked plan changes, and it can't be unlocked once ranking has opened" {
  play(() => {
    city = graded_city()
    city.lock()
    expect_edits_refused(city)
    city.open_ranking()
    expect_edits_refused(city)
    expect city.unlock() fails e and e.message.contains("for good")
    expect city.open_ranking() fails e and e.message.contains("already been opened")
  })
}

fn expect_edits_refused(city: City) {
  (theme, district) = (copy city.plan().themes[0], copy city.plan().districts[0])
  slot = Slot { year, district_id: district.id, theme_id: theme.id }
  replies = [
    city.admin.post_call(Server.themes.add(year, Theme { name: "Parks", pot: 1 })),
    city.admin.post_call(city.edits_theme(theme.name)),
    city.admin.post_call(Server.themes.remove(year, Seen.of(theme))),
    city.admin.post_call(Server.districts.add(year, Details { name: "Sul", residents: 1 })),
    city.admin.post_call(city.edits_district(district.name)),
    city.admin.post_call(Server.districts.remove(year, Seen.of(district))),
    city.admin.post_call(Server.districts.set_grade(slot, 1, 4)),
  ]

  for reply in replies { expect reply.contains("The grades are locked") }
}

test "results wait for the deadline, and the coordinator is told who gets nothing" with test_tabs {
  play(() => {
    (city, team) = ranking_city()
    city.send_ranking(team.ilhas, ["Health"])
    tab = city.admin.open_tab("/manage")
    expect tab.is_visible("No ranking has come from Centro and Restinga.")
    expect tab.is_disabled("Publish the results")
    expect city.publish() fails e and e.message.contains("Wait for the deadline")

    city.wait_for_deadline()
    tab.click("Publish the results")
    expect tab.is_visible("No money will go to Centro and Restinga. This can't be undone.")
    tab.click("Publish")
    expect city.budget().results?.total_for(city.id("Ilhas")) == 3_000
  })
}

test "nothing changes a published budget, even after a restart" {
  play(() => {
    (city, team) = published_city()
    published = city.budget()
    restart()
    expect team.ilhas.send(city.ranks("Ilhas", ["Lighting"])) fails e
      and e.message.contains("has been published")
    expect city.invite_delegate("davi", "Ilhas") fails e
      and e.message.contains("has been published")
    expect city.publish() fails e and e.message.contains("already been published")
    expect city.extend(Clock.now() + 1h) fails e and e.message == "Ranking isn't open."
    expect_edits_refused(city)
    expect city.budget() == published
  })
}

test "a ranking that races with publishing is either counted or refused" {
  play(() => {
    (city, team) = ranked_city()
    (ilhas, first) = (city.id("Ilhas"), team.ilhas.send(Server.rankings.mine())?.ranking)
    second: Ranking? = Ranking { priorities: [city.id("Lighting")] }
    delegate_turn = each(0, 1)
    replies = tasks.map_index(2, turn => {
      if turn != delegate_turn { return city.admin.post_call(Server.stages.publish(year)) }
      team.ilhas.post_call(Server.rankings.save(year, ilhas, Edit.of(first, second)))
    })

    results = city.budget().results else panic("it wasn't published")
    expect results.rankings.get(ilhas)
      == if replies[delegate_turn].status() == 200 { second } else { first }
  })
}

test "publishing goes through once, even if the server crashes or its disk fails" {
  set_time_limit(5m)
  play(() => {
    (city, _) = ranked_city()
    same_call = city.admin.with_header("idempotency-key", "publishing")
    _ = simulate(() => same_call.post_call(Server.stages.publish(year)))
    same_call.send(Server.stages.publish(year))
    expect city.budget().results?.total_for(city.id("Ilhas")) == 47_917
    lines = city.entries()
    expect lines.count(line => line.event is :published) == 1
  })
}
