import test_tabs { css, open_tab }
import server/scenarios
import ./budgets
import ./districts { Slot }
import ./main { play }
import ./people
import ./rankings { Assignment }
import ./test_helpers/city { graded_city, published_city, year }

with scenarios, test_tabs

test "next year starts as a copy with no rankings, and leaves last year's results alone" {
  play(() => {
    (city, team) = published_city()
    (last, ilhas) = (city.budget(), city.id("Ilhas"))
    city.admin.send(
      Server.people.set_role(city.seat_of("Centro").person_id else never, :coordinator)
    )
    city.admin.open_tab("/manage").click("Start the budget")

    next = city.admin.send(Server.budgets.of_year(2029))
    expect next.plan == last.plan and next.stage is :grading and next.have_ranked.is_empty()
    expect next.delegates.values().sorted() == ["ana", "rui"]
    expect team.ilhas.send(Server.rankings.mine())
      == Assignment { year: 2029, district_id: ilhas, ranking: none, sent_at: none }

    city.admin.send(
      Server.districts.set_grade(Slot { year: 2029, district_id: ilhas, theme_id: none }, 1, 4)
    )
    expect city.budget() == last
    resident = open_tab("/")
    expect resident.is_visible("The 2029 budget")
    resident.click("2028")
    expect resident.texts(css(".districts strong")) == ["R$517.51", "R$479.17", "R$633.33"]
  })
}

test "budgets come one at a time, and in order" {
  play(() => {
    (city, _) = published_city()
    expect city.start_year(each(2027, 2028)) fails e and e.message.contains("a year after")
    _ = city.start_year(2029)
    expect city.start_year(2030) fails e and e.message.contains("still under way")
  })
}

test "a draft can be discarded, with its delegates" {
  play(() => {
    city = graded_city()
    _ = city.invite_delegate("ana", "Ilhas")
    tab = city.admin.open_tab("/manage")
    tab.click("Discard this draft")
    tab.click("Discard")
    tab.click("Start the budget")
    expect city.plan() == Plan {} and city.budget().delegates.size == 0
  })
}

test "a locked budget can't be discarded" {
  play(() => {
    city = graded_city()
    city.lock()
    expect city.discard() fails e and e.message.contains("The grades are locked")
  })
}

test "last year's rankings don't count toward this year's results" {
  play(() => {
    (last, team) = published_city()
    city = last.start_year(2029)
    city.lock_and_open()
    city.send_ranking(team.ilhas, ["Paving"])
    city.wait_for_deadline()
    city.publish()
    expect open_tab("/").texts(css(".districts strong")) == ["R$0.00", "R$1,000.00", "R$0.00"]
  })
}
