// Follows "Making a first budget" in README.md, press by press. Change the two together.
import test_tabs { BrowserTab, css, open_tab }
import server/scenarios { checkpoint }
import ./main { play }
import ./test_helpers/accounts { sign_in_by_form }
import ./test_helpers/mailbox { mailed_code }

fn enter_draft(tab: BrowserTab) {
  tab.click("Start the budget")
  for (theme, pot) in [("Paving", "1000"), ("Housing", "600")] {
    tab.click("Add a theme")
    tab.type("Name", theme)
    tab.type("Pot, in reais", pot)
    tab.click("Save")
  }

  tab.click("Districts and grades")
  for district in ["Ilhas", "Sul"] {
    tab.click("Add a district")
    tab.type("Name", district)
    tab.type("Number of residents", "100")
    tab.click("Save")
    for column in ["Population", "Paving", "Housing"] {
      tab.type("{column} grade of {district}", "2")
    }
  }

  tab.click("Delegates")
  for (district, name) in [("Ilhas", "Ana"), ("Sul", "Bia")] {
    tab.click("Choose a delegate for {district}")
    tab.type("Their name", name)
    tab.type("Their email", "{name.lower_ascii()}@example.com")
    tab.click("Invite and appoint")
  }
}

fn accept_and_rank(tab: BrowserTab, name: Str, code: Str, themes: [Str]) {
  tab.visit("/reset#{code}")
  tab.type("Password", "a-password")
  tab.click("Set password")
  tab.click("Sign in with it")
  sign_in_by_form(tab, name, "a-password")
  for theme in themes { tab.click("Add {theme}") }
  tab.click("Send the ranking")
}

test "the README's example goes from empty data to its amounts" with scenarios, test_tabs {
  play(() => {
    (since, tab) = (checkpoint(), open_tab("/manage?lang=en"))
    sign_in_by_form(tab, "admin", "a-password")
    enter_draft(tab)
    tab.click("Lock the grades")
    tab.type("Deadline for rankings", "2027-03-08T09:00")
    tab.click("Open ranking")
    tab.click("Open it")

    accept_and_rank(tab, "ana", mailed_code("ana", since), ["Housing", "Paving"])
    accept_and_rank(tab, "bia", mailed_code("bia", since), ["Paving"])

    tab.click("Sign out")
    tab.visit("/manage")
    sign_in_by_form(tab, "admin", "a-password")
    tab.click("Publish the results")
    tab.click("Publish")
    tab.click("Budget")
    expect tab.texts(css(".districts a")) == ["Ilhas", "Sul"]
    expect tab.texts(css(".districts strong")) == ["R$1,066.67", "R$533.33"]
    tab.click("Ilhas")
    expect tab.texts(css(".share .amount")) == ["R$600.00", "R$466.67"]
    expect tab.texts(css(".share .points-sum b")).join(" ") == "4 2 2 8 3 2 2 7"
  })
}
