import test_tabs { BrowserTab, css }
import server/scenarios { wait }
import ./budgets
import ./main { play, restart }
import ./test_helpers/accounts { signed_in }
import ./test_helpers/city { empty_city }

with scenarios

fn add_by_form(tab: BrowserTab, name: Str, pot: Str) {
  tab.click("Add a theme")
  tab.type("Name", name)
  tab.type("Pot, in reais", pot)
  tab.click("Roads")
  tab.click("Save")
}

fn new_desk() -> BrowserTab {
  tab = signed_in("admin").open_tab("/manage")
  tab.click("Start the budget")
  tab
}

test "a coordinator adds, edits and removes themes, and sees their total" with test_tabs {
  play(() => {
    tab = new_desk()
    add_by_form(tab, "Paving", "1500000.5")
    add_by_form(tab, "Housing", "200")
    expect tab.texts(css(".pots strong")) == ["R$1,500,000.50", "R$200.00"]
    expect tab.is_visible("2 themes, with R$1,500,200.50 in all")

    tab.click("Edit Housing")
    tab.type("Pot, in reais", "3000")
    expect tab.is_visible("R$3,000.00")
    tab.click("Save")
    tab.click("Remove Paving")
    tab.click("Remove")
    expect tab.is_visible("1 theme, with R$3,000.00 in all")
  })
}

test "an empty pot and a name that's taken are explained" with test_tabs {
  play(() => {
    tab = new_desk()
    add_by_form(tab, "Saúde", "10")
    add_by_form(tab, " SAÚDE ", "0")
    expect tab.is_visible("Enter an amount from one centavo to a trillion reais.")
    tab.type("Pot, in reais", "5")
    tab.click("Save")
    expect tab.is_visible("There's already a theme with that name.")
  })
}

test "a theme is added once, whatever the network does, and outlasts a restart" with test_tabs {
  play(() => {
    tab = new_desk()
    tab.set_network(each(:lost_request(1), :lost_reply(1), :repeat(5s)))
    add_by_form(tab, "Paving", "10")
    wait(45s)
    restart()
    tab.reload()
    expect tab.is_visible("1 theme, with R$10.00 in all")
  })
}

test "a screen that's out of date can't overwrite or remove a changed pot" {
  play(() => {
    admin = empty_city().admin
    id = admin.send(Server.themes.add(2028, Theme { name: "Paving", pot: 10 }))
    seen = Theme { id, name: "Paving", pot: 10 }
    _ = admin.send(Server.themes.update(2028, id, Edit.of(seen, Theme {
      ..seen,
      id: "forged",
      pot: 20,
    })))

    late = Server.themes.update(2028, id, Edit.of(seen, Theme { ..seen, pot: 30 }))
    expect admin.send(late) fails e and e.code == "changed_elsewhere"
    expect admin.send(Server.themes.remove(2028, Seen.of(seen))) fails e
      and e.code == "changed_elsewhere"
    expect admin.send(Server.budgets.of_year(2028)).plan.themes == [Theme { ..seen, pot: 20 }]
  })
}

test "in Portuguese, a pot is typed and shown as Brazilians write it, and so is a refusal"
    with test_tabs {
  play(() => {
    tab = new_desk()
    tab.click("Português")
    for _ in 0..2 {
      tab.click("Adicionar tema")
      tab.type("Nome", "Saúde")
      tab.type("Verba, em reais", "1500000,5")
      tab.click("Salvar")
    }

    expect tab.texts(css(".pots strong")) == ["R$ 1.500.000,50"]
    expect tab.is_visible("Já existe um tema com esse nome.")
  })
}
