import test_tabs { open_tab }
import server/scenarios { anonymous, checkpoint }
import ./account
import ./main { play }
import ./people
import ./test_helpers/accounts { joined, sign_in_by_form, signed_in }
import ./test_helpers/city { graded_city }
import ./test_helpers/mailbox { mailed_code }

test "a mailed link replaces a forgotten password, and works once" with scenarios, test_tabs {
  play(() => {
    (old_session, tab, since) = (joined("ann"), open_tab("/sign-in"), checkpoint())
    tab.click("Forgot your password?")
    tab.type("Email", "ann@example.com")
    tab.click("Send a link")
    code = mailed_code("ann", since)

    tab.visit("/reset#{code}")
    tab.type("Password", "another-password")
    tab.click("Set password")
    tab.click("Sign in with it")
    sign_in_by_form(tab, "ann", "another-password")
    expect tab.is_visible("Sign out")
    expect old_session.send(Server.account.my_name()) fails e and e.kind is :signed_out
    expect anonymous().send(Server.reset.set_password(code, "a-third-password")) fails _
  })
}

test "changing the language doesn't spoil an invitation's link" with scenarios, test_tabs {
  play(() => {
    since = checkpoint()
    _ = signed_in("admin").send(Server.people.invite("Bia", "bia@example.com", :delegate))
    tab = open_tab("/reset#{mailed_code("bia", since)}")
    for language in ["Português", "English"] { tab.click(language) }
    tab.type("Password", "a-password")
    tab.click("Set password")
    expect tab.is_visible("Your password has been set.")
  })
}

test "changing the language keeps the rest of the address" with scenarios, test_tabs {
  play(() => {
    tab = graded_city().admin.open_tab("/manage")
    tab.click("Districts and grades")
    tab.click("Português")
    expect tab.is_visible("Adicionar região")
  })
}
