import test_tabs { css, open_tab }
import server/scenarios { Checkpoint, anonymous, checkpoint }
import ./main { play }
import ./test_helpers/accounts { joined, sign_in_by_form }
import ./test_helpers/mailbox { recipients }

test "signing in takes the right password, which its owner can change" with scenarios, test_tabs {
  play(() => {
    (_, tab) = (joined("ann"), open_tab("/sign-in"))
    sign_in_by_form(tab, "ann", "a-wrong-one")
    expect tab.is_visible("Those details don't match an account.")
    sign_in_by_form(tab, "ann", "a-password")
    tab.visit("/account")
    tab.type("Current password", "a-password")
    tab.type("New password", "another-password")
    tab.click("Change password")
    expect tab.is_visible("Your password has been changed.")
  })
}

test "the sign-in form offers no way to join" with scenarios, test_tabs {
  play(() => {
    tab = open_tab("/sign-in")
    expect tab.texts(css(".sign-in button")) == ["Sign in"]
    expect tab.texts(css(".sign-in a")) == ["Forgot your password?"]
  })
}

test "a request to join is refused, with or without a code, and sends no mail" with scenarios {
  play(() => {
    (since, code): (Checkpoint, Text?) = (checkpoint(), each(none, some("k7qm-2x9d-ht4b")))
    reply = anonymous().post_call(Server.account.join("Leo", "leo@example.com", "a-password", code))
    expect reply.status() == 403 and reply.contains("You need an invitation to join.")
    expect recipients(since).is_empty()
    expect anonymous().send(Server.account.sign_in("leo@example.com", "a-password")) fails _
  })
}
