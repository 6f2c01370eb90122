import test_tabs { css, open_tab }
import server/scenarios { anonymous, checkpoint, wait }
import ./helpers/browser { sign_in_by_form }
import ./helpers/clients { joined, mailed_code, signed_in }
import ./main { play }
import ./people

test "signing in takes the right password, which its owner can change" with scenarios, test_tabs {
  play(() => {
    (_, tab) = (joined("ann"), open_tab("/"))
    sign_in_by_form(tab, "ann", "a-wrong-one")
    expect tab.is_visible("Those details don't match an account.")
    sign_in_by_form(tab, "ann", "a-password")
    tab.visit("/account")
    tab.type("Current password", "a-password")
    tab.type("New password", "another-password")
    tab.click("Change password")
    expect tab.is_visible("Your password has been changed.")
  })
}

test "a visitor can't join, and gets in once an administrator invites them"
    with scenarios, test_tabs {
  play(() => {
    (admin, tab, since) = (signed_in("admin"), open_tab("/"), checkpoint())
    for code in [none, some("123456")] {
      joining = Server.account.join("ann", "ann@example.com", "a-password", code)
      expect anonymous().send(joining) fails e and e.kind is :forbidden
    }

    wait(1m)
    expect anonymous().send(Server.account.sign_in("ann@example.com", "a-password")) fails _
    expect since.outgoing_calls("MAIL ann@example.com").is_empty()
    expect admin.send(Server.people.list()).map(person => person.email) == ["admin@example.com"]
    expect tab.texts(css("button")) == ["Sign in"]
    expect tab.is_visible("If you have no account, ask an administrator for an invitation.")

    admin.send(Server.people.invite("ann", "ann@example.com", :traveler))
    tab.visit("/reset#{mailed_code("ann", since)}")
    tab.type("Password", "a-password")
    tab.click("Set password")
    tab.click("Sign in with it")
    sign_in_by_form(tab, "ann", "a-password")
    expect tab.is_visible("No trips yet")
  })
}
