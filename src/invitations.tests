// An invitation lasts only as long as whoever sent it is an administrator.
import test_tabs { css }
import server/scenarios { TestClient, anonymous, checkpoint }
import ./account { mailed_code, signed_in }
import ./main { play }
import ./people { invited }
import ./reset
import ./roles { Role }

with scenarios

// Returns the code in the link that they're mailed.
fn invite(sender: TestClient, name: Str, role: Role) -> Text {
  since = checkpoint()
  sender.send(Server.people.invite(name, "{name}@example.com", role))
  mailed_code(name, since)
}

fn can_join(code: Str) -> Bool {
  anonymous().send(Server.reset.set_password(code, "a-password")) catch refusal {
    expect refusal.code == "bad_code"
    return false
  }

  true
}

fn names_listed(admin: TestClient) -> List<Text> {
  admin.send(Server.people.list()).map(person => copy person.name).sorted()
}

test "disabling or demoting an administrator ends the invitations that they sent last, for good"
    with test_tabs {
  set_time_limit(2m)
  (removal, restoral) = each(("Disable", "Enable"), ("Make approver", "Make administrator"))
  play(() => {
    (admin, (eve, _)) = (signed_in("admin"), invited("eve", :admin))
    expect can_join(invite(eve, "cy", :traveler))
    (for_di, _) = (invite(eve, "di", :admin), invite(eve, "ed", :traveler))
    for_ed = invite(admin, "ed", :traveler)

    tab = admin.open_tab("/people")
    for choice in [removal, restoral] {
      tab.click("Change eve@example.com")
      tab.click(choice)
      expect not can_join(for_di)
      expect not tab.has_text(css("table"), "di@example.com")
      expect names_listed(admin) == ["Admin", "cy", "ed", "eve"]
    }

    expect can_join(invite(admin, "di", :traveler)) and can_join(for_ed)
    for name in ["cy", "di", "ed"] {
      me = signed_in(name).send(Server.account.me())
      expect me.name == name and not me.is_admin
    }
  })
}
