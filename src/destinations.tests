import test_tabs { css, open_tab }
import server/scenarios { anonymous }
import ../share/rates { Rates }
import ./account { join_by_form, signed_in }
import ./main { play }
import ./people { invited }

fn oslo() -> Destination {
  Destination { name: "Oslo", rates: Rates { breakfast: 15, lunch: 25, dinner: 45.50 } }
}

test "a traveler who joins sees each destination's rates, and a visitor doesn't"
    with scenarios, test_tabs {
  play(() => {
    _ = signed_in("admin").send(Server.destinations.add(oslo()))
    expect anonymous().send(Server.destinations.list()) fails e and e.kind is :signed_out
    tab = open_tab("/")
    join_by_form(tab, "ann")
    expect tab.texts(css("tbody td")) == ["Oslo", "$15.00", "$25.00", "$45.50", "$85.50"]
    open_tab("/").click("Sign out")
    expect tab.is_visible("Sign in") and not tab.is_visible("Oslo")
  })
}

test "only an administrator adds a destination, and no two share a name" with scenarios {
  play(() => {
    (admin, (approver, _)) = (signed_in("admin"), invited("pat", :approver))
    expect approver.send(Server.destinations.add(oslo())) fails e and e.kind is :forbidden
    _ = admin.send(Server.destinations.add(oslo()))
    expect admin.send(Server.destinations.add(Destination { ..oslo(), name: " OSLO" })) fails e
      and e.message == "Oslo is already a destination."
  })
}
