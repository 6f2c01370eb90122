import test_tabs { css, open_tab }
import server/scenarios { anonymous }
import ../share/rates { RateChange }
import ./helpers/browser { Detour, make_detour, sign_in_by_form }
import ./helpers/clients { invited, joined, signed_in }
import ./helpers/samples { feb, oslo }
import ./main { play }
import ./office

test "a traveler who signs in sees each destination's rates, and a visitor doesn't"
    with scenarios, test_tabs {
  play(() => {
    _ = signed_in("admin").send(Server.destinations.add(oslo()))
    expect anonymous().send(Server.destinations.list()) fails e and e.kind is :signed_out
    (_, tab) = (joined("ann"), open_tab("/rates"))
    sign_in_by_form(tab, "ann", "a-password")
    expect tab.texts(css("tbody td")) == ["Oslo", "$15.00", "$25.00", "$45.50", "$85.50"]
    open_tab("/rates").click("Sign out")
    expect tab.is_visible("Sign in") and not tab.is_visible("Oslo")
  })
}

test "only an administrator adds a destination, and no two share a name" with scenarios {
  play(() => {
    (admin, (approver, _)) = (signed_in("admin"), invited("pat", :approver))
    expect approver.send(Server.destinations.add(oslo())) fails e and e.kind is :forbidden
    _ = admin.send(Server.destinations.add(oslo()))
    expect admin.send(Server.destinations.add(Destination { ..oslo(), name: " OSLO" })) fails e
      and e.message == "Oslo is already a destination."
  })
}

test "an administrator adds a destination, schedules new rates and retires it"
    with scenarios, test_tabs {
  play(() => {
    tab = signed_in("admin").open_tab("/")
    tab.click("Set up the rates")
    expect tab.is_visible("There are no destinations yet.")
    tab.click("Add a destination")
    tab.type("Name", "Oslo")
    for meal in ["Breakfast", "Lunch", "Dinner"] { tab.type(meal, "10") }
    tab.type("Lunch", "-1")
    tab.click("Save")
    expect tab.is_visible("Enter an amount from 0 to 10,000,000.")
    tab.type("Lunch", "20.25")
    tab.click("Change the rates from a date")
    tab.type("From, change 1", "2027-03-02")
    for meal in ["Breakfast", "Lunch", "Dinner"] { tab.type("{meal}, change 1", "30") }
    tab.click("Save")
    expect tab.is_visible("$40.25") and tab.is_visible("New rates from Mar 2, 2027")

    tab.click("Oslo")
    tab.type("From, change 1", "2027-03-01")
    tab.click("Stop offering it for new trips")
    tab.click("Save")
    expect tab.is_visible("$90.00") and tab.is_visible("Retired")
  })
}

test "a change is refused if it's out of date, or gives one day two sets of rates" with scenarios {
  play(() => {
    admin = signed_in("admin")
    id = admin.send(Server.destinations.add(oslo()))
    later = RateChange { id: 1, starts: admin.send(Server.office.today()), rates: oslo().rates }
    twice = Destination { ..oslo(), changes: [later, RateChange { ..later, id: 2 }] }
    expect admin.send(Server.destinations.change(id, Edit.of(oslo(), twice))) fails e
      and e.message == "Another change starts on that date."

    _ = admin.send(Server.destinations.change(id, Edit.of(oslo(), Destination {
      ..oslo(),
      name: "Bergen",
    })))

    stale = Edit.of(oslo(), Destination { ..oslo(), name: "Tromsø" })
    expect admin.send(Server.destinations.change(id, stale)) fails e
      and e.code == "changed_elsewhere"
  })
}

test "new rates can't start in a year that was typed short" with scenarios {
  play(() => {
    admin = signed_in("admin")
    var later = RateChange { id: 1, starts: feb(1), rates: oslo().rates }
    later.starts.year = 28
    mistyped = Destination { ..oslo(), changes: [later] }
    expect admin.send(Server.destinations.add(mistyped)) fails e
      and e.message == "Enter all four digits of the year."
    id = admin.send(Server.destinations.add(oslo()))
    expect admin.send(Server.destinations.change(id, Edit.of(oslo(), mistyped))) fails e
      and e.message == "Enter all four digits of the year."
  })
}

test "half-entered rates are still there after a detour" with scenarios, test_tabs {
  set_time_limit(2m)
  (detour, is_new) = (each(Detour.reload, Detour.link_and_back), each(true, false))
  play(() => {
    admin = signed_in("admin")
    id: Text = if is_new { "new" } else { admin.send(Server.destinations.add(oslo())) }
    tab = admin.open_tab("/rates/{id}")
    tab.type("Name", "Bergen")
    for meal in ["Breakfast", "Lunch", "Dinner"] { tab.type(meal, "10") }
    tab.click("Change the rates from a date")
    tab.type("From, change 1", "2027-03-01")
    for meal in ["Breakfast", "Lunch", "Dinner"] { tab.type("{meal}, change 1", "30") }
    make_detour(tab, detour)
    tab.click("Save")
    expect tab.texts(css("tbody td")) == ["Bergen", "$30.00", "$30.00", "$30.00", "$90.00"]
  })
}
