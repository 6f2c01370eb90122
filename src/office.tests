import test_tabs { css }
import server/scenarios
import ./helpers/clients { invited, signed_in }
import ./main { play }

test "an administrator moves lunch, and a traveler's open screen follows"
    with scenarios, test_tabs {
  play(() => {
    (tab, anns_tab) = (signed_in("admin").open_tab("/rates"), invited("ann").0.open_tab("/rates"))
    expect not anns_tab.is_visible("Hours and settings")
    tab.click("Hours and settings")
    tab.type("Lunch at", "20:00")
    tab.click("Save")
    expect tab.has_text(css("form"), "Breakfast has to come before lunch, and lunch before dinner.")
    tab.type("Lunch at", "13:15")
    tab.click("Save")
    scenarios.wait(15s)
    expect anns_tab.texts(css(".stats dd")) == ["7:00 AM", "1:15 PM", "7:00 PM"]
  })
}

test "the office's time zone has to be a real one, and says what day it is"
    with scenarios, test_tabs {
  play(() => {
    admin = signed_in("admin")
    tab = admin.open_tab("/rates")
    tab.click("Hours and settings")
    tab.type("Office time zone", "Atlantis")
    tab.click("Save")
    expect tab.has_text(css("form"), "Choose a time zone from the list.")
    expect "{admin.send(Server.office.today())}" == "2027-03-01"
    tab.type("Office time zone", "pago pago")
    tab.click("Pacific/Pago_Pago")
    tab.click("Save")
    expect "{admin.send(Server.office.today())}" == "2027-02-28"
  })
}

test "an approver can't change the policy" with scenarios {
  play(() => {
    change = Edit.of(policy.first_policy, Policy { ..policy.first_policy, currency: "EUR" })
    expect invited("pat", :approver).0.send(Server.office.set_policy(change)) fails e
      and e.kind is :forbidden
  })
}
