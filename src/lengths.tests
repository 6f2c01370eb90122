// A limit on what someone types counts characters, and "é" is two bytes.
import test_tabs
import server/scenarios
import ./destinations
import ./helpers/company
import ./helpers/scenes { accepted_audit }
import ./helpers/travelers { enter, start_correction }
import ./main { play }
import ./my_trips

with scenarios, test_tabs

test "a trip's name is up to 100 characters" {
  length = each(100, 101)
  play(() => {
    firm = company.set_up()
    tab = firm.ann.open_tab("/trips/{enter(firm.ann, firm.audit())}/edit")
    tab.type("What was the trip for?", "é".repeat(length))
    tab.click("Save")
    expect tab.is_visible("Say what the trip was for, in up to 100 characters.") == (length > 100)
    saved = firm.ann.send(Server.my_trips.list())[0].purpose
    expect saved == if length > 100 { "Audit" } else { "é".repeat(length) }
  })
}

test "a destination's name is up to 60 characters" {
  length = each(60, 61)
  play(() => {
    firm = company.set_up()
    tab = firm.admin.open_tab("/rates/{firm.oslo}")
    tab.type("Name", "é".repeat(length))
    tab.click("Save")
    expect tab.is_visible("Enter a name of up to 60 characters.") == (length > 60)
    saved = firm.admin.send(Server.destinations.one(firm.oslo)).name
    expect saved == if length > 60 { "Oslo" } else { "é".repeat(length) }
  })
}

test "a correction's reason is up to 500 characters" {
  length = each(500, 501)
  play(() => {
    (firm, audit) = accepted_audit()
    start_correction(firm.ann, audit)
    tab = firm.ann.open_tab("/trips/{audit}")
    tab.type("Reason for the correction", "é".repeat(length))
    tab.click("Save reason")
    expect tab.is_visible("Keep it to 500 characters.") == (length > 500)
    saved = firm.ann.send(Server.my_trips.one(audit)).amendment?.reason
    expect saved == if length > 500 { "" } else { "é".repeat(length) }
  })
}
