// Follows the example in README.md, step by step.
import test_tabs { css, open_tab }
import server/scenarios { checkpoint }
import ./helpers/approvers { sheet_rows }
import ./helpers/browser { sign_in_by_form }
import ./helpers/clients { mailed_code, signed_in }
import ./main { play }

test "a trip goes from an empty server to its row on the payroll" with scenarios, test_tabs {
  set_time_limit(2m)
  play(() => {
    (tab, since) = (open_tab("/"), checkpoint())
    sign_in_by_form(tab, "admin", "a-password")

    tab.click("Rates")
    tab.click("Add a destination")
    tab.type("Name", "Oslo")
    for (meal, rate) in [("Breakfast", "15"), ("Lunch", "25"), ("Dinner", "45.50")] {
      tab.type(meal, rate)
    }

    tab.click("Save")
    expect tab.texts(css(".stats dd")) == ["7:00 AM", "12:30 PM", "7:00 PM"]

    tab.click("People")
    tab.click("Invite someone")
    tab.type("Their name", "Pat")
    tab.type("Their email", "pat@example.com")
    tab.type("Their role", "Approver")
    tab.click("Invite")

    tab.click("My trips")
    tab.click("New trip")
    tab.type("What was the trip for?", "Audit")
    for date in ["Left on", "Arrived on, stop 1", "Returned on"] { tab.type(date, "2026-02-02") }
    for hour in ["Left at", "Arrived at, stop 1"] { tab.type(hour, "06:00") }
    tab.type("Stop 1", "Oslo")
    tab.click(css("[role=option]"))
    tab.type("Returned at", "22:00")
    tab.click("Lay out the meals")
    expect tab.texts(css(".total")) == ["$85.50"]

    tab.click("Dinner on Mon, Feb 2")
    expect tab.texts(css(".total")) == ["$40.00"]
    tab.click("Submit for approval")

    tab.visit("/reset#{mailed_code("pat", since)}")
    tab.type("Password", "a-password")
    tab.click("Set password")
    tab.click("Sign in with it")
    sign_in_by_form(tab, "pat", "a-password")

    tab.click(css("nav a[href='/claims']"))
    tab.click("Audit")
    tab.click("Accept the claim")

    tab.click("Payroll")
    expect tab.texts(css(".stats dd")) == ["$40.00", "1", "1"]
    expect tab.texts(css("tbody a, .amount")) == ["Audit", "$40.00"]
    expect sheet_rows(signed_in("pat"), "2027-03").map(row => row.split(',').list()[..7].join(","))
      == ["Admin,admin@example.com,Audit,2027-03-01,Pat,40.00,USD"]
  })
}
