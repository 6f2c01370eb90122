import test_tabs { css }
import server/scenarios { anonymous }
import ./allowance { at }
import ./company { Company }
import ./main { play }
import ./review { approve }
import ./submitting { submitted }

with scenarios

// Ann has two accepted claims and one that's waiting, and Pat has one that's accepted.
fn busy_month() -> Company {
  firm = company.set_up()
  approve(firm.pat, submitted(firm.ann, firm.audit()))
  approve(firm.admin, submitted(firm.pat, firm.to_oslo("=Board", at(5, 18), at(5, 22))))
  approve(firm.pat, submitted(firm.ann, firm.to_oslo("Visit", at(9, 6), at(9, 14))))
  _ = submitted(firm.ann, firm.to_oslo("Fair", at(13, 9), at(13, 14)))
  firm
}

test "the payroll adds up each person's claims in the month that they were accepted"
    with test_tabs {
  set_time_limit(2m)
  play(() => {
    tab = busy_month().pat.open_tab("/payroll")
    expect tab.is_visible("Payroll for March 2027")
    expect tab.texts(css(".stats dd")) == ["$236.25", "3", "2"]
    expect tab.texts(css("tbody strong, .amount"))
      == ["$190.75", "$150.75", "$40.00", "$45.50", "$45.50"]
    expect tab.attribute("Download CSV", "href") == "/payroll/2027-03/sheet"
    tab.click("February")
    expect tab.is_visible("Payroll for February 2027")
      and tab.texts(css(".stats dd")) == ["$0.00", "0", "0"]
    tab.visit("/payroll?month=2027-04")
    expect tab.is_visible("No claims were accepted in this month.")
  })
}

test "the sheet has the same claims, runs no formula, and is only for approvers" {
  play(() => {
    firm = busy_month()
    expect firm.pat.get("/payroll/2027-03/sheet").body.replace(`"`, "").lines()[1..] == [
      "ann,ann@example.com,Audit,2027-03-01,pat,150.75,USD",
      "pat,pat@example.com,'=Board,2027-03-01,Admin,45.50,USD",
      "ann,ann@example.com,Visit,2027-03-01,pat,40.00,USD",
    ]
    expect firm.ann.get("/payroll/2027-03/sheet").status() == 403
    expect anonymous().get("/payroll/2027-03/sheet").status() == 401
    expect firm.ann.send(Server.payroll.for_month(none)) fails e and e.kind is :forbidden
  })
}
