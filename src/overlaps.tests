// The card of overlapping trips, through the page.
import test_tabs { BrowserTab, css }
import server/scenarios
import ../share/meals { clock_time }
import ./helpers/approvers { approve, question }
import ./helpers/browser { rows_of }
import ./helpers/clients { joined }
import ./helpers/company { Company }
import ./helpers/samples { audit_dinner, day_in, feb_at, feb_meal }
import ./helpers/scenes { accepted_audit }
import ./helpers/travelers {
  change_to, delete_trip, discard_correction, enter, mark, send_in, start_correction,
  submit_corrected_mark, submit_correction, submitted, trip_total, withdraw_claim,
}
import ./main { play }
import ./my_trips

with scenarios

fn card(tab: BrowserTab) -> List<Text> {
  lines = rows_of(tab, ".overlaps td", 5)
  expect tab.screen().contains("Overlapping trips") == not lines.is_empty()
  lines
}

fn card_at(tab: BrowserTab, address: Str) -> List<Text> {
  tab.visit(address)
  card(tab)
}

// Ann's screen for a trip and Pat's have the same card, which this returns.
fn card_on_both(firm: Company, id: Str) -> List<Text> {
  lines = card(firm.ann.open_tab("/trips/{id}"))
  expect card(firm.pat.open_tab("/claims/{id}")) == lines
  lines
}

const audit_line = "Audit | Feb 2, 2026, 6:00 AM | Feb 2, 2026, 10:00 PM | Accepted | $85.50"

fn evening_line(status: Str) -> Text {
  "Evening | Feb 2, 2026, 6:00 PM | Feb 3, 2026, 8:00 AM | {status} | $15.00"
}

test "an approver goes from a claim to the one that it overlaps, and sees its status change"
    with test_tabs {
  set_time_limit(2m)
  play(() => {
    (firm, audit) = accepted_audit()
    id = submitted(firm.ann, firm.evening())
    tab = firm.pat.open_tab("/claims/{id}")
    expect card(tab) == [audit_line]
    tab.click("Audit")
    expect tab.is_visible("Reference {audit}") and card(tab) == [evening_line("Waiting")]
    tab.click("Evening")
    tab.click("Breakfast on Tue, Feb 3")
    tab.type("Question about Breakfast on Tue, Feb 3", "Wasn't this provided?")
    tab.click("Return with 1 question")
    tab.click("Audit")
    expect card(tab) == [evening_line("Returned")]
  })
}

test "an approver's card has a trip as it was last submitted, and no draft" with test_tabs {
  set_time_limit(2m)
  play(() => {
    (firm, audit) = accepted_audit()
    id = enter(firm.ann, firm.evening())
    tab = firm.pat.open_tab("/claims/{audit}")
    expect card(tab).is_empty()
    send_in(firm.ann, id)
    question(firm.pat, id, [feb_meal(3, :breakfast)])
    change_to(firm.ann, id, day_in(firm.riga, "Interview", day: 9))
    expect card_at(tab, "/claims/{audit}") == [evening_line("Returned")]
    start_correction(firm.ann, audit)
    expect card_at(tab, "/claims/{id}") == [audit_line]
    delete_trip(firm.ann, id)
    expect card_at(tab, "/claims/{audit}").is_empty()
  })
}

test "an approver isn't told that a withdrawn trip was deleted" with test_tabs {
  set_time_limit(2m)
  play(() => {
    (firm, audit) = accepted_audit()
    id = submitted(firm.ann, firm.evening())
    withdraw_claim(firm.ann, id)
    tab = firm.pat.open_tab("/claims/{audit}")
    expect card(tab) == [evening_line("Withdrawn")]
    delete_trip(firm.ann, id)
    expect card_at(tab, "/claims/{audit}") == [evening_line("Withdrawn")]
  })
}

test "a draft and an accepted trip list each other, until the draft is deleted" with test_tabs {
  set_time_limit(2m)
  play(() => {
    (firm, audit) = accepted_audit()
    id = enter(firm.ann, firm.evening())
    tab = firm.ann.open_tab("/trips/{id}")
    expect card(tab) == [audit_line]
    tab.click("Audit")
    expect tab.is_visible("Reference {audit}") and card(tab) == [evening_line("Draft")]
    delete_trip(firm.ann, id)
    expect card_at(tab, "/trips/{audit}").is_empty()
  })
}

test "leaving on the minute of a return isn't an overlap, and nor is someone else's trip"
    with test_tabs {
  set_time_limit(2m)
  play(() => {
    (firm, _) = accepted_audit()
    id = enter(firm.ann, firm.to_oslo("Late", feb_at(2, 22), feb_at(3, 8)))
    tab = firm.ann.open_tab("/trips/{id}")
    expect card(tab).is_empty() and trip_total(firm.ann, id) == 15
    change_to(firm.ann, id, firm.to_oslo("Late", feb_at(2, 21, 59), feb_at(3, 8)))
    expect card_at(tab, "/trips/{id}") == [audit_line] and trip_total(firm.ann, id) == 15

    bo = joined("bo")
    bos = submitted(bo, day_in(firm.oslo, "Visit"))
    expect card(bo.open_tab("/trips/{bos}")).is_empty()
    expect card(firm.pat.open_tab("/claims/{bos}")).is_empty()
  })
}

test "lines go by departure, and trips that only overlap a third don't list each other"
    with test_tabs {
  set_time_limit(2m)
  play(() => {
    (firm, _) = accepted_audit()
    fair = submitted(firm.ann, day_in(firm.oslo, "Fair", day: 3))
    tour = submitted(firm.ann, firm.to_oslo("Tour", feb_at(1, 18), feb_at(4, 8)))
    expect card_on_both(firm, tour)
      == [audit_line, "Fair | Feb 3, 2026, 6:00 AM | Feb 3, 2026, 10:00 PM | Waiting | $85.50"]
    expect card_on_both(firm, fair)
      == ["Tour | Feb 1, 2026, 6:00 PM | Feb 4, 2026, 8:00 AM | Waiting | $60.50"]
  })
}

test "a correction is a line of its own, and each version has its own card" with test_tabs {
  set_time_limit(2m)
  play(() => {
    (firm, audit) = accepted_audit()
    fair = submitted(firm.ann, firm.to_oslo("Fair", feb_at(3, 12), feb_at(3, 22)))
    submit_correction(firm.ann, audit, firm.to_oslo("Audit", feb_at(2, 6), feb_at(3, 13)))
    longer = "Feb 2, 2026, 6:00 AM | Feb 3, 2026, 1:00 PM"
    correction_line: Text = "Audit Correction | {longer} | Waiting | $100.50"
    expect card_on_both(firm, fair) == [correction_line]

    supper = enter(firm.ann, firm.to_oslo("Supper", feb_at(2, 18), feb_at(2, 21)))
    tab = firm.ann.open_tab("/trips/{supper}")
    expect card(tab) == [audit_line, correction_line]
    tab.click(css(".overlaps tr:first-child a"))
    expect tab.texts(css(".total")) == ["$85.50"]
    tab.back()
    tab.click(css(".overlaps tr:last-child a"))
    expect tab.texts(css(".total")) == ["$100.50"]

    approve(firm.pat, audit)
    expect card_at(tab, "/trips/{supper}") == ["Audit | {longer} | Accepted | $100.50"]
    supper_line = "Supper | Feb 2, 2026, 6:00 PM | Feb 2, 2026, 9:00 PM | Draft | $0.00"
    fair_line = "Fair | Feb 3, 2026, 12:00 PM | Feb 3, 2026, 10:00 PM | Waiting | $70.50"
    expect card_at(tab, "/trips/{audit}?version=1") == [supper_line]
    expect card_at(tab, "/trips/{audit}?version=2") == [supper_line, fair_line]
    pats_tab = firm.pat.open_tab("/claims/{audit}?version=1")
    expect card(pats_tab).is_empty()
    expect card_at(pats_tab, "/claims/{audit}?version=2") == [fair_line]
  })
}

test "trips overlap if they list the same meal, though their times are apart" with test_tabs {
  set_time_limit(2m)
  play(() => {
    (firm, _) = accepted_audit()
    dawn = submitted(firm.ann, firm.to_oslo("Dawn", feb_at(5, 6), feb_at(5, 7, 30)))
    firm.change_policy(it => { it.hours.breakfast = clock_time(8, 0) })
    id = enter(firm.ann, firm.to_oslo("Morning", feb_at(5, 7, 45), feb_at(5, 13)))
    tab = firm.ann.open_tab("/trips/{id}")
    expect tab.texts(css(".total, .sums dt")) == ["$25.00", "Away for 2 meals", "1 on another trip"]
    expect card(tab) == ["Dawn | Feb 5, 2026, 6:00 AM | Feb 5, 2026, 7:30 AM | Waiting | $15.00"]
    expect card_at(tab, "/trips/{dawn}")
      == ["Morning | Feb 5, 2026, 7:45 AM | Feb 5, 2026, 1:00 PM | Draft | $25.00"]
  })
}

test "a traveler sees a returned correction as they've changed it, until it's discarded"
    with test_tabs {
  set_time_limit(2m)
  play(() => {
    (firm, audit) = accepted_audit()
    id = submitted(firm.ann, firm.evening())
    submit_correction(firm.ann, audit, day_in(firm.oslo, "Stocktake"))
    question(firm.pat, audit, [feb_meal(2, :lunch)])
    change_to(firm.ann, audit, firm.to_oslo("Count", feb_at(2, 5), feb_at(2, 18, 30)))

    // The accepted version takes no meals from its own correction.
    expect card(firm.ann.open_tab("/trips/{id}")) == [
      "Count Correction | Feb 2, 2026, 5:00 AM | Feb 2, 2026, 6:30 PM | Returned | $40.00",
      audit_line,
    ]
    expect card(firm.pat.open_tab("/claims/{id}")) == [
      audit_line,
      "Stocktake Correction | Feb 2, 2026, 6:00 AM | Feb 2, 2026, 10:00 PM | Returned | $85.50",
    ]
    discard_correction(firm.ann, audit)
    expect card_on_both(firm, id) == [audit_line]
  })
}

test "a correction's line leaves out a meal that another trip also said was provided" {
  play(() => {
    (firm, audit) = accepted_audit()
    submit_corrected_mark(firm.ann, audit, audit_dinner)
    approve(firm.pat, audit)
    id = enter(firm.ann, firm.evening())
    mark(firm.ann, id, audit_dinner)
    send_in(firm.ann, id)
    start_correction(firm.ann, audit)
    mark(firm.ann, audit, audit_dinner, is_provided: false)
    lines = firm.ann.send(Server.my_trips.one(id)).overlapping
    expect lines.map(line => (line.status, line.total)) == [(:accepted, 40), (:draft, 40)]
  })
}

test "a long card has a second page, and lines that leave together go by reference" with test_tabs {
  set_time_limit(2m)
  play(() => {
    (firm, audit) = accepted_audit()
    for n in reverse 1..=27 { _ = enter(firm.ann, day_in(firm.oslo, "Copy {n}")) }

    (tab, names) = (firm.ann.open_tab("/trips/{audit}"), css(".overlaps td a"))
    expect tab.texts(names) == List.filled_by(25, i => "Copy {27 - i}")
    tab.click("Next page")
    expect tab.texts(names) == ["Copy 2", "Copy 1"]
  })
}

test "an unsent question stays with its claim when an approver follows the card" with test_tabs {
  set_time_limit(2m)
  play(() => {
    firm = company.set_up()
    _ = submitted(firm.ann, firm.audit())
    tab = firm.pat.open_tab("/claims/{submitted(firm.ann, firm.evening())}")
    tab.click("Dinner on Mon, Feb 2")
    tab.type("Question about Dinner on Mon, Feb 2", "Is this the audit's?")
    tab.click("Audit")
    expect not tab.is_visible("Return with 1 question")
    tab.click("Accept the claim")
    tab.click("Evening")
    expect card(tab) == [audit_line]
    expect tab.value("Question about Dinner on Mon, Feb 2") == "Is this the audit's?"
  })
}
