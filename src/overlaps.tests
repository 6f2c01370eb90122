// The card of overlapping trips, through the page.
import test_tabs { BrowserTab, css }
import server/scenarios { TestClient }
import ./company { Company }
import ./corrections {
  accepted_audit, change_to, correct, day_in, discard_it, meal_on, on, submit_correction,
}
import ./entry { Entry }
import ./main { play }
import ./review { approve, question }
import ./submitting { seen_by, submitted }
import ./trips

with scenarios

fn card(tab: BrowserTab) -> List<Text> {
  lines = tab.texts(css(".overlaps td")).chunks(5).map(row => row.join(" | "))
  expect tab.screen().contains("Overlapping trips") == not lines.is_empty()
  lines
}

fn card_at(tab: BrowserTab, address: Str) -> List<Text> {
  tab.visit(address)
  card(tab)
}

fn evening(firm: Company) -> Entry { firm.to_oslo("Evening", on(2, 18), on(3, 8)) }

fn withdraw(traveler: TestClient, id: Str) {
  traveler.send(Server.submitting.withdraw(seen_by(traveler, id)))
}

fn delete(traveler: TestClient, id: Str) {
  traveler.send(Server.submitting.delete(seen_by(traveler, id)))
}

const audit_line = "Audit | Feb 2, 2026, 6:00 AM | Feb 2, 2026, 10:00 PM | Accepted | $85.50"

fn evening_line(status: Str) -> Text {
  "Evening | Feb 2, 2026, 6:00 PM | Feb 3, 2026, 8:00 AM | {status} | $15.00"
}

test "an approver goes from a claim to the one that it overlaps, and sees its status change"
    with test_tabs {
  set_time_limit(2m)
  play(() => {
    (firm, audit) = accepted_audit()
    id = submitted(firm.ann, evening(firm))
    tab = firm.pat.open_tab("/claims/{id}")
    expect card(tab) == [audit_line]
    tab.click("Audit")
    expect tab.is_visible("Reference {audit}") and card(tab) == [evening_line("Waiting")]
    tab.click("Evening")
    tab.click("Breakfast on Tue, Feb 3")
    tab.type("Question about Breakfast on Tue, Feb 3", "Wasn't this provided?")
    tab.click("Return with 1 question")
    tab.click("Audit")
    expect card(tab) == [evening_line("Returned")]
  })
}

test "an approver's card has a trip as it was last submitted, and no draft" with test_tabs {
  set_time_limit(2m)
  play(() => {
    (firm, audit) = accepted_audit()
    id = firm.ann.send(Server.trips.add(evening(firm)))
    tab = firm.pat.open_tab("/claims/{audit}")
    expect card(tab).is_empty()
    submitting.send_in(firm.ann, id)
    question(firm.pat, id, [meal_on(3, :breakfast)])
    change_to(firm.ann, id, day_in(firm.riga, "Interview", date: 9))
    expect card_at(tab, "/claims/{audit}") == [evening_line("Returned")]
    correct(firm.ann, audit)
    expect card_at(tab, "/claims/{id}") == [audit_line]
    delete(firm.ann, id)
    expect card_at(tab, "/claims/{audit}").is_empty()
  })
}

test "an approver isn't told that a withdrawn trip was deleted" with test_tabs {
  set_time_limit(2m)
  play(() => {
    (firm, audit) = accepted_audit()
    id = submitted(firm.ann, evening(firm))
    withdraw(firm.ann, id)
    tab = firm.pat.open_tab("/claims/{audit}")
    expect card(tab) == [evening_line("Withdrawn")]
    delete(firm.ann, id)
    expect card_at(tab, "/claims/{audit}") == [evening_line("Withdrawn")]
  })
}
