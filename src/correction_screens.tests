// Corrections, through the page.
import test_tabs { BrowserTab, css }
import server/scenarios
import ./entry { Entry }
import ./helpers/approvers { approve, question }
import ./helpers/browser { rows_of }
import ./helpers/samples { audit_dinner, day_in, feb_at, feb_meal, stop }
import ./helpers/scenes { accepted_audit, corrected_to_nothing }
import ./helpers/travelers { change_to, start_correction, submit_corrected_mark, submit_correction }
import ./main { play }

with scenarios

fn changes(tab: BrowserTab) -> List<Text> { rows_of(tab, ".changes td", 3) }

// The total, the total that was accepted before, and the difference.
fn figures(tab: BrowserTab) -> List<Text> { tab.texts(css(".total, .difference dd")) }

test "a traveler corrects a dinner, gives a reason, and can then read both versions"
    with test_tabs {
  set_time_limit(2m)
  play(() => {
    (firm, audit) = accepted_audit()
    tab = firm.ann.open_tab("/trips/{audit}?version=1")
    expect tab.is_visible("Reference {audit}") and tab.is_disabled("Dinner on Mon, Feb 2")
    tab.click("Correct this claim")
    expect tab.is_visible("Nothing has changed yet.") and not tab.is_visible("Delete")
    tab.click("Dinner on Mon, Feb 2")
    expect figures(tab) == ["$40.00", "$85.50", "-$45.50"]
    expect changes(tab) == ["Dinner on Feb 2, 2026 | $45.50 Oslo | Provided Oslo"]
    expect tab.is_disabled("Submit for approval")
      and tab.is_visible("Give a reason for the correction.")
    tab.type("Reason for the correction", "The host paid.")
    expect tab.is_visible("Save your reason first.")
    tab.click("Save reason")
    tab.click("Submit for approval")
    expect tab.is_visible("Reason: The host paid.") and tab.is_disabled("Dinner on Mon, Feb 2")
    expect not tab.is_visible("Discard") and not tab.is_visible("Correct this claim")

    approve(firm.pat, audit)
    tab.reload()
    expect tab.is_visible("Version 2 of 2") and figures(tab) == ["$40.00", "$85.50", "-$45.50"]
    expect tab.texts(css(".versions .number")) == ["$85.50", "$40.00"]
    expect tab.is_visible("Correct this claim")
    tab.click("Version 1")
    expect figures(tab) == ["$85.50"] and not tab.is_visible("Correct this claim")
  })
}

test "a correction shows each part of the itinerary that changed, and each meal" with test_tabs {
  play(() => {
    (firm, audit) = accepted_audit()
    start_correction(firm.ann, audit)
    stops = [stop(5, firm.oslo, feb_at(2, 6)), stop(6, firm.riga, feb_at(2, 17))]
    change_to(firm.ann, audit, Entry {
      purpose: "Stocktake",
      left: feb_at(2, 5),
      stops,
      returned: feb_at(3, 8),
    })

    tab = firm.ann.open_tab("/trips/{audit}")
    expect changes(tab) == [
      "Trip | Audit | Stocktake",
      "Left | Feb 2, 2026, 6:00 AM | Feb 2, 2026, 5:00 AM",
      "Stop 2 | No stop | Feb 2, 2026, 5:00 PM Riga",
      "Returned | Feb 2, 2026, 10:00 PM | Feb 3, 2026, 8:00 AM",
      "Dinner on Feb 2, 2026 | $45.50 Oslo | $20.25 Riga",
      "Breakfast on Feb 3, 2026 | Not away | $8.00 Riga",
    ]
    expect figures(tab) == ["$68.25", "$85.50", "-$17.25"]
  })
}

test "the list has the accepted version and its correction's state, until that's discarded"
    with test_tabs {
  set_time_limit(2m)
  play(() => {
    (firm, audit) = accepted_audit()
    submit_correction(firm.ann, audit, day_in(firm.riga, "Stocktake", day: 3))
    (tab, cells) = (firm.ann.open_tab("/"), css("tbody td"))
    expect tab.texts(cells)
      == ["Audit Oslo", "Feb 2, 2026", "Accepted Correction: Waiting", "$85.50"]
    expect tab.texts(css(".stats dd"))
      == ["$0.00", "0 trips", "$0.00", "0 trips", "$85.50", "1 trip"]
    question(firm.pat, audit, [feb_meal(3, :lunch)])
    tab.reload()
    expect tab.texts(cells)[2] == "Accepted Correction: Returned"
    tab.click("Answer the questions about Audit")
    tab.click("Discard")
    tab.click("Discard the correction")
    expect tab.texts(css("h1, .total")) == ["Audit", "$85.50"]
      and tab.is_visible("Correct this claim")
    expect tab.texts(css(".history strong, .history .reason, .history .number"))[4..] == [
      "Correction submitted by ann",
      "My mistake.",
      "$40.25",
      "Returned by pat",
      "Withdrawn by ann",
    ]
    tab.click("My trips")
    expect tab.texts(cells)[2] == "Accepted" and not tab.screen().contains("returned")
  })
}

test "an approver finds a correction with its difference, reads what changed, and accepts it"
    with test_tabs {
  set_time_limit(2m)
  play(() => {
    (firm, audit) = accepted_audit()
    submit_corrected_mark(firm.ann, audit, audit_dinner)
    (tab, cells) = (firm.pat.open_tab("/claims?show=accepted"), css("tbody .badge, tbody strong"))
    expect tab.texts(cells) == ["$85.50"]
    tab.click("Audit")
    expect figures(tab) == ["$85.50"] and not tab.screen().contains("Accept the")
    tab.visit("/claims")
    expect tab.texts(cells) == ["Correction, difference -$45.50", "$40.00"]
    tab.click("Audit")
    expect tab.is_visible("Reason: My mistake.") and tab.is_visible("Reference {audit}")
    expect changes(tab) == ["Dinner on Feb 2, 2026 Ask about it | $45.50 Oslo | Provided Oslo"]
    expect figures(tab) == ["$40.00", "$85.50", "-$45.50"]
    tab.click("Accept the correction")
    expect tab.is_visible("Version 2 of 2")
    tab.visit("/claims?show=accepted")
    expect tab.texts(cells) == ["Correction, difference -$45.50", "$40.00"]

    submit_corrected_mark(firm.ann, audit, audit_dinner, is_provided: false)
    approve(firm.pat, audit)
    tab.visit("/payroll")
    expect tab.texts(css("tbody strong, .amount")) == ["$0.00", "-$45.50", "$45.50"]
    expect tab.texts(css(".stats dd")) == ["$0.00", "2", "1"]
    tab.click("March")
    tab.click("Audit")
    expect tab.is_visible("Version 1 of 3") and figures(tab) == ["$85.50"]
    expect tab.texts(css(".versions .number")) == ["$85.50", "$40.00", "$85.50"]
  })
}

test "an approver questions a meal that a correction drops, and the traveler answers"
    with test_tabs {
  set_time_limit(2m)
  play(() => {
    (firm, audit) = accepted_audit()
    submit_correction(firm.ann, audit, firm.to_oslo("Audit", feb_at(3, 8), feb_at(3, 9)))
    (tab, dinner) = (firm.pat.open_tab("/claims/{audit}"), "Dinner on Mon, Feb 2")
    expect figures(tab) == ["$0.00", "$85.50", "-$85.50"]
    tab.click("Ask about {dinner}")
    expect tab.attribute("Ask about {dinner}", "aria-pressed") == "true"
    tab.type("Question about {dinner}", "Weren't you there?")
    tab.click("Return with 1 question")

    anns_tab = firm.ann.open_tab("/trips/{audit}")
    expect anns_tab.is_visible("Needs an answer")
      and anns_tab.value("Reason for the correction") == "My mistake."
    anns_tab.type("Answer about {dinner}", "It was called off.")
    anns_tab.click("Save answer about {dinner}")
    anns_tab.click("Submit for approval")
    tab.reload()
    expect tab.texts(css(".message p")) == ["Weren't you there?", "It was called off."]
  })
}

test "a traveler's sum and the month's may be negative, and nothing is carried forward"
    with test_tabs {
  set_time_limit(2m)
  play(() => {
    tab = corrected_to_nothing().pat.open_tab("/payroll")
    expect tab.texts(css("tbody strong, .amount")) == ["-$85.50", "-$85.50", "$40.25", "$40.25"]
    expect tab.texts(css(".stats dd")) == ["-$45.25", "2", "2"]
    tab.visit("/payroll?month=2027-05")
    expect tab.texts(css(".stats dd")) == ["$0.00", "0", "0"]
  })
}

// Ann has moved Audit's departure to 05:00, and marked its dinner as provided.
fn earlier_and_hosted() -> BrowserTab {
  (firm, audit) = accepted_audit()
  start_correction(firm.ann, audit)
  change_to(firm.ann, audit, Entry { ..firm.audit(), left: feb_at(2, 5) })
  tab = firm.ann.open_tab("/trips/{audit}")
  tab.click("Dinner on Mon, Feb 2")
  tab
}

test "a provided meal and a difference have the same minus sign" with test_tabs {
  play(() => {
    tab = earlier_and_hosted()
    expect tab.texts(css(".sums dt"))
      == ["Away for 3 meals", "1 provided", "Accepted before", "Difference"]
    expect tab.texts(css(".sums dd")) == ["$85.50", "-$45.50", "$85.50", "-$45.50"]
    expect not tab.screen().contains("Overlapping trips")
  })
}

test "the columns of the two tables of changes line up" with test_tabs {
  set_time_limit(2m)
  play(() => {
    tab = earlier_and_hosted()
    for width in [1280, 1000, 390] {
      tab.resize(width, 1000)
      edges = tab.bounding_boxes(css(".changes td")).map(cell => cell.x)
      expect edges.size == 6 and edges[..3] == edges[3..]
      expect edges[1] < edges[2]
    }
  })
}
