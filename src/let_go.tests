// What the screens say of a meal that was left to another claim, which may since have let it go.
import test_tabs { BrowserTab, css }
import server/scenarios
import ./company { Company }
import ./corrections { day_in }
import ./main { play }
import ./overlaps { evening, withdraw }
import ./review { approve }
import ./submitting { seen_by, submitted }

with scenarios

fn to_claim(tab: BrowserTab) -> List<Text> { tab.texts(css(".let-go li")) }

// It says that the dinner was on another claim, and nowhere that it still is.
fn expect_past_tense(tab: BrowserTab) {
  shown = tab.screen().lower_ascii()
  expect not shown.contains("covers") and not shown.contains("on another trip")
  expect tab.texts(css(".on_other_trip")) == ["Was on another claim Oslo"]
  expect tab.is_visible("1 on another claim when submitted")
  expect shown.contains("were on another claim when this was submitted")
}

// Ann's Evening leaves its dinner to her Audit, which she then deletes. This gives Evening's id.
fn evening_left_short(firm: Company) -> Text {
  audit = submitted(firm.ann, day_in(firm.oslo, "Audit"))
  id = submitted(firm.ann, evening(firm))
  expect to_claim(firm.ann.open_tab("/trips/{id}")).is_empty()
  withdraw(firm.ann, audit)
  firm.ann.send(Server.submitting.delete(seen_by(firm.ann, audit)))
  id
}

test "a waiting claim names a dinner that nothing pays now, and gains it by being submitted again"
    with test_tabs {
  set_time_limit(2m)
  play(() => {
    firm = company.set_up()
    id = evening_left_short(firm)
    (anns, pats) = (firm.ann.open_tab("/trips/{id}"), firm.pat.open_tab("/claims/{id}"))
    for tab in [anns, pats] {
      expect_past_tense(tab)
      expect tab.texts(css(".total")) == ["$15.00"]
    }

    expect to_claim(anns) == ["Dinner on Mon, Feb 2"] and to_claim(pats).is_empty()
    expect anns.has_text(css(".let-go"), "withdraw this claim and submit it again")
    anns.click("Withdraw to change it")
    anns.click("Submit for approval")
    expect anns.texts(css(".total")) == ["$60.50"] and to_claim(anns).is_empty()
  })
}

test "an accepted claim names that dinner until a correction has it" with test_tabs {
  set_time_limit(2m)
  play(() => {
    firm = company.set_up()
    id = evening_left_short(firm)
    approve(firm.pat, id)
    tab = firm.ann.open_tab("/trips/{id}")
    expect_past_tense(tab)
    expect tab.texts(css(".total")) == ["$15.00"] and to_claim(tab) == ["Dinner on Mon, Feb 2"]
    expect tab.has_text(css(".let-go"), "correct this claim")
    tab.click("Correct this claim")
    tab.type("Reason for the correction", "The audit was a mistake.")
    tab.click("Save reason")
    tab.click("Submit for approval")
    approve(firm.pat, id)
    for (version, total) in [(1, "$15.00"), (2, "$60.50")] {
      tab.visit("/trips/{id}?version={version}")
      expect tab.texts(css(".total")) == [total] and to_claim(tab).is_empty()
    }
  })
}
