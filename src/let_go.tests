// What the screens say of a meal that was left to another claim, which may since have let it go.
import test_tabs { BrowserTab, css }
import server/scenarios
import ./helpers/approvers { approve, question }
import ./helpers/company { Company }
import ./helpers/samples { audit_dinner, day_in, feb_at, feb_meal }
import ./helpers/travelers {
  delete_trip, enter, mark, send_in, start_correction, submit_corrected_mark, submit_correction,
  submitted, trip_total, withdraw_claim,
}
import ./main { play }
import ./my_trips

with scenarios

fn to_claim(tab: BrowserTab) -> List<Text> { tab.texts(css(".let-go li")) }

// It says that the dinner was on another claim, and nowhere that it still is.
fn expect_past_tense(tab: BrowserTab) {
  shown = tab.screen().lower_ascii()
  expect not shown.contains("covers") and not shown.contains("on another trip")
  expect tab.texts(css(".on_other_trip")) == ["Was on another claim Oslo"]
  expect tab.is_visible("1 on another claim when submitted")
  expect shown.contains("were on another claim when this was submitted")
}

// Ann's Evening leaves its dinner to her Audit, which she then deletes. This gives Evening's id.
fn evening_left_short(firm: Company) -> Text {
  audit = submitted(firm.ann, firm.audit())
  id = submitted(firm.ann, firm.evening())
  expect to_claim(firm.ann.open_tab("/trips/{id}")).is_empty()
  withdraw_claim(firm.ann, audit)
  delete_trip(firm.ann, audit)
  id
}

test "a waiting claim names a dinner that nothing pays now, and gains it by being submitted again"
    with test_tabs {
  set_time_limit(2m)
  play(() => {
    firm = company.set_up()
    id = evening_left_short(firm)
    (anns, pats) = (firm.ann.open_tab("/trips/{id}"), firm.pat.open_tab("/claims/{id}"))
    for tab in [anns, pats] {
      expect_past_tense(tab)
      expect tab.texts(css(".total")) == ["$15.00"]
    }

    expect to_claim(anns) == ["Dinner on Mon, Feb 2"] and to_claim(pats).is_empty()
    expect anns.has_text(css(".let-go"), "withdraw this claim and submit it again")
    anns.click("Withdraw to change it")
    anns.click("Submit for approval")
    expect anns.texts(css(".total")) == ["$60.50"] and to_claim(anns).is_empty()
  })
}

test "an accepted claim names that dinner until a correction has it" with test_tabs {
  set_time_limit(2m)
  play(() => {
    firm = company.set_up()
    id = evening_left_short(firm)
    approve(firm.pat, id)
    tab = firm.ann.open_tab("/trips/{id}")
    expect_past_tense(tab)
    expect tab.texts(css(".total")) == ["$15.00"] and to_claim(tab) == ["Dinner on Mon, Feb 2"]
    expect tab.has_text(css(".let-go"), "correct this claim")
    tab.click("Correct this claim")
    tab.type("Reason for the correction", "The audit was a mistake.")
    tab.click("Save reason")
    expect tab.texts(css(".changes td"))
      == ["Dinner on Feb 2, 2026", "Was on another claim Oslo", "$45.50 Oslo"]
    first = firm.ann.open_tab("/trips/{id}?version=1")
    expect first.has_text(css(".let-go"), "use the correction that you've started")
    tab.click("Submit for approval")
    first.reload()
    expect to_claim(first).is_empty()
    approve(firm.pat, id)
    for (version, total) in [(1, "$15.00"), (2, "$60.50")] {
      tab.visit("/trips/{id}?version={version}")
      expect tab.texts(css(".total")) == [total] and to_claim(tab).is_empty()
    }
  })
}

test "a waiting correction names a meal that only its own accepted version calls provided" {
  play(() => {
    firm = company.set_up()
    ids = [firm.audit(), firm.evening()].map(it => enter(firm.ann, it))
    for id in ids {
      mark(firm.ann, id, audit_dinner)
      send_in(firm.ann, id)
    }

    approve(firm.pat, ids[1])
    submit_corrected_mark(firm.ann, ids[1], audit_dinner, is_provided: false)
    expect firm.ann.send(Server.my_trips.one(ids[1])).let_go.is_empty()
    withdraw_claim(firm.ann, ids[0])
    expect firm.ann.send(Server.my_trips.one(ids[1])).let_go == [audit_dinner]
  })
}

test "a waiting claim or correction names several meals in order, and says how to claim them"
    with test_tabs {
  noun = each("claim", "correction")
  play(() => {
    firm = company.set_up()
    audit = submitted(firm.ann, firm.audit())
    tour = submitted(firm.ann, firm.to_oslo("Tour", feb_at(2, 12), feb_at(3, 8)))
    expect trip_total(firm.ann, tour) == 15
    if noun == "correction" {
      approve(firm.pat, tour)
      submit_correction(firm.ann, tour, firm.to_oslo("Tour", feb_at(2, 12), feb_at(3, 13)))
      expect trip_total(firm.ann, tour) == 40
    }

    withdraw_claim(firm.ann, audit)
    tab = firm.ann.open_tab("/trips/{tour}")
    expect to_claim(tab) == ["Lunch on Mon, Feb 2", "Dinner on Mon, Feb 2"]
    expect tab.texts(css(".let-go p")) == [
      "No other claim now has these meals, so nothing pays them. To claim any that weren't provided, withdraw this {noun} and submit it again.",
    ]
  })
}

// ## Every screen, whatever has become of either claim

// How far Evening has got, all of it while Audit had the dinner.
table Stage           | versions: Int | is_editable: Bool {
  waiting             | 0             | false
  returned            | 0             | true
  withdrawn           | 0             | true
  accepted            | 1             | false
  correction_drafted  | 1             | true
  correction_waiting  | 1             | false
  correction_accepted | 2             | false
}

// What then becomes of Audit, and whether that leaves some claim holding the dinner.
table Fate           | is_held: Bool {
  waiting            | true
  accepted           | true
  returned           | false
  withdrawn          | false
  replaced           | true
  being_cut_short    | true
  cut_short          | false
  marked_as_provided | true
}

fn bring_to(stage: Stage, firm: Company, id: Str) {
  if stage.versions > 0 { approve(firm.pat, id) }
  match stage {
    :waiting | :accepted => {}
    :returned => question(firm.pat, id, [feb_meal(3, :breakfast)])
    :withdrawn => withdraw_claim(firm.ann, id)
    :correction_drafted => start_correction(firm.ann, id)
    :correction_waiting | :correction_accepted =>
      submit_correction(firm.ann, id, firm.to_oslo("Evening", feb_at(2, 18), feb_at(3, 13)))
  }

  if stage is :correction_accepted { approve(firm.pat, id) }
}

fn meet(fate: Fate, firm: Company, audit: Str) {
  if fate is :accepted | :being_cut_short | :cut_short | :marked_as_provided {
    approve(firm.pat, audit)
  }

  match fate {
    :waiting | :accepted => {}
    :returned => question(firm.pat, audit, [feb_meal(2, :lunch)])
    :withdrawn | :replaced => withdraw_claim(firm.ann, audit)
    :being_cut_short | :cut_short =>
      submit_correction(firm.ann, audit, firm.to_oslo("Audit", feb_at(2, 6), feb_at(2, 17)))
    :marked_as_provided => submit_corrected_mark(firm.ann, audit, audit_dinner)
  }

  if fate is :cut_short | :marked_as_provided { approve(firm.pat, audit) }
  if fate is :replaced { _ = submitted(firm.ann, day_in(firm.oslo, "Stocktake")) }
}

test "each screen says only what's so of the dinner, and Ann is told just when she can claim it"
    with test_tabs {
  set_time_limit(5m)
  (stage, fate) = (each(Stage.all), each(Fate.all))
  play(() => {
    firm = company.set_up()
    audit = submitted(firm.ann, firm.audit())
    id = submitted(firm.ann, firm.evening())
    bring_to(stage, firm, id)
    meet(fate, firm, audit)
    due: List<Text> = if fate.is_held { [] } else { ["Dinner on Mon, Feb 2"] }
    (anns, pats) = (firm.ann.open_tab("/trips/{id}"), firm.pat.open_tab("/claims/{id}"))
    expect_past_tense(pats)
    expect to_claim(pats).is_empty()
    if stage.is_editable {
      expect anns.screen().lower_ascii().contains("on another trip") == fate.is_held
      expect anns.screen().contains("covers") == fate.is_held and to_claim(anns).is_empty()
    } else {
      expect_past_tense(anns)
      expect to_claim(anns) == due
      expect anns.screen().contains("and submit it again")
        == (stage is :waiting | :correction_waiting and not fate.is_held)
    }

    for version in 1..=stage.versions {
      anns.visit("/trips/{id}?version={version}")
      pats.visit("/claims/{id}?version={version}")
      for tab in [anns, pats] { expect_past_tense(tab) }
      expect to_claim(anns) == if version == stage.versions { due } else { [] }
      expect to_claim(pats).is_empty()
    }
  })
}
