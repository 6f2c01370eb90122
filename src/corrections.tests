import server/scenarios { TestClient, day }
import ../share/meals { clock_time }
import ../share/rates { Destination, Rates }
import ./account
import ./entry { Entry }
import ./helpers/approvers { approve, paid_this_month, question, sheet_rows }
import ./helpers/clients { invited }
import ./helpers/company { Company }
import ./helpers/samples { audit_dinner, date_at, day_in, feb_at, feb_meal, stop }
import ./helpers/scenes { accepted_audit, corrected_to_nothing }
import ./helpers/travelers {
  answer, change_to, delete_trip, discard_correction, enter, expect_refused, give_reason, mark,
  seen_stamp, send_in, start_correction, submit_corrected_mark, submit_correction, submitted,
  trip_total, withdraw_claim,
}
import ./main { play }
import ./my_trips
import ./payroll
import ./review
import ./submitting
import ./trips

with scenarios

test "a correction needs a reason, and each that's accepted is a payroll row for its difference" {
  play(() => {
    (firm, audit) = accepted_audit()
    before = firm.pat.send(Server.review.one(audit))
    start_correction(firm.ann, audit)
    mark(firm.ann, audit, audit_dinner)
    expect trip_total(firm.ann, audit) == 40
    expect_refused(firm.ann, audit, "Give a reason")
    give_reason(firm.ann, audit, "The host paid.")
    expect firm.pat.send(Server.review.one(audit)) == before
    send_in(firm.ann, audit)
    expect paid_this_month(firm.pat).is_empty()
    approve(firm.pat, audit)

    start_correction(firm.ann, audit)
    expect trip_total(firm.ann, audit) == 40
    mark(firm.ann, audit, audit_dinner, is_provided: false)
    expect_refused(firm.ann, audit, "Give a reason")
    give_reason(firm.ann, audit)
    send_in(firm.ann, audit)
    approve(firm.pat, audit)
    trip: Text = "USD,2026-02-02,2026-02-02,{audit}"
    expect sheet_rows(firm.pat, "2027-03")
      == ["ann,ann@example.com,Audit,2027-03-31,pat,85.50,{trip},1"]
    expect sheet_rows(firm.pat, "2027-04") == [
      "ann,ann@example.com,Audit,2027-04-01,pat,-45.50,{trip},2",
      "ann,ann@example.com,Audit,2027-04-01,pat,45.50,{trip},3",
    ]
  })
}

test "a trip that's being moved holds both days' meals, until that's withdrawn or accepted" {
  is_accepted = each(false, true)
  play(() => {
    (firm, audit) = accepted_audit()
    submit_correction(firm.ann, audit, day_in(firm.oslo, "Stocktake", day: 3))
    others = [day_in(firm.oslo, "Visit"), day_in(firm.oslo, "Fair", day: 3)].map(
      entered => enter(firm.ann, entered)
    )
    expect others.map(id => trip_total(firm.ann, id)) == [0, 0]
    if is_accepted {
      approve(firm.pat, audit)
      expect others.map(id => trip_total(firm.ann, id)) == [85.50, 0]
      expect sheet_rows(firm.pat, "2027-04")
        == ["ann,ann@example.com,Stocktake,2027-04-01,pat,0.00,USD,2026-02-03,2026-02-03,{audit},2"]
    } else {
      withdraw_claim(firm.ann, audit)
      expect others.map(id => trip_total(firm.ann, id)) == [0, 85.50]
    }

    expect sheet_rows(firm.pat, "2027-03")
      == ["ann,ann@example.com,Audit,2027-03-31,pat,85.50,USD,2026-02-02,2026-02-02,{audit},1"]
  })
}

test "a correction keeps its hours and its meals' rates, and other meals take the present rates" {
  play(() => {
    (firm, audit) = accepted_audit()
    dearer = Destination {
      name: "Oslo, Norway",
      rates: Rates { breakfast: 20, lunch: 30, dinner: 50 },
    }

    firm.change_destination(firm.oslo, place => { place = dearer })
    firm.change_policy(it => { it.hours.breakfast = clock_time(5, 0) })

    start_correction(firm.ann, audit)
    give_reason(firm.ann, audit)
    expect trip_total(firm.ann, audit) == 85.50
    expect_refused(firm.ann, audit, "Nothing has changed")
    change_to(firm.ann, audit, firm.to_oslo("Audit", feb_at(2, 6), feb_at(3, 8)))
    expect trip_total(firm.ann, audit) == 105.50
    change_to(firm.ann, audit, day_in(firm.riga, "Audit"))
    expect trip_total(firm.ann, audit) == 40.25
    change_to(firm.ann, audit, Entry { ..firm.audit(), stops: [stop(9, firm.oslo, feb_at(2, 6))] })

    expect_refused(firm.ann, audit, "Nothing has changed")
  })
}

test "a correction with no edits gains the meals that another trip has let go" {
  play(() => {
    (firm, _) = accepted_audit()
    plan =
      submitted(firm.ann, firm.to_oslo("Plan", date_at("2026-06-01", 6), date_at("2026-06-02", 22)))
    tour =
      submitted(firm.ann, firm.to_oslo("Tour", date_at("2026-06-01", 6), date_at("2026-06-03", 8)))
    expect trip_total(firm.ann, plan) == 171 and trip_total(firm.ann, tour) == 15
    withdraw_claim(firm.ann, plan)
    delete_trip(firm.ann, plan)
    approve(firm.pat, tour)
    start_correction(firm.ann, tour)
    expect trip_total(firm.ann, tour) == 186
    give_reason(firm.ann, tour)
    send_in(firm.ann, tour)
    approve(firm.pat, tour)
    expect paid_this_month(firm.pat) == [15, 171]
  })
}

test "a mark that clashes with an accepted claim waits until that claim's correction is accepted" {
  play(() => {
    (firm, audit) = accepted_audit()
    evening = enter(firm.ann, firm.evening())
    mark(firm.ann, evening, audit_dinner)
    expect_refused(firm.ann, evening, "Correct Audit")
    submit_corrected_mark(firm.ann, audit, audit_dinner)
    expect_refused(firm.ann, evening, "Correct Audit")
    approve(firm.pat, audit)
    send_in(firm.ann, evening)
    expect trip_total(firm.ann, evening) == 15

    // Evening now says that it was provided, so Audit can't have it back.
    submit_corrected_mark(firm.ann, audit, audit_dinner, is_provided: false)
    expect trip_total(firm.ann, audit) == 40
  })
}

test "a discarded correction leaves the accepted version, and the next begins as that" {
  play(() => {
    (firm, audit) = accepted_audit()
    submit_correction(firm.ann, audit, day_in(firm.riga, "Stocktake", day: 3))
    withdraw_claim(firm.ann, audit)
    expect delete_trip(firm.ann, audit) fails e and e.message.contains("can't be deleted")
    discard_correction(firm.ann, audit)
    standing = firm.ann.send(Server.my_trips.one(audit))
    expect standing.status is :accepted and standing.statement.total() == 85.50
    expect standing.events.map(event => event.total) == [85.50, 85.50, 40.25, 40.25]
    expect_refused(firm.ann, audit, "been accepted")

    start_correction(firm.ann, audit)
    afresh = firm.ann.send(Server.my_trips.one(audit))
    expect afresh.status is :draft and afresh.entered == firm.audit()
  })
}

test "only the traveler corrects a claim, one correction at a time, and another approver decides it" {
  play(() => {
    ((firm, audit), (bo, _)) = (accepted_audit(), invited("bo"))
    others = [bo, copy firm.pat, copy firm.admin]
    for other in others {
      expect other.send(Server.corrections.start(seen_stamp(firm.ann, audit))) fails e
        and e.kind is :not_found
    }

    submit_corrected_mark(firm.ann, audit, audit_dinner)
    expect start_correction(firm.ann, audit) fails e
      and e.message.contains("already has an open correction")
    expect attempts(firm, firm.ann, audit) == [400, 400, 400, 400, 400]
    withdraw_claim(firm.ann, audit)
    expect start_correction(firm.ann, audit) fails e
      and e.message.contains("already has an open correction")
    for other in others {
      expect attempts(firm, other, audit) == [404, 404, 404, 404, 404]
    }

    board = submitted(firm.pat, day_in(firm.oslo, "Board"))
    expect start_correction(firm.pat, board) fails e
      and e.message.contains("Only an accepted claim")
    approve(firm.admin, board)
    submit_correction(firm.pat, board, day_in(firm.riga, "Board"))
    expect approve(firm.pat, board) fails e and e.kind is :forbidden
    expect question(firm.pat, board, [feb_meal(2, :lunch)]) fails e and e.kind is :forbidden
  })
}

// Tries each way to change, submit or discard Ann's correction, and gives the replies' statuses.
fn attempts(firm: Company, person: TestClient, id: Str) -> List<Int> {
  shown = firm.ann.send(Server.my_trips.one(id))
  replies = [
    person.post_call(Server.trips.change(id, Edit.of(shown.entered, day_in(firm.riga, "Audit")))),
    person.post_call(Server.trips.set_provided(id, [feb_meal(2, :lunch)], true)),
    person.post_call(Server.corrections.explain(id, Edit.of("My mistake.", "No reason."))),
    person.post_call(Server.submitting.submit(Seen.of(shown.quote))),
    person.post_call(Server.corrections.discard(Seen.of(shown.quote.version))),
  ]
  replies.map(reply => reply.status())
}

test "each accepted version reads as it did, to the traveler and the approvers, whatever follows" {
  play(() => {
    (firm, audit) = accepted_audit()
    var originals: List<review.ClaimDetail> = [firm.pat.send(Server.review.one(audit))]
    for (date, place) in [(2, copy firm.riga), (3, copy firm.oslo)] {
      submit_correction(firm.ann, audit, day_in(place, "Audit of day {date}", day: date))
      question(firm.pat, audit, [audit_dinner])
      answer(firm.ann, audit, audit_dinner)
      send_in(firm.ann, audit)
      approve(firm.pat, audit)
      originals.push(firm.pat.send(Server.review.one(audit)))
    }

    submit_correction(firm.ann, audit, day_in(firm.riga, "Audit", day: 4))
    expect originals.map(it => it.statement.total()) == [85.50, 40.25, 85.50]
    expect originals.map(it => it.amendment?.was.total()) == [none, 85.50, 40.25]
    for i, was in originals {
      pats = firm.pat.send(Server.review.one(audit, i + 1))
      anns = firm.ann.send(Server.my_trips.one(audit, i + 1))
      expected = (was.status, was.statement, was.threads, was.amendment)
      expect (pats.status, pats.statement, pats.threads, pats.amendment) == expected
      expect (anns.status, anns.statement, anns.threads, anns.amendment) == expected
      expect anns.versions == pats.versions and pats.versions.shown == i + 1 and not pats.may_decide
    }

    for number in [0, 4, Int.min_value(), Int.max_value()] {
      expect firm.pat.send(Server.review.one(audit, number)) fails e and e.kind is :not_found
      expect firm.ann.send(Server.my_trips.one(audit, number)) fails e and e.kind is :not_found
    }

    expect firm.ann.send(Server.review.one(audit, 1)) fails e and e.kind is :forbidden
    expect firm.pat.send(Server.my_trips.one(audit, 1)) fails e and e.kind is :not_found
  })
}

// ## Questions

fn words_shown(traveler: TestClient, id: Str) -> List<Text> {
  threads = traveler.send(Server.my_trips.one(id)).threads
  threads.flat_map(thread => thread.messages.map(message => Text(message.remark.text)))
}

test "a question on a discarded correction holds up a new one, and any trip that pays its meal" {
  is_separate = each(false, true)
  play(() => {
    (firm, audit) = accepted_audit()
    longer = firm.to_oslo("Audit", feb_at(2, 6), feb_at(3, 13))
    submit_correction(firm.ann, audit, longer)
    expect trip_total(firm.ann, audit) == 125.50
    question(firm.pat, audit, [feb_meal(3, :lunch)])
    discard_correction(firm.ann, audit)
    expect trip_total(firm.ann, audit) == 85.50 and paid_this_month(firm.pat).is_empty()
    expect words_shown(firm.ann, audit).is_empty()
    expect firm.ann.send(Server.account.me()).to_answer == 0

    id = if is_separate {
      enter(firm.ann, day_in(firm.oslo, "Fair", day: 3))
    } else {
      start_correction(firm.ann, audit)
      change_to(firm.ann, audit, longer)
      give_reason(firm.ann, audit)
      audit
    }

    expect words_shown(firm.ann, id) == ["Wasn't this provided?"]
    expect_refused(firm.ann, id, "Answer each question")
    answer(firm.ann, id, feb_meal(3, :lunch))
    send_in(firm.ann, id)
  })
}

test "a correction may come to nothing, and a question about a meal that it drops needs an answer" {
  play(() => {
    firm = corrected_to_nothing()
    expect paid_this_month(firm.pat) == [-85.50, 40.25]
    expect sheet_rows(firm.pat, "2027-05").is_empty()
  })
}

test "a correction needs an answer for a meal that it keeps, if that's been questioned since" {
  play(() => {
    (firm, audit) = accepted_audit()
    evening = submitted(firm.ann, firm.evening())
    question(firm.pat, evening, [audit_dinner])
    firm.change_policy(it => { it.hours.dinner = clock_time(23, 0) })
    expect words_shown(firm.ann, audit).is_empty()
    expect submit_correction(firm.ann, audit, day_in(firm.oslo, "Stocktake")) fails e
      and e.message.contains("Answer each question")
    answer(firm.ann, audit, audit_dinner)
    send_in(firm.ann, audit)
  })
}

test "a correction shows what's been said about a meal that it drops" {
  play(() => {
    (firm, audit) = accepted_audit()
    evening = submitted(firm.ann, firm.evening())
    question(firm.pat, evening, [audit_dinner])
    submit_correction(firm.ann, audit, firm.to_oslo("Audit", feb_at(2, 6), feb_at(2, 17)))
    expect words_shown(firm.ann, audit) == ["Wasn't this provided?"]
    expect firm.pat.send(Server.review.one(audit)).threads.size == 1
  })
}

test "a correction that only renames a trip with no meals can be accepted, and not returned" {
  play(() => {
    firm = company.set_up()
    audit = submitted(firm.ann, firm.audit())
    approve(firm.pat, audit)
    submit_correction(firm.ann, audit, day_in(firm.oslo, "Audit", from: 8, to: 9))
    approve(firm.pat, audit)
    submit_correction(firm.ann, audit, day_in(firm.oslo, "Errand", from: 8, to: 9))
    expect question(firm.pat, audit, [audit_dinner]) fails e
      and e.message == "One of those meals isn't on this claim."
    approve(firm.pat, audit)
    rows = firm.pat.send(Server.payroll.for_month(none)).payments
    expect rows.map(paid => "{paid.purpose} {paid.total}")
      == ["Audit 85.50", "Audit -85.50", "Errand 0.00"]
  })
}
