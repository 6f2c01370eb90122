import server/scenarios
import ./helpers/approvers { question }
import ./helpers/company { Company }
import ./helpers/samples { audit_dinner, day_in, feb_at, feb_meal }
import ./helpers/scenes { accepted_audit }
import ./helpers/travelers {
  answer, change_to, delete_trip, enter, give_reason, mark, send_in, start_correction, submitted,
}
import ./main { play }
import ./my_trips

with scenarios

// Ann's screen gives this reason beforehand, and submitting is refused with it.
fn expect_obstacle(firm: Company, id: Str, reason: Str) {
  expect firm.ann.send(Server.my_trips.one(id)).obstacle == reason
  expect send_in(firm.ann, id) fails e and e.message == reason
}

test "a correction's refusals come in order, until it can be submitted" {
  play(() => {
    (firm, audit) = accepted_audit()
    evening = submitted(firm.ann, firm.evening())
    question(firm.pat, evening, [audit_dinner])
    delete_trip(firm.ann, evening)
    _ = submitted(firm.ann, day_in(firm.oslo, "Fair", day: 3, to: 8))
    (breakfast, lunch) = (feb_meal(3, :breakfast), feb_meal(3, :lunch))
    mark(firm.ann, enter(firm.ann, day_in(firm.oslo, "Visit", day: 3, from: 12, to: 13)), lunch)

    start_correction(firm.ann, audit)
    expect_obstacle(firm, audit, "Nothing has changed since the accepted version.")
    change_to(firm.ann, audit, firm.to_oslo("Audit", feb_at(2, 6), feb_at(3, 13)))
    mark(firm.ann, audit, breakfast)
    expect_obstacle(
      firm,
      audit,
      "Breakfast on 2026-02-03 is marked as provided, but your claim for Fair pays it. Withdraw that one and mark it there too, or clear the mark here.",
    )
    mark(firm.ann, audit, breakfast, is_provided: false)
    expect_obstacle(
      firm,
      audit,
      "Lunch on 2026-02-03 is marked as provided on Visit. Mark it here too, or clear the mark there.",
    )
    mark(firm.ann, audit, lunch)
    expect_obstacle(firm, audit, "Give a reason for the correction.")
    give_reason(firm.ann, audit)
    expect_obstacle(firm, audit, "Answer each question, or stop claiming its meal.")
    answer(firm.ann, audit, audit_dinner)
    send_in(firm.ann, audit)
    shown = firm.ann.send(Server.my_trips.one(audit))
    expect shown.status is :waiting and shown.statement.total() == 85.50
  })
}
