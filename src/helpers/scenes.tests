// Stories that the tests of several features start from.
import server/scenarios { day, move_clock }
import ../review
import ./approvers { approve, question }
import ./clients { invited }
import ./company { Company }
import ./samples { audit_dinner, day_in, feb_at, feb_meal }
import ./travelers { answer, expect_refused, send_in, submit_correction, submitted }

// Ann's Audit was accepted for $85.50 in March 2027, and it's now April.
pub fn accepted_audit() -> (Company, Text) {
  move_clock(day * 30)
  firm = company.set_up()
  audit = submitted(firm.ann, firm.audit())
  approve(firm.pat, audit)
  move_clock(day)
  (firm, audit)
}

// This leaves April with -$85.50 for Ann, and $40.25 for Bo.
pub fn corrected_to_nothing() -> Company {
  ((firm, audit), (bo, _)) = (accepted_audit(), invited("bo"))
  submit_correction(firm.ann, audit, firm.to_oslo("Audit", feb_at(2, 8), feb_at(2, 9)))
  expect firm.pat.send(Server.review.one(audit)).statement.lines.is_empty()
  expect question(firm.pat, audit, [feb_meal(3, :dinner)]) fails e
    and e.message.contains("isn't on this claim")
  question(firm.pat, audit, [audit_dinner])
  expect_refused(firm.ann, audit, "Answer each question")
  answer(firm.ann, audit, audit_dinner)
  send_in(firm.ann, audit)
  approve(firm.pat, audit)
  approve(firm.pat, submitted(bo, day_in(firm.riga, "Visit")))
  firm
}
