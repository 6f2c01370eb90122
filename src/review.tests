import server/scenarios
import ./helpers/approvers { approve, question, seen_submission }
import ./helpers/company
import ./helpers/samples { feb_meal }
import ./helpers/travelers {
  mark, seen_quote, seen_stamp, send_in, submitted, trip_total, withdraw_claim,
}
import ./main { play }
import ./submitting
import ./trips

with scenarios

test "an accepted claim is final, for the traveler, the approvers and the rates" {
  play(() => {
    firm = company.set_up()
    id = submitted(firm.ann, firm.roadshow())
    approve(firm.pat, id)
    firm.raise_lunch()
    expect trip_total(firm.ann, id) == 150.75
    expect question(firm.admin, id, [feb_meal(1, :lunch)]) fails e
      and e.message == "This claim has already been accepted."
    attempts = [
      Server.submitting.withdraw(seen_stamp(firm.ann, id)),
      Server.submitting.delete(seen_stamp(firm.ann, id)),
      Server.submitting.submit(seen_quote(firm.ann, id)),
      Server.trips.set_provided(id, [feb_meal(1, :lunch)], true),
    ]
    for call in attempts {
      expect firm.ann.send(call) fails e and e.message.contains("been accepted")
    }
  })
}

test "a traveler can't review any claim, and an approver can't decide their own" {
  play(() => {
    firm = company.set_up()
    id = submitted(firm.pat, firm.roadshow())
    (seen, asked) =
      (seen_submission(firm.pat, id), Question { slot: feb_meal(1, :lunch), text: "Why?" })
    expect firm.ann.send(Server.review.one(id)) fails e and e.kind is :forbidden
    expect not firm.pat.send(Server.review.one(id)).may_decide
    for caller in [copy firm.ann, copy firm.pat] {
      expect caller.send(Server.review.accept(seen)) fails e and e.kind is :forbidden
      expect caller.send(Server.review.send_back(seen, [asked])) fails e and e.kind is :forbidden
    }

    approve(firm.admin, id)
  })
}

test "a claim is only returned with a question about each of some of its meals" {
  play(() => {
    firm = company.set_up()
    id = submitted(firm.ann, firm.roadshow())
    expect question(firm.pat, id, []) fails e and e.message.contains("at least one meal")
    expect question(firm.pat, id, [feb_meal(1, :breakfast)]) fails e
      and e.message.contains("isn't on this claim")
    expect question(firm.pat, id, [feb_meal(1, :lunch), feb_meal(1, :lunch)]) fails e
      and e.message.contains("one question")
    blank = Question { slot: feb_meal(1, :lunch), text: " " }
    expect firm.pat.send(Server.review.send_back(seen_submission(firm.pat, id), [blank])) fails e
      and e.message.contains("Write a question")
  })
}

test "a question changes no meal, and approvers don't see changes until they're submitted" {
  play(() => {
    firm = company.set_up()
    id = submitted(firm.ann, firm.roadshow())
    question(firm.pat, id, [feb_meal(1, :lunch)])
    expect trip_total(firm.ann, id) == 150.75
    mark(firm.ann, id, feb_meal(1, :lunch))
    expect firm.pat.send(Server.review.one(id)).statement.total() == 150.75
    send_in(firm.ann, id)
    expect firm.pat.send(Server.review.one(id)).statement.total() == 125.75
  })
}

test "an approver can't accept a claim that was withdrawn, or resubmitted, since they read it" {
  play(() => {
    firm = company.set_up()
    id = submitted(firm.ann, firm.roadshow())
    accepting = Server.review.accept(seen_submission(firm.pat, id))
    withdraw_claim(firm.ann, id)
    expect firm.pat.send(accepting) fails e
      and e.message == "This claim has already been withdrawn."
    firm.raise_lunch()
    send_in(firm.ann, id)
    expect firm.pat.send(accepting) fails e and e.code == "changed_elsewhere"
  })
}
