// What one account can pile up without an approver's help.
import server/scenarios
import ./helpers/approvers { approve }
import ./helpers/company
import ./helpers/samples { feb_at }
import ./helpers/travelers {
  delete_trip, discard_correction, enter, expect_refused, send_in, submit_correction, submitted,
  withdraw_claim,
}
import ./main { play }
import ./trips

with scenarios

test "a person has up to 500 trips that aren't accepted, counting claims that they gave up" {
  set_time_limit(5m)
  play(() => {
    firm = company.set_up()
    given_up = submitted(firm.ann, firm.roadshow())
    withdraw_claim(firm.ann, given_up)
    delete_trip(firm.ann, given_up)
    waiting = submitted(firm.ann, firm.roadshow())
    adding = Server.trips.add(firm.to_oslo("Visit", feb_at(9, 6), feb_at(9, 14)))
    drafts = List.filled_by(498, _ => firm.ann.send(adding))
    expect firm.ann.send(adding) fails e and e.message.contains("500 trips")
    _ = firm.pat.send(adding)

    approve(firm.pat, waiting)

    // It's still accepted.
    submit_correction(firm.ann, waiting, firm.to_oslo("Roadshow", feb_at(1, 6), feb_at(1, 22)))
    delete_trip(firm.ann, drafts[0])
    for _ in 0..2 { _ = firm.ann.send(adding) }
    expect firm.ann.send(adding) fails e and e.message.contains("500 trips")
  })
}

test "a trip is submitted up to 50 times, and can still be deleted after that" {
  set_time_limit(5m)
  play(() => {
    firm = company.set_up()
    id = enter(firm.ann, firm.roadshow())
    for _ in 0..50 {
      send_in(firm.ann, id)
      withdraw_claim(firm.ann, id)
    }

    expect_refused(firm.ann, id, "50 times")
    delete_trip(firm.ann, id)
  })
}

test "a correction's submissions count toward its trip's 50, and it can still be discarded" {
  set_time_limit(5m)
  play(() => {
    firm = company.set_up()
    id = submitted(firm.ann, firm.roadshow())
    approve(firm.pat, id)
    shorter = firm.to_oslo("Roadshow", feb_at(1, 6), feb_at(1, 22))
    for _ in 0..49 {
      submit_correction(firm.ann, id, shorter)
      withdraw_claim(firm.ann, id)
      discard_correction(firm.ann, id)
    }

    expect submit_correction(firm.ann, id, shorter) fails e
      and e.message == "This trip has been submitted 50 times. It can't be corrected again."
    discard_correction(firm.ann, id)
  })
}
