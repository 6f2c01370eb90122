// What one account can pile up without an approver's help.
import server/scenarios
import ./corrections { discard_it, submit_correction }
import ./helpers/company
import ./helpers/samples { feb_at }
import ./main { play }
import ./review { approve }
import ./submitting { seen_by, send_in, submitted }
import ./trips

with scenarios

test "a person has up to 500 trips that aren't accepted, counting claims that they gave up" {
  set_time_limit(5m)
  play(() => {
    firm = company.set_up()
    given_up = submitted(firm.ann, firm.roadshow())
    firm.ann.send(Server.submitting.withdraw(seen_by(firm.ann, given_up)))
    firm.ann.send(Server.submitting.delete(seen_by(firm.ann, given_up)))
    waiting = submitted(firm.ann, firm.roadshow())
    adding = Server.trips.add(firm.to_oslo("Visit", feb_at(9, 6), feb_at(9, 14)))
    drafts = List.filled_by(498, _ => firm.ann.send(adding))
    expect firm.ann.send(adding) fails e and e.message.contains("500 trips")
    _ = firm.pat.send(adding)

    approve(firm.pat, waiting)

    // It's still accepted.
    submit_correction(firm.ann, waiting, firm.to_oslo("Roadshow", feb_at(1, 6), feb_at(1, 22)))
    firm.ann.send(Server.submitting.delete(seen_by(firm.ann, drafts[0])))
    for _ in 0..2 { _ = firm.ann.send(adding) }
    expect firm.ann.send(adding) fails e and e.message.contains("500 trips")
  })
}

test "a trip is submitted up to 50 times, and can still be deleted after that" {
  set_time_limit(5m)
  play(() => {
    firm = company.set_up()
    id = firm.ann.send(Server.trips.add(firm.roadshow()))
    for _ in 0..50 {
      send_in(firm.ann, id)
      firm.ann.send(Server.submitting.withdraw(seen_by(firm.ann, id)))
    }

    expect send_in(firm.ann, id) fails e and e.message.contains("50 times")
    firm.ann.send(Server.submitting.delete(seen_by(firm.ann, id)))
  })
}

test "a correction's submissions count toward its trip's 50, and it can still be discarded" {
  set_time_limit(5m)
  play(() => {
    firm = company.set_up()
    id = submitted(firm.ann, firm.roadshow())
    approve(firm.pat, id)
    shorter = firm.to_oslo("Roadshow", feb_at(1, 6), feb_at(1, 22))
    for _ in 0..49 {
      submit_correction(firm.ann, id, shorter)
      firm.ann.send(Server.submitting.withdraw(seen_by(firm.ann, id)))
      discard_it(firm.ann, id)
    }

    expect submit_correction(firm.ann, id, shorter) fails e
      and e.message == "This trip has been submitted 50 times. It can't be corrected again."
    discard_it(firm.ann, id)
  })
}
