import calls { Edit }
import server/scenarios { wait }
import ../share/meals { When, clock_time }
import ./helpers/company { Company }
import ./helpers/samples { date_at, feb_at, feb_meal }
import ./helpers/travelers {
  enter, expect_refused, mark, seen_quote, seen_stamp, send_in, submitted, trip_total,
  withdraw_claim,
}
import ./main { play }
import ./office
import ./trips

with scenarios

test "a waiting claim keeps its rates and locks its trip, until it's withdrawn" {
  play(() => {
    firm = company.set_up()
    id = submitted(firm.ann, firm.roadshow())
    firm.raise_lunch()
    expect trip_total(firm.ann, id) == 150.75
    expect firm.ann.send(Server.trips.change(id, Edit.of(firm.roadshow(), firm.roadshow()))) fails e
      and e.message.contains("Withdraw it first")
    seen = seen_stamp(firm.ann, id)
    for call in [
      Server.trips.set_provided(id, [feb_meal(1, :lunch)], true),
      Server.submitting.delete(seen),
      Server.submitting.submit(seen_quote(firm.ann, id)),
    ] {
      expect firm.ann.send(call) fails e and e.message.contains("Withdraw it first")
    }

    firm.ann.send(Server.submitting.withdraw(seen))
    expect trip_total(firm.ann, id) == 160.75
  })
}

test "a trip isn't submitted for a total that the traveler hasn't seen" {
  play(() => {
    firm = company.set_up()
    seen = seen_quote(firm.ann, enter(firm.ann, firm.roadshow()))
    firm.raise_lunch()
    expect firm.ann.send(Server.submitting.submit(seen)) fails e and e.code == "changed_elsewhere"
  })
}

test "a trip can't be submitted before it's over, or with nothing to claim" {
  play(() => {
    firm = company.set_up()
    soon = When { date: firm.ann.send(Server.office.today()), time: clock_time(9, 5) }
    id = enter(firm.ann, firm.to_oslo("Fair", date_at("2027-02-28", 8), soon))
    expect_refused(firm.ann, id, "once your return has passed")
    wait(5m)
    send_in(firm.ann, id)
    expect submitted(firm.ann, firm.to_oslo("Errand", feb_at(1, 8), feb_at(1, 11))) fails e
      and e.message.contains("nothing to claim")
  })
}

test "a meal that one trip claims or calls provided isn't paid on another, until that lets it go" {
  play(() => {
    firm = company.set_up()
    first = enter(firm.ann, firm.roadshow())
    fair = firm.to_oslo("Fair", feb_at(3, 6), feb_at(3, 22))
    second = enter(firm.ann, fair)
    mark(firm.ann, first, feb_meal(3, :lunch))
    expect trip_total(firm.ann, second) == 85.50
    send_in(firm.ann, first)
    expect trip_total(firm.ann, second) == 45.50
    expect trip_total(firm.pat, submitted(firm.pat, fair)) == 85.50

    withdraw_claim(firm.ann, first)
    expect_refused(firm.ann, second, "provided on Roadshow")
    mark(firm.ann, first, feb_meal(3, :lunch), is_provided: false)
    send_in(firm.ann, second)
    mark(firm.ann, first, feb_meal(3, :lunch))
    expect_refused(firm.ann, first, "your claim for Fair pays it")
    mark(firm.ann, first, feb_meal(3, :lunch), is_provided: false)
    send_in(firm.ann, first)
    expect trip_total(firm.ann, second) == 85.50 and trip_total(firm.ann, first) == 130.75
  })
}

// This shares breakfast and lunch with Roadshow, and has lunch marked as provided.
fn hosted_fair(firm: Company) -> Text {
  id = enter(firm.ann, firm.to_oslo("Fair", feb_at(3, 6), feb_at(3, 22)))
  mark(firm.ann, id, feb_meal(3, :lunch))
  id
}

test "a trip isn't submitted while another claim pays a meal that it marks as provided" {
  play(() => {
    firm = company.set_up()
    (_, fair) = (submitted(firm.ann, firm.roadshow()), hosted_fair(firm))
    expect_refused(firm.ann, fair, "Lunch on 2026-02-03")
    mark(firm.ann, fair, feb_meal(3, :lunch), is_provided: false)
    send_in(firm.ann, fair)
    expect trip_total(firm.ann, fair) == 45.50
  })
}

test "a meal that two claims call provided stays unpaid when one of them takes that back" {
  play(() => {
    firm = company.set_up()
    (fair, roadshow) = (hosted_fair(firm), enter(firm.ann, firm.roadshow()))
    mark(firm.ann, roadshow, feb_meal(3, :lunch))
    for id in [copy roadshow, copy fair] { send_in(firm.ann, id) }
    withdraw_claim(firm.ann, roadshow)
    mark(firm.ann, roadshow, feb_meal(3, :lunch), is_provided: false)
    send_in(firm.ann, roadshow)
    expect trip_total(firm.ann, roadshow) == 138.75
  })
}

test "moving lunch doesn't pay it again on a later trip that day" {
  play(() => {
    firm = company.set_up()
    expect trip_total(
      firm.ann,
      submitted(firm.ann, firm.to_oslo("Morning", feb_at(1, 8), feb_at(1, 13))),
    ) == 25
    firm.change_policy(it => { it.hours.lunch = clock_time(14, 0) })
    expect trip_total(
      firm.ann,
      submitted(firm.ann, firm.to_oslo("Afternoon", feb_at(1, 13, 30), feb_at(1, 22))),
    ) == 45.50
  })
}

test "the currency is fixed once a claim has been submitted" {
  play(() => {
    firm = company.set_up()
    firm.change_policy(it => { it.currency = "EUR" })
    _ = submitted(firm.ann, firm.roadshow())
    expect firm.change_policy(it => { it.currency = "USD" }) fails e
      and e.message.contains("submitted in EUR")
  })
}

test "it's the office's clock that says whether a trip is over" {
  play(() => {
    firm = company.set_up()
    noon = When { date: firm.ann.send(Server.office.today()), time: clock_time(12, 0) }
    id = enter(firm.ann, firm.to_oslo("Fair", date_at("2027-02-28", 8), noon))
    expect_refused(firm.ann, id, "(UTC)")
    firm.change_policy(it => { it.zone = "Asia/Tokyo" })
    send_in(firm.ann, id)
  })
}

test "a late Delete or Withdraw doesn't undo what the traveler has done since" {
  play(() => {
    firm = company.set_up()
    id = submitted(firm.ann, firm.roadshow())
    withdrawing = Server.submitting.withdraw(seen_stamp(firm.ann, id))
    firm.ann.send(withdrawing)
    deleting = Server.submitting.delete(seen_stamp(firm.ann, id))
    mark(firm.ann, id, feb_meal(1, :lunch))
    expect firm.ann.send(deleting) fails e and e.code == "changed_elsewhere"
    send_in(firm.ann, id)
    expect firm.ann.send(withdrawing) fails e and e.code == "changed_elsewhere"
  })
}
