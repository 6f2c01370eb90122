import calls { Edit }
import server/scenarios { TestClient, wait }
import ../share/meals { When, clock_time }
import ./entry
import ./helpers/company { Company }
import ./helpers/samples { date_at, feb_at, feb_meal }
import ./main { play }
import ./office
import ./trips { total }

with scenarios

pub fn seen_by(traveler: TestClient, id: Str) -> Seen<Version> {
  Seen.of(traveler.send(Server.my_trips.one(id)).quote.version)
}

pub fn quoted_to(traveler: TestClient, id: Str) -> Seen<Quote> {
  Seen.of(traveler.send(Server.my_trips.one(id)).quote)
}

pub fn send_in(traveler: TestClient, id: Str) {
  traveler.send(Server.submitting.submit(quoted_to(traveler, id)))
}

// Enters a trip, submits it, and returns its id.
pub fn submitted(traveler: TestClient, entered: entry.Entry) -> Text {
  id = traveler.send(Server.trips.add(entered))
  send_in(traveler, id)
  id
}

test "a waiting claim keeps its rates and locks its trip, until it's withdrawn" {
  play(() => {
    firm = company.set_up()
    id = submitted(firm.ann, firm.roadshow())
    firm.raise_lunch()
    expect total(firm.ann, id) == 150.75
    expect firm.ann.send(Server.trips.change(id, Edit.of(firm.roadshow(), firm.roadshow()))) fails e
      and e.message.contains("Withdraw it first")
    seen = seen_by(firm.ann, id)
    for call in [
      Server.trips.set_provided(id, [feb_meal(1, :lunch)], true),
      Server.submitting.delete(seen),
      Server.submitting.submit(quoted_to(firm.ann, id)),
    ] {
      expect firm.ann.send(call) fails e and e.message.contains("Withdraw it first")
    }

    firm.ann.send(Server.submitting.withdraw(seen))
    expect total(firm.ann, id) == 160.75
  })
}

test "a trip isn't submitted for a total that the traveler hasn't seen" {
  play(() => {
    firm = company.set_up()
    seen = quoted_to(firm.ann, firm.ann.send(Server.trips.add(firm.roadshow())))
    firm.raise_lunch()
    expect firm.ann.send(Server.submitting.submit(seen)) fails e and e.code == "changed_elsewhere"
  })
}

test "a trip can't be submitted before it's over, or with nothing to claim" {
  play(() => {
    firm = company.set_up()
    soon = When { date: firm.ann.send(Server.office.today()), time: clock_time(9, 5) }
    id = firm.ann.send(Server.trips.add(firm.to_oslo("Fair", date_at("2027-02-28", 8), soon)))
    expect send_in(firm.ann, id) fails e and e.message.contains("once your return has passed")
    wait(5m)
    send_in(firm.ann, id)
    expect submitted(firm.ann, firm.to_oslo("Errand", feb_at(1, 8), feb_at(1, 11))) fails e
      and e.message.contains("nothing to claim")
  })
}

test "a meal that one trip claims or calls provided isn't paid on another, until that lets it go" {
  play(() => {
    firm = company.set_up()
    first = firm.ann.send(Server.trips.add(firm.roadshow()))
    fair = firm.to_oslo("Fair", feb_at(3, 6), feb_at(3, 22))
    second = firm.ann.send(Server.trips.add(fair))
    firm.ann.send(Server.trips.set_provided(first, [feb_meal(3, :lunch)], true))
    expect total(firm.ann, second) == 85.50
    send_in(firm.ann, first)
    expect total(firm.ann, second) == 45.50
    expect total(firm.pat, submitted(firm.pat, fair)) == 85.50

    firm.ann.send(Server.submitting.withdraw(seen_by(firm.ann, first)))
    expect send_in(firm.ann, second) fails e and e.message.contains("provided on Roadshow")
    firm.ann.send(Server.trips.set_provided(first, [feb_meal(3, :lunch)], false))
    send_in(firm.ann, second)
    firm.ann.send(Server.trips.set_provided(first, [feb_meal(3, :lunch)], true))
    expect send_in(firm.ann, first) fails e and e.message.contains("your claim for Fair pays it")
    firm.ann.send(Server.trips.set_provided(first, [feb_meal(3, :lunch)], false))
    send_in(firm.ann, first)
    expect total(firm.ann, second) == 85.50 and total(firm.ann, first) == 130.75
  })
}

// This shares breakfast and lunch with Roadshow, and has lunch marked as provided.
fn hosted_fair(firm: Company) -> Text {
  id = firm.ann.send(Server.trips.add(firm.to_oslo("Fair", feb_at(3, 6), feb_at(3, 22))))
  firm.ann.send(Server.trips.set_provided(id, [feb_meal(3, :lunch)], true))
  id
}

test "a trip isn't submitted while another claim pays a meal that it marks as provided" {
  play(() => {
    firm = company.set_up()
    (_, fair) = (submitted(firm.ann, firm.roadshow()), hosted_fair(firm))
    expect send_in(firm.ann, fair) fails e and e.message.contains("Lunch on 2026-02-03")
    firm.ann.send(Server.trips.set_provided(fair, [feb_meal(3, :lunch)], false))
    send_in(firm.ann, fair)
    expect total(firm.ann, fair) == 45.50
  })
}

test "a meal that two claims call provided stays unpaid when one of them takes that back" {
  play(() => {
    firm = company.set_up()
    (fair, roadshow) = (hosted_fair(firm), firm.ann.send(Server.trips.add(firm.roadshow())))
    firm.ann.send(Server.trips.set_provided(roadshow, [feb_meal(3, :lunch)], true))
    for id in [copy roadshow, copy fair] { send_in(firm.ann, id) }
    firm.ann.send(Server.submitting.withdraw(seen_by(firm.ann, roadshow)))
    firm.ann.send(Server.trips.set_provided(roadshow, [feb_meal(3, :lunch)], false))
    send_in(firm.ann, roadshow)
    expect total(firm.ann, roadshow) == 138.75
  })
}

test "moving lunch doesn't pay it again on a later trip that day" {
  play(() => {
    firm = company.set_up()
    expect total(
      firm.ann,
      submitted(firm.ann, firm.to_oslo("Morning", feb_at(1, 8), feb_at(1, 13))),
    ) == 25
    firm.change_policy(it => { it.hours.lunch = clock_time(14, 0) })
    expect total(
      firm.ann,
      submitted(firm.ann, firm.to_oslo("Afternoon", feb_at(1, 13, 30), feb_at(1, 22))),
    ) == 45.50
  })
}

test "the currency is fixed once a claim has been submitted" {
  play(() => {
    firm = company.set_up()
    firm.change_policy(it => { it.currency = "EUR" })
    _ = submitted(firm.ann, firm.roadshow())
    expect firm.change_policy(it => { it.currency = "USD" }) fails e
      and e.message.contains("submitted in EUR")
  })
}

test "it's the office's clock that says whether a trip is over" {
  play(() => {
    firm = company.set_up()
    noon = When { date: firm.ann.send(Server.office.today()), time: clock_time(12, 0) }
    id = firm.ann.send(Server.trips.add(firm.to_oslo("Fair", date_at("2027-02-28", 8), noon)))
    expect send_in(firm.ann, id) fails e and e.message.contains("(UTC)")
    firm.change_policy(it => { it.zone = "Asia/Tokyo" })
    send_in(firm.ann, id)
  })
}

test "a late Delete or Withdraw doesn't undo what the traveler has done since" {
  play(() => {
    firm = company.set_up()
    id = submitted(firm.ann, firm.roadshow())
    withdrawing = Server.submitting.withdraw(seen_by(firm.ann, id))
    firm.ann.send(withdrawing)
    deleting = Server.submitting.delete(seen_by(firm.ann, id))
    firm.ann.send(Server.trips.set_provided(id, [feb_meal(1, :lunch)], true))
    expect firm.ann.send(deleting) fails e and e.code == "changed_elsewhere"
    send_in(firm.ann, id)
    expect firm.ann.send(withdrawing) fails e and e.code == "changed_elsewhere"
  })
}
