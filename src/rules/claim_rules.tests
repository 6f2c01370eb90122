// These break each rule about claims on purpose, and check which rule objects.
import ../../share/itinerary { Stop }
import ../../share/rates { Amount, Destination, Rate, RateChange, Rates }
import ../../share/remarks { Remark }
import ../../share/status { Status }
import ../helpers/samples { feb, feb_at, feb_meal, oslo, riga }
import ../helpers/saved_rows {
  broken_rule, claim_with, day_trip, force_claim, force_correction, force_submit, move_to, rewrite,
  state_with_oslo, step,
}
import ../records { Correction, Step, Trip }
import ../roles { Role }

// Starts from one claim of Ann's that has this status, and returns the rule that the edit breaks.
fn objection(status: Status, user_id: Str, role: Role, make_edit: fn(edit State)) -> Text? {
  var before = state_with_oslo()
  force_claim(edit before, "1", step(status, "someone"))
  broken_rule(before, user_id, role, make_edit)
}

test "only the traveler says what they claim" {
  rule = "only the traveler says what they claim"
  expect objection(:returned, "ann", :traveler, db => move_to(edit db, :waiting, "ann")) is none
  expect objection(:returned, "pat", :admin, db => move_to(edit db, :waiting, "pat")) == rule
  expect objection(:waiting, "pat", :admin, db => move_to(edit db, :withdrawn, "pat")) == rule
  expect objection(:waiting, "pat", :admin, db => {
    move_to(edit db, :accepted, "pat")
    rewrite(edit db, filed => { filed.statement.itinerary.returned = feb_at(1, 18) })
  }) == rule
}

test "only an approver decides a claim, while it's waiting, and never their own" {
  (rule, verdict) =
    ("only another approver decides a waiting claim", each(Status.accepted, Status.returned))
  expect objection(:waiting, "pat", :approver, db => move_to(edit db, verdict, "pat")) is none
  expect objection(:waiting, "bo", :traveler, db => move_to(edit db, verdict, "bo")) == rule
  expect objection(:waiting, "ann", :admin, db => move_to(edit db, verdict, "ann")) == rule
  expect objection(:withdrawn, "pat", :admin, db => move_to(edit db, verdict, "pat")) == rule
}

const rule_on_versions = "an accepted version never changes"

test "an accepted claim can't be withdrawn or removed" {
  expect objection(:accepted, "ann", :admin, db => move_to(edit db, :withdrawn, "ann"))
    == rule_on_versions
  expect objection(:accepted, "ann", :admin, db => db.claims.remove("1")) == rule_on_versions
}

test "no later step drops, alters or makes up an accepted version" {
  var before = state_with_oslo()
  force_claim(edit before, "1", step(:accepted, "pat"))
  move_to(edit before, :waiting, "ann")
  (next, user_id) = each((Status.withdrawn, "ann"), (Status.accepted, "pat"))
  spoiling = each(0..5)
  broken = broken_rule(before, user_id, :approver, db => {
    move_to(edit db, next, user_id)
    rewrite(edit db, filed => match spoiling {
      0 => {}
      1 => filed.prior.clear()
      2 => filed.prior.push(filed.prior[0])
      3 => filed.prior[0].step.at = Moment.epoch() + 1000h
      else => filed.prior[0].statement.edit_value(shown => shown.lines.clear())
    })
  })

  expect if spoiling == 0 { broken is none } else { broken == rule_on_versions }
}

test "a claim's history only grows, in the name of whoever acted" {
  rule = "a claim's history only grows"
  expect objection(:returned, "ann", :admin, db => db.claims.remove("1")) == rule
  expect objection(:returned, "ann", :admin, db => move_to(edit db, :waiting, "pat")) == rule
  expect objection(:returned, "ann", :admin, db => force_claim(edit db, "1", step(:waiting, "ann")))
    == rule
}

test "a traveler can't replace a claim that's waiting, or one that they withdraw" {
  (rule, status) = ("a claim stays as it was submitted", each(Status.waiting, Status.returned))
  expect objection(status, "ann", :traveler, db => move_to(edit db, :withdrawn, "ann")) is none
  expect objection(:waiting, "ann", :traveler, db => move_to(edit db, :waiting, "ann")) == rule
  expect objection(status, "ann", :traveler, db => {
    move_to(edit db, :withdrawn, "ann")
    rewrite(edit db, filed => filed.statement.lines.clear())
  }) == rule
}

test "an approver can't have a claim paid to another address" {
  expect objection(:waiting, "pat", :approver, db => {
    move_to(edit db, :accepted, "pat")
    rewrite(edit db, filed => { filed.email = "pat@example.com" })
  }) == "a claim stays as it was submitted"
}

test "a claim begins by being submitted, and is never a draft again" {
  (rule, first) = ("a claim stays as it was submitted", step(:withdrawn, "ann"))
  expect objection(:withdrawn, "ann", :traveler, db => force_claim(edit db, "2", first)) == rule
  expect objection(:waiting, "ann", :traveler, db => move_to(edit db, :draft, "ann")) == rule
}

test "an acceptance can't be dated earlier or later than it's made" {
  shift = each(-1ms, 1ms)
  expect objection(:waiting, "pat", :approver, db => {
    move_to(edit db, :accepted, "pat")
    rewrite(edit db, filed => { filed.latest.at = filed.latest.at + shift })
  }) == "a step is dated when it's taken"
}

test "a step can't take a number that's been used or is still to come, and the count can't go back" {
  (rule, number) = ("a step is numbered after every earlier one", each(0, 2))
  expect objection(:waiting, "pat", :approver, db => {
    move_to(edit db, :returned, "pat")
    rewrite(edit db, filed => { filed.latest.number = number })
  }) == rule

  expect objection(:waiting, "pat", :admin, db => { db.steps_taken = -1 }) == rule
}

test "no step can have a total that's a cent away from its statement's" {
  (was, next, user_id) = each(
    (Status.returned, Status.waiting, "ann"),
    (Status.waiting, Status.withdrawn, "ann"),
    (Status.waiting, Status.returned, "pat"),
    (Status.waiting, Status.accepted, "pat"),
  )

  total: Amount = each(70.49, 70.51)
  expect objection(was, user_id, :approver, db => {
    move_to(edit db, next, user_id)
    rewrite(edit db, filed => { filed.latest.total = total })
  }) == "a claim's total is the sum of its paid meals"
}

const rule_on_quotas = "nobody goes over their quota of trips or submissions"

test "no change gives someone over 500 trips that aren't accepted" {
  status = each(Status.accepted, Status.withdrawn)
  broken = objection(status, "ann", :traveler, db => {
    for i in 0..500 { db.trips.insert("draft {i}", Private("ann", day_trip(2))) }
  })

  expect if status is :accepted { broken is none } else { broken == rule_on_quotas }
}

test "no change submits a trip for the 51st time" {
  var before = state_with_oslo()
  force_claim(edit before, "1", step(:withdrawn, "ann"))
  times = each(49, 50)
  rewrite(edit before, filed => { filed.earlier = List.filled(times, step(:waiting, "ann")) })
  broken = broken_rule(before, "ann", :traveler, db => move_to(edit db, :waiting, "ann"))
  expect if times == 49 { broken is none } else { broken == rule_on_quotas }
}

test "a trip is locked while its claim is waiting or accepted" {
  (rule, status) =
    ("a trip is locked while its claim stands", each(Status.waiting, Status.accepted))
  expect objection(:returned, "ann", :admin, db => db.trips.remove("1")) is none
  expect objection(status, "ann", :admin, db => db.trips.remove("1")) == rule
  expect objection(status, "ann", :admin, db => db.trips.put("1", Private("ann", day_trip(2))))
    == rule
}

test "a claim can't have a meal that was provided, or that the traveler was home for" {
  var home_early = day_trip(1)
  home_early.itinerary.returned = feb_at(1, 18)
  trip = each(home_early, Trip { ..day_trip(1), provided: [feb_meal(1, :lunch)] })
  expect objection(:withdrawn, "ann", :traveler, db => {
    force_submit(edit db, "2", day_trip(1))
    db.trips.put("2", Private("ann", trip))
  }) == "a meal is paid only if the traveler was away and it wasn't provided"
}

test "a claim can't have a meal that another standing claim pays" {
  status = each(Status.waiting, Status.accepted, Status.returned, Status.withdrawn)
  broken =
    objection(status, "ann", :traveler, db => force_claim(edit db, "2", step(:waiting, "ann")))
  expect if status is :waiting | :accepted {
    broken == "nobody is paid for a meal on two trips"
  } else {
    broken is none
  }
}

// Makes this edit to the first claim's statement, and gives it a total to match.
fn spoil_statement(edit db: State, spoil: fn(edit Statement)) {
  rewrite(edit db, filed => {
    spoil(edit filed.statement)
    filed.latest.total = filed.statement.total()
  })
}

// Ann submits her returned claim again, with this edit.
fn objection_to_statement(spoil: fn(edit Statement)) -> Text? {
  objection(:returned, "ann", :traveler, db => {
    move_to(edit db, :waiting, "ann")
    spoil_statement(edit db, spoil)
  })
}

test "a claim has its own trip's itinerary and marks, and the saved meal hours" {
  rule = "a claim has its own trip's itinerary and marks, and the saved meal hours"
  expect objection_to_statement(_ => {}) is none
  expect objection_to_statement(shown => { shown.itinerary.left = feb_at(1, 7, 30) }) == rule
  expect objection_to_statement(shown => { shown.hours.lunch = feb_at(1, 13).time }) == rule
  expect objection_to_statement(shown => { shown.lines[0].outcome = :provided }) == rule
}

test "nobody claims for someone else's trip" {
  var before = state_with_oslo()
  before.trips.insert("1", Private("bo", day_trip(1)))
  expect broken_rule(before, "ann", :admin, db => {
    force_submit(edit db, "1", day_trip(1))
    db.trips.put("1", Private("bo", day_trip(1)))
  }) == "a claim has its own trip's itinerary and marks, and the saved meal hours"
}

test "a claim can't list a meal twice, leave one out, or list one from outside its trip" {
  rule = "a claim lists each meal of its trip once"
  which = each(0, 1)
  expect objection_to_statement(shown => shown.lines.push(shown.lines[which])) == rule
  expect objection_to_statement(shown => { _ = shown.lines.remove(which) }) == rule
  expect objection_to_statement(shown => { shown.lines[which] = shown.lines[1 - which] }) == rule
  at_home = Line {
    slot: feb_meal(1, :breakfast),
    destination_id: "oslo",
    rate: 15,
    outcome: :on_other_trip,
  }

  expect objection_to_statement(shown => shown.lines.push(at_home)) == rule
}

test "a claim can't be for a year that was typed short" {
  var trip = day_trip(1)
  (trip.itinerary.left.date.year, trip.itinerary.returned.date.year) = (27, 27)
  expect objection(:accepted, "ann", :traveler, db => force_submit(edit db, "2", trip))
    == "a claim's trip starts in a four-digit year"
}

const rule_on_rates = "a meal has the saved rate of the place last reached"

test "a claim can't have a rate or a place's name other than the saved one" {
  rate: Rate = each(24.99, 25.01, 45.50)
  expect objection_to_statement(shown => { shown.lines[0].rate = rate }) == rule_on_rates
  expect objection_to_statement(shown => { shown.place_names["oslo"] = "Riga" }) == rule_on_rates
}

test "a meal can't have the rate of a place that was left, or one from another date" {
  var before = state_with_oslo(), trip = day_trip(1)
  changes: List<RateChange> = [
    RateChange { id: 1, starts: feb(2), rates: Rates { ..riga().rates, dinner: 40 } },
    RateChange { id: 2, starts: feb(1), rates: Rates { ..riga().rates, dinner: 30 } },
  ]
  before.destinations.insert("riga", Destination { ..riga(), changes })
  trip.itinerary.stops = [
    trip.itinerary.stops[0],
    Stop { id: 2, destination_id: "riga", arrived: feb_at(1, 19) },
  ]
  dinner: (Str, Rate) = each(("riga", 30), ("oslo", 45.50), ("riga", 20.25), ("riga", 40))
  broken = broken_rule(before, "ann", :traveler, db => {
    force_submit(edit db, "1", trip)
    spoil_statement(edit db, shown => {
      shown.lines[1].destination_id = dinner.0
      shown.lines[1].rate = dinner.1
    })
  })

  expect if dinner.1 == 30 { broken is none } else { broken == rule_on_rates }
}

const rule_on_meals_taken = "a claim leaves out just the meals that another pays or calls provided"
const rule_on_marks = "a claim pays no meal that a trip which can be edited shows as provided"

test "a meal that a claim says was provided isn't paid on another trip, whatever its status" {
  (status, lunch) =
    (each(Status.waiting, Status.accepted, Status.returned, Status.withdrawn), feb_meal(1, :lunch))
  var before = state_with_oslo(), morning = Trip { ..day_trip(1), provided: [lunch] }
  morning.itinerary.returned = feb_at(1, 14)
  force_submit(edit before, "1", morning)
  move_to(edit before, status, "someone")
  paying = broken_rule(before, "ann", :traveler, db => force_submit(edit db, "2", day_trip(1)))
  leaving =
    broken_rule(before, "ann", :traveler, db => force_submit(edit db, "2", day_trip(1), [lunch]))
  if status is :waiting | :accepted {
    expect paying == rule_on_meals_taken and leaving is none
  } else {
    expect paying == rule_on_marks and leaving == rule_on_meals_taken
  }
}

test "a draft's mark stops a payment if it's the same person's, and they were away for that meal" {
  (owner, marked, returned) = (
    each("ann", "bo"),
    each(feb_meal(1, :lunch), feb_meal(1, :breakfast)),
    each(feb_at(1, 14), feb_at(1, 12, 30)),
  )
  var before = state_with_oslo(), draft = Trip { ..day_trip(1), provided: [marked] }
  (draft.itinerary.left, draft.itinerary.returned) = (feb_at(1, 6), returned)
  before.trips.insert("draft", Private(owner, draft))
  broken = broken_rule(before, "ann", :traveler, db => force_submit(edit db, "1", day_trip(1)))
  is_stopped = owner == "ann" and marked.meal is :lunch and returned == feb_at(1, 14)
  expect if is_stopped { broken == rule_on_marks } else { broken is none }
}

test "a claim can't say that a meal was provided while another pays it" {
  (hosted, status) =
    (Trip { ..day_trip(1), provided: [feb_meal(1, :lunch)] }, each(Status.waiting, Status.accepted))
  expect objection(status, "ann", :traveler, db => {
    force_submit(edit db, "2", hosted, [feb_meal(1, :dinner)])
  }) == "no other claim pays a meal that this one calls provided"
}

test "a claim can't hide a mark by putting its meal down to another trip" {
  expect objection(:waiting, "ann", :traveler, db => {
    force_submit(edit db, "2", day_trip(1), [feb_meal(1, :lunch), feb_meal(1, :dinner)])
    db.trips.put("2", Private("ann", Trip { ..day_trip(1), provided: [feb_meal(1, :lunch)] }))
  }) == "a claim has its own trip's itinerary and marks, and the saved meal hours"
}

// ## Corrections

// Ann's day trip has been accepted. Since then, Oslo's lunch has risen to $30 and moved to 13:00.
fn after_acceptance() -> State {
  var db = state_with_oslo(), dearer = oslo()
  force_claim(edit db, "1", step(:accepted, "pat"))
  dearer.rates.lunch = 30
  db.destinations.put("oslo", dearer)
  db.destinations.insert("riga", riga())
  db.policy.hours.lunch = feb_at(1, 13).time
  db
}

fn two_days() -> Trip {
  var trip = day_trip(1)
  trip.itinerary.returned = feb_at(2, 14)
  trip
}

fn objection_to_correction(trip: Trip, spoil: fn(edit Statement)) -> Text? {
  var before = after_acceptance()
  before.trips.put("1", Private("ann", trip))
  broken_rule(before, "ann", :traveler, db => {
    force_correction(edit db, trip)
    spoil_statement(edit db, spoil)
  })
}

test "a correction keeps its hours, and the rate of each meal that stays at its destination" {
  expect objection_to_correction(two_days(), shown => {
    expect shown.lines.map(line => line.rate) == [25, 45.50, 15, 30]
  }) is none

  expect objection_to_correction(two_days(), shown => { shown.lines[0].rate = 30 }) == rule_on_rates
  expect objection_to_correction(two_days(), shown => { shown.lines[3].rate = 25 }) == rule_on_rates
  expect objection_to_correction(two_days(), shown => { shown.hours.lunch = feb_at(1, 13).time })
    == "a claim has its own trip's itinerary and marks, and the saved meal hours"

  var moved = day_trip(1)
  moved.itinerary.stops[0].destination_id = "riga"
  expect objection_to_correction(moved, _ => {}) is none
  expect objection_to_correction(moved, shown => { shown.lines[0].rate = 25 }) == rule_on_rates
}

test "an accepted version holds its meals until it's replaced, and a waiting correction holds its own" {
  (status, day) =
    (each(Status.waiting, Status.returned, Status.withdrawn, Status.accepted), each(1, 2))
  is_held = status is :waiting or (day == 2) == (status is :accepted)
  var before = after_acceptance()
  force_correction(edit before, day_trip(2))
  if status is not :waiting { move_to(edit before, status, "someone") }
  (lunch, dinner) = (feb_meal(day, :lunch), feb_meal(day, :dinner))
  paying = broken_rule(before, "ann", :traveler, db => force_submit(edit db, "2", day_trip(day)))
  leaving = broken_rule(before, "ann", :traveler, db => force_submit(edit db, "2", day_trip(day), [
    lunch,
    dinner,
  ]))
  marking = broken_rule(before, "ann", :traveler, db => force_submit(edit db, "2", Trip {
    ..day_trip(day),
    provided: [lunch, dinner],
  }))

  if is_held {
    expect paying == "nobody is paid for a meal on two trips" and leaving is none
    expect marking == "no other claim pays a meal that this one calls provided"
  } else {
    expect paying is none and leaving == rule_on_meals_taken and marking is none
  }
}

test "an open correction's mark stops a payment, by the hours of the version that it corrects" {
  is_open = each(true, false)
  var before = after_acceptance(), hosted = Trip { ..two_days(), provided: [feb_meal(2, :lunch)] }
  hosted.itinerary.returned = feb_at(2, 12, 45)
  if is_open { hosted.correction = Correction { of_version: 1 } }
  before.trips.put("1", Private("ann", hosted))
  broken = broken_rule(before, "ann", :traveler, db => force_submit(edit db, "2", day_trip(2)))
  expect if is_open { broken == rule_on_marks } else { broken is none }
}

test "a correction has a reason, and differs by more than a stop's id" {
  rule = "a correction changes something, and says why"
  var renumbered = day_trip(1), before = after_acceptance()
  renumbered.itinerary.stops[0].id = 7
  expect objection_to_correction(each(day_trip(1), renumbered), _ => {}) == rule
  before.trips.put("1", Private("ann", two_days()))
  expect broken_rule(before, "ann", :traveler, db => {
    force_correction(edit db, two_days())
    rewrite(edit db, filed => { filed.latest.reason = " " })
  }) == rule
}

test "an accepted trip only changes by a correction of its latest version, and is never removed" {
  (rule, status) = (
    "a trip is locked while its claim stands",
    each(Status.waiting, Status.returned, Status.accepted),
  )
  var before = after_acceptance()
  force_correction(edit before, two_days())
  if status is not :waiting { move_to(edit before, status, "pat") }
  correcting = Trip { ..two_days(), correction: Correction { of_version: 1 } }
  broken = broken_rule(before, "ann", :admin, db => db.trips.put("1", Private("ann", correcting)))
  expect if status is :returned { broken is none } else { broken == rule }
  before.trips.put("1", Private("ann", correcting))
  expect broken_rule(before, "ann", :admin, db => db.trips.remove("1")) == rule
}

// ## Questions

const rule_on_answers = "a questioned meal is only paid once it's been answered"

fn about_dinner(status: Status, number: Int, amount: Amount = 45.50, text: Str = "Words") -> Step {
  Step {
    ..step(status, "someone"),
    number,
    remarks: [Remark { slot: feb_meal(1, :dinner), amount, text }],
  }
}

// Starts from a withdrawn claim for each step. Ann then submits another trip, with these answers.
fn objection_after(
  steps: [Step],
  answers: [Remark] = [],
  trip: Trip = day_trip(1),
  owner: Str = "ann",
) -> Text? {
  var before = state_with_oslo()
  for i, said in steps {
    filed = claim_with(before, [said, step(:withdrawn, owner)])
    before.claims.put("earlier {i}", Private(owner, filed))
  }

  broken_rule(before, "ann", :traveler, db => {
    force_submit(edit db, "1", trip)
    rewrite(edit db, filed => { filed.latest.remarks = answers })
  })
}

test "a claim that pays a questioned meal answers it in words, for at least that much" {
  (asked, answer) = (about_dinner(:returned, 1), about_dinner(:waiting, 2).remarks[0])
  expect objection_after([asked], answers: [answer]) is none
  expect objection_after([asked]) == rule_on_answers
  poor = each(
    Remark { ..answer, text: " " },
    Remark { ..answer, amount: 45.49 },
    Remark { ..answer, slot: feb_meal(1, :lunch) },
  )

  expect objection_after([asked], answers: [poor]) == rule_on_answers
}

test "an answer on another claim will do, if it's as good and came after the last question" {
  asked = about_dinner(:returned, 2)
  expect objection_after([about_dinner(:waiting, 3), asked]) is none
  poor = each(
    about_dinner(:waiting, 1),
    about_dinner(:waiting, 3, amount: 45.49),
    about_dinner(:waiting, 3, text: ""),
  )

  expect objection_after([about_dinner(:returned, 0), asked, poor]) == rule_on_answers
}

test "no answer is needed for a meal that isn't paid, or for someone else's" {
  (asked, hosted) =
    (about_dinner(:returned, 1), Trip { ..day_trip(1), provided: [feb_meal(1, :dinner)] })
  expect objection_after([asked], trip: hosted) is none
  expect objection_after([asked], trip: day_trip(2)) is none
  expect objection_after([asked], owner: "bo") is none
}

test "the currency is fixed once there's a claim" {
  expect objection(:withdrawn, "bo", :admin, db => { db.policy.currency = "EUR" })
    == "the currency is fixed once there's a claim"
}
