// These break each rule on purpose, and check which rule objects.
import server/private_rows { Private }
import ../../share/rates { Amount }
import ../../share/status { Status }
import ../helpers/samples { feb_at }
import ../helpers/saved_rows {
  accepted_at_old_rates, day_trip, force_claim, force_correction, move_to, objection,
  objection_from, objection_to_correction, rewrite, state_with_oslo, step, two_day_trip,
}
import ../records { Correction, Trip }

test "only the traveler says what they claim" {
  rule = "only the traveler says what they claim"
  expect objection(:returned, "ann", :traveler, db => move_to(edit db, :waiting, "ann")) is none
  expect objection(:returned, "pat", :admin, db => move_to(edit db, :waiting, "pat")) == rule
  expect objection(:waiting, "pat", :admin, db => move_to(edit db, :withdrawn, "pat")) == rule
  expect objection(:waiting, "pat", :admin, db => {
    move_to(edit db, :accepted, "pat")
    rewrite(edit db, filed => { filed.statement.itinerary.returned = feb_at(1, 18) })
  }) == rule
}

test "only an approver decides a claim, while it's waiting, and never their own" {
  (rule, verdict) =
    ("only another approver decides a waiting claim", each(Status.accepted, Status.returned))
  expect objection(:waiting, "pat", :approver, db => move_to(edit db, verdict, "pat")) is none
  expect objection(:waiting, "bo", :traveler, db => move_to(edit db, verdict, "bo")) == rule
  expect objection(:waiting, "ann", :admin, db => move_to(edit db, verdict, "ann")) == rule
  expect objection(:withdrawn, "pat", :admin, db => move_to(edit db, verdict, "pat")) == rule
}

const rule_on_versions = "an accepted version never changes"

test "an accepted claim can't be withdrawn or removed" {
  expect objection(:accepted, "ann", :admin, db => move_to(edit db, :withdrawn, "ann"))
    == rule_on_versions
  expect objection(:accepted, "ann", :admin, db => db.claims.remove("1")) == rule_on_versions
}

test "no later step drops, alters or makes up an accepted version" {
  var before = state_with_oslo()
  force_claim(edit before, "1", step(:accepted, "pat"))
  move_to(edit before, :waiting, "ann")
  (next, user_id) = each((Status.withdrawn, "ann"), (Status.accepted, "pat"))
  spoiling = each(0..5)
  broken = objection_from(before, user_id, :approver, db => {
    move_to(edit db, next, user_id)
    rewrite(edit db, filed => match spoiling {
      0 => {}
      1 => filed.prior.clear()
      2 => filed.prior.push(filed.prior[0])
      3 => filed.prior[0].step.at = Moment.epoch() + 1000h
      else => filed.prior[0].statement.edit_value(shown => shown.lines.clear())
    })
  })

  expect if spoiling == 0 { broken is none } else { broken == rule_on_versions }
}

test "a claim's history only grows, in the name of whoever acted" {
  rule = "a claim's history only grows"
  expect objection(:returned, "ann", :admin, db => db.claims.remove("1")) == rule
  expect objection(:returned, "ann", :admin, db => move_to(edit db, :waiting, "pat")) == rule
  expect objection(:returned, "ann", :admin, db => force_claim(edit db, "1", step(:waiting, "ann")))
    == rule
}

test "a traveler can't replace a claim that's waiting, or one that they withdraw" {
  (rule, status) = ("a claim stays as it was submitted", each(Status.waiting, Status.returned))
  expect objection(status, "ann", :traveler, db => move_to(edit db, :withdrawn, "ann")) is none
  expect objection(:waiting, "ann", :traveler, db => move_to(edit db, :waiting, "ann")) == rule
  expect objection(status, "ann", :traveler, db => {
    move_to(edit db, :withdrawn, "ann")
    rewrite(edit db, filed => filed.statement.lines.clear())
  }) == rule
}

test "an approver can't have a claim paid to another address" {
  expect objection(:waiting, "pat", :approver, db => {
    move_to(edit db, :accepted, "pat")
    rewrite(edit db, filed => { filed.email = "pat@example.com" })
  }) == "a claim stays as it was submitted"
}

test "a claim begins by being submitted, and is never a draft again" {
  (rule, first) = ("a claim stays as it was submitted", step(:withdrawn, "ann"))
  expect objection(:withdrawn, "ann", :traveler, db => force_claim(edit db, "2", first)) == rule
  expect objection(:waiting, "ann", :traveler, db => move_to(edit db, :draft, "ann")) == rule
}

test "an acceptance can't be dated earlier or later than it's made" {
  shift = each(-1ms, 1ms)
  expect objection(:waiting, "pat", :approver, db => {
    move_to(edit db, :accepted, "pat")
    rewrite(edit db, filed => { filed.latest.at = filed.latest.at + shift })
  }) == "a step is dated when it's taken"
}

test "a step can't take a number that's been used or is still to come, and the count can't go back" {
  (rule, number) = ("a step is numbered after every earlier one", each(0, 2))
  expect objection(:waiting, "pat", :approver, db => {
    move_to(edit db, :returned, "pat")
    rewrite(edit db, filed => { filed.latest.number = number })
  }) == rule

  expect objection(:waiting, "pat", :admin, db => { db.steps_taken = -1 }) == rule
}

test "no step can have a total that's a cent away from its statement's" {
  (was, next, user_id) = each(
    (Status.returned, Status.waiting, "ann"),
    (Status.waiting, Status.withdrawn, "ann"),
    (Status.waiting, Status.returned, "pat"),
    (Status.waiting, Status.accepted, "pat"),
  )

  total: Amount = each(70.49, 70.51)
  expect objection(was, user_id, :approver, db => {
    move_to(edit db, next, user_id)
    rewrite(edit db, filed => { filed.latest.total = total })
  }) == "a claim's total is the sum of its paid meals"
}

const rule_on_quotas = "nobody goes over their quota of trips or submissions"

test "no change gives someone over 500 trips that aren't accepted" {
  status = each(Status.accepted, Status.withdrawn)
  broken = objection(status, "ann", :traveler, db => {
    for i in 0..500 { db.trips.insert("draft {i}", Private("ann", day_trip(2))) }
  })

  expect if status is :accepted { broken is none } else { broken == rule_on_quotas }
}

test "no change submits a trip for the 51st time" {
  var before = state_with_oslo()
  force_claim(edit before, "1", step(:withdrawn, "ann"))
  times = each(49, 50)
  rewrite(edit before, filed => { filed.earlier = List.filled(times, step(:waiting, "ann")) })
  broken = objection_from(before, "ann", :traveler, db => move_to(edit db, :waiting, "ann"))
  expect if times == 49 { broken is none } else { broken == rule_on_quotas }
}

test "a trip is locked while its claim is waiting or accepted" {
  (rule, status) =
    ("a trip is locked while its claim stands", each(Status.waiting, Status.accepted))
  expect objection(:returned, "ann", :admin, db => db.trips.remove("1")) is none
  expect objection(status, "ann", :admin, db => db.trips.remove("1")) == rule
  expect objection(status, "ann", :admin, db => db.trips.put("1", Private("ann", day_trip(2))))
    == rule
}

test "a correction has a reason, and differs by more than a stop's id" {
  rule = "a correction changes something, and says why"
  var renumbered = day_trip(1), before = accepted_at_old_rates()
  renumbered.itinerary.stops[0].id = 7
  expect objection_to_correction(each(day_trip(1), renumbered), _ => {}) == rule
  before.trips.put("1", Private("ann", two_day_trip()))
  expect objection_from(before, "ann", :traveler, db => {
    force_correction(edit db, two_day_trip())
    rewrite(edit db, filed => { filed.latest.reason = " " })
  }) == rule
}

test "an accepted trip only changes by a correction of its latest version, and is never removed" {
  (rule, status) = (
    "a trip is locked while its claim stands",
    each(Status.waiting, Status.returned, Status.accepted),
  )
  var before = accepted_at_old_rates()
  force_correction(edit before, two_day_trip())
  if status is not :waiting { move_to(edit before, status, "pat") }
  correcting = Trip { ..two_day_trip(), correction: Correction { of_version: 1 } }
  broken =
    objection_from(before, "ann", :admin, db => db.trips.put("1", Private("ann", correcting)))
  expect if status is :returned { broken is none } else { broken == rule }
  before.trips.put("1", Private("ann", correcting))
  expect objection_from(before, "ann", :admin, db => db.trips.remove("1")) == rule
}
