// These break each rule on purpose, and check which rule objects.
import server/private_rows { Private }
import ../../share/status { Status }
import ../helpers/samples { feb_at, feb_meal }
import ../helpers/saved_rows {
  accepted_at_old_rates, day_trip, force_claim, force_correction, force_submit, move_to, objection,
  objection_from, state_with_oslo, step, two_day_trip,
}
import ../records { Correction, Trip }

const rule_on_meals_taken = "a claim leaves out just the meals that another pays or calls provided"

const rule_on_marks = "a claim pays no meal that a trip which can be edited shows as provided"

test "a claim can't have a meal that another standing claim pays" {
  status = each(Status.waiting, Status.accepted, Status.returned, Status.withdrawn)
  broken =
    objection(status, "ann", :traveler, db => force_claim(edit db, "2", step(:waiting, "ann")))
  expect if status is :waiting | :accepted {
    broken == "nobody is paid for a meal on two trips"
  } else {
    broken is none
  }
}

test "a meal that a claim says was provided isn't paid on another trip, whatever its status" {
  (status, lunch) =
    (each(Status.waiting, Status.accepted, Status.returned, Status.withdrawn), feb_meal(1, :lunch))
  var before = state_with_oslo(), morning = Trip { ..day_trip(1), provided: [lunch] }
  morning.itinerary.returned = feb_at(1, 14)
  force_submit(edit before, "1", morning)
  move_to(edit before, status, "someone")
  paying = objection_from(before, "ann", :traveler, db => force_submit(edit db, "2", day_trip(1)))
  leaving =
    objection_from(before, "ann", :traveler, db => force_submit(edit db, "2", day_trip(1), [lunch]))
  if status is :waiting | :accepted {
    expect paying == rule_on_meals_taken and leaving is none
  } else {
    expect paying == rule_on_marks and leaving == rule_on_meals_taken
  }
}

test "a draft's mark stops a payment if it's the same person's, and they were away for that meal" {
  (owner, marked, returned) = (
    each("ann", "bo"),
    each(feb_meal(1, :lunch), feb_meal(1, :breakfast)),
    each(feb_at(1, 14), feb_at(1, 12, 30)),
  )
  var before = state_with_oslo(), draft = Trip { ..day_trip(1), provided: [marked] }
  (draft.itinerary.left, draft.itinerary.returned) = (feb_at(1, 6), returned)
  before.trips.insert("draft", Private(owner, draft))
  broken = objection_from(before, "ann", :traveler, db => force_submit(edit db, "1", day_trip(1)))
  is_stopped = owner == "ann" and marked.meal is :lunch and returned == feb_at(1, 14)
  expect if is_stopped { broken == rule_on_marks } else { broken is none }
}

test "a claim can't say that a meal was provided while another pays it" {
  (hosted, status) =
    (Trip { ..day_trip(1), provided: [feb_meal(1, :lunch)] }, each(Status.waiting, Status.accepted))
  expect objection(status, "ann", :traveler, db => {
    force_submit(edit db, "2", hosted, [feb_meal(1, :dinner)])
  }) == "no other claim pays a meal that this one calls provided"
}

test "an accepted version holds its meals until it's replaced, and a waiting correction holds its own" {
  (status, day) =
    (each(Status.waiting, Status.returned, Status.withdrawn, Status.accepted), each(1, 2))
  is_held = status is :waiting or (day == 2) == (status is :accepted)
  var before = accepted_at_old_rates()
  force_correction(edit before, day_trip(2))
  if status is not :waiting { move_to(edit before, status, "someone") }
  (lunch, dinner) = (feb_meal(day, :lunch), feb_meal(day, :dinner))
  paying = objection_from(before, "ann", :traveler, db => force_submit(edit db, "2", day_trip(day)))
  leaving = objection_from(
    before,
    "ann",
    :traveler,
    db => force_submit(edit db, "2", day_trip(day), [lunch, dinner]),
  )
  marking = objection_from(before, "ann", :traveler, db => force_submit(edit db, "2", Trip {
    ..day_trip(day),
    provided: [lunch, dinner],
  }))

  if is_held {
    expect paying == "nobody is paid for a meal on two trips" and leaving is none
    expect marking == "no other claim pays a meal that this one calls provided"
  } else {
    expect paying is none and leaving == rule_on_meals_taken and marking is none
  }
}

test "an open correction's mark stops a payment, by the hours of the version that it corrects" {
  is_open = each(true, false)
  var before = accepted_at_old_rates()
  var hosted = Trip { ..two_day_trip(), provided: [feb_meal(2, :lunch)] }
  hosted.itinerary.returned = feb_at(2, 12, 45)
  if is_open { hosted.correction = Correction { of_version: 1 } }
  before.trips.put("1", Private("ann", hosted))
  broken = objection_from(before, "ann", :traveler, db => force_submit(edit db, "2", day_trip(2)))
  expect if is_open { broken == rule_on_marks } else { broken is none }
}
