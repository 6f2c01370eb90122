// These tests break each rule in `State.rules` on purpose. The mutations never do, so nothing else
// would notice if a rule were weakened or removed.
import ../share/rates { Rate, RateChange, Rates }
import ./helpers/samples { feb }
import ./helpers/saved_rows { day_trip, objection, objection_from, state_with_oslo }

fn destination(name: Str, rate: Rate) -> Destination {
  Destination { name, rates: Rates { breakfast: rate, lunch: rate, dinner: rate } }
}

// Returns whether the rules let this user make the edit.
fn is_allowed(user_id: Str, role: Role, make_edit: fn(edit State)) -> Bool {
  var before = state_with_oslo()
  before.trips.insert("draft", Private("ann", day_trip(1)))
  objection_from(before, user_id, role, make_edit) is none
}

test "only an administrator sets someone else's name" {
  expect is_allowed("ann", :traveler, db => db.names.put("ann", "Ann"))
  expect not is_allowed("bo", each(Role.traveler, Role.approver), db => db.names.put("ann", "Ann"))
  expect is_allowed("bo", :admin, db => db.names.put("ann", "Ann"))
}

test "only an administrator changes the rates, and nobody removes a destination" {
  (id, richer) = (each("oslo", "new"), destination("Bergen", 99))
  expect is_allowed("bo", :admin, db => db.destinations.put(id, richer))
  expect not is_allowed("bo", :approver, db => db.destinations.put(id, richer))
  expect not is_allowed("bo", :admin, db => db.destinations.remove("oslo"))
}

test "new rates start in a four-digit year" {
  var place = destination("Oslo", 10), starts = feb(1)
  starts.year = each(999, 1000)
  place.changes.push(RateChange { id: 1, starts, rates: place.rates })
  expect is_allowed("bo", :admin, db => db.destinations.put("oslo", place)) == (starts.year == 1000)
}

test "only an administrator changes the policy" {
  role = each(Role.traveler, Role.approver, Role.admin)
  expect is_allowed("bo", role, db => { db.policy.zone = "Europe/Oslo" }) == (role is :admin)
}

test "only the traveler adds, changes or removes their trip" {
  (user_id, id) = (each("ann", "bo"), each("draft", "new"))
  expect is_allowed(user_id, :admin, db => db.trips.put(id, Private("ann", day_trip(2))))
    == (user_id == "ann")
  expect is_allowed(user_id, :admin, db => db.trips.remove("draft")) == (user_id == "ann")
  expect not is_allowed(user_id, :admin, db => db.trips.put("draft", Private("bo", day_trip(1))))
}

test "the currency is fixed once there's a claim" {
  expect objection(:withdrawn, "bo", :admin, db => { db.policy.currency = "EUR" })
    == "the currency is fixed once there's a claim"
}
