import time
import ../share/itinerary { Stop }
import ../share/meals { When, clock_time, usual_hours }
import ../share/rates { Amount, RateChange, Rates }

pub fn february(day: Int) -> time.Date {
  time.Date.of(2027, 2, day) else panic("that's in February")
}

pub fn at(day: Int, hour: Int, minute: Int = 0) -> When {
  When { date: february(day), time: clock_time(hour, minute) }
}

pub fn slot(day: Int, meal: Meal) -> Slot { Slot { date: february(day), meal } }

// No two rates are alike, so an amount shows which place and which meal it's for.
pub fn oslo() -> Destination {
  Destination { name: "Oslo", rates: Rates { breakfast: 15, lunch: 25, dinner: 45.50 } }
}

pub fn riga() -> Destination {
  Destination { name: "Riga", rates: Rates { breakfast: 8, lunch: 12, dinner: 20.25 } }
}

fn trip(left: When, stops: [(Str, When)], returned: When) -> Facts {
  var places = Map<Text, Destination>()
  places["oslo"] = oslo()
  places["riga"] = riga()
  route = stops.map(((destination_id, arrived)) => Stop { id: 0, destination_id, arrived })
  Facts {
    itinerary: Itinerary { purpose: "Audit", left, stops: route, returned },
    places,
    hours: usual_hours,
    provided: [],
    on_other_trips: Set(),
  }
}

fn amounts(facts: Facts) -> List<Amount> { lay_out(facts).map(line => line.amount()) }

test "each meal gets the rate of the place last reached, or of the first stop on the way out" {
  facts = trip(at(1, 6), [("oslo", at(1, 14)), ("riga", at(2, 16))], at(3, 13))
  expect amounts(facts) == [15, 25, 45.50, 15, 25, 20.25, 8, 12]
  expect statement_for(facts).total() == 165.75
}

test "leaving on a meal's hour earns it, and returning on it doesn't" {
  stops: [(Str, When)] = [("oslo", at(1, 14))]
  expect amounts(trip(at(1, 12, 30), stops, at(1, 19))) == [25]
  expect amounts(trip(at(1, 12, 31), stops, at(1, 19, 1))) == [45.50]
  expect amounts(trip(at(1, 12, 31), stops, at(1, 19))).is_empty()
}

test "a place that's reached on the hour counts, and of two at once the later stop does" {
  expect amounts(trip(at(1, 18), [("oslo", at(1, each(18, 19))), ("riga", at(1, 19))], at(1, 23)))
    == [20.25]
  expect amounts(trip(at(1, 18), [("oslo", at(1, 18)), ("riga", at(1, 19, 1))], at(1, 23)))
    == [45.50]
}

test "a meal that was provided, or that another trip has, is listed but not paid" {
  var facts = trip(at(1, 6), [("oslo", at(1, 9))], at(2, 8))
  facts.provided = [slot(1, :lunch), slot(9, :dinner)]
  facts.on_other_trips = Set.of([slot(1, :breakfast)])
  expect lay_out(facts).map(line => line.outcome) == [:on_other_trip, :provided, :paid, :paid]
  expect statement_for(facts).total() == 60.50
}

test "rates that change during a trip apply from their date" {
  var facts = trip(at(1, 18), [("oslo", at(1, 18))], at(2, 8))
  raise = RateChange {
    id: 1,
    starts: february(2),
    rates: Rates { breakfast: 16, lunch: 26, dinner: 46 },
  }

  facts.places["oslo"] = Destination { ..oslo(), changes: [raise] }
  expect amounts(facts) == [45.50, 16]
}
