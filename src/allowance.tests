import ../share/itinerary { Stop }
import ../share/meals { When, usual_hours }
import ../share/rates { Amount, RateChange, Rates }
import ./helpers/samples { feb, feb_at, feb_meal, oslo, riga }

fn trip(left: When, stops: [(Str, When)], returned: When) -> Facts {
  var places = Map<Text, Destination>()
  places["oslo"] = oslo()
  places["riga"] = riga()
  route = stops.map(((destination_id, arrived)) => Stop { id: 0, destination_id, arrived })
  Facts {
    itinerary: Itinerary { purpose: "Visit", left, stops: route, returned },
    places,
    hours: usual_hours,
    provided: [],
    on_other_trips: Set(),
  }
}

fn amounts(facts: Facts) -> List<Amount> { lay_out(facts).map(line => line.amount()) }

test "each meal gets the rate of the place last reached, or of the first stop on the way out" {
  facts = trip(feb_at(1, 6), [("oslo", feb_at(1, 14)), ("riga", feb_at(2, 16))], feb_at(3, 13))
  expect amounts(facts) == [15, 25, 45.50, 15, 25, 20.25, 8, 12]
  expect statement_for(facts).total() == 165.75
}

test "leaving on a meal's hour earns it, and returning on it doesn't" {
  stops: [(Str, When)] = [("oslo", feb_at(1, 14))]
  expect amounts(trip(feb_at(1, 12, 30), stops, feb_at(1, 19))) == [25]
  expect amounts(trip(feb_at(1, 12, 31), stops, feb_at(1, 19, 1))) == [45.50]
  expect amounts(trip(feb_at(1, 12, 31), stops, feb_at(1, 19))).is_empty()
}

test "a place that's reached on the hour counts, and of two at once the later stop does" {
  expect amounts(
    trip(feb_at(1, 18), [("oslo", feb_at(1, each(18, 19))), ("riga", feb_at(1, 19))], feb_at(1, 23))
  ) == [20.25]
  expect amounts(
    trip(feb_at(1, 18), [("oslo", feb_at(1, 18)), ("riga", feb_at(1, 19, 1))], feb_at(1, 23))
  ) == [45.50]
}

test "a meal that was provided, or that another trip has, is listed but not paid" {
  var facts = trip(feb_at(1, 6), [("oslo", feb_at(1, 9))], feb_at(2, 8))
  facts.provided = [feb_meal(1, :lunch), feb_meal(9, :dinner)]
  facts.on_other_trips = Set.of([feb_meal(1, :breakfast)])
  expect lay_out(facts).map(line => line.outcome) == [:on_other_trip, :provided, :paid, :paid]
  expect statement_for(facts).total() == 60.50
}

test "rates that change during a trip apply from their date" {
  var facts = trip(feb_at(1, 18), [("oslo", feb_at(1, 18))], feb_at(2, 8))
  raise = RateChange {
    id: 1,
    starts: feb(2),
    rates: Rates { breakfast: 16, lunch: 26, dinner: 46 },
  }

  facts.places["oslo"] = Destination { ..oslo(), changes: [raise] }
  expect amounts(facts) == [45.50, 16]
}
