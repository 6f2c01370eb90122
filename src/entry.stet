// An itinerary as the traveler's form has it, and the checks that it has to pass.
import calls
import time
import ../share/itinerary { Itinerary, Purpose, Stop, max_days, max_stops }
import ../share/meals { When }
import ./state { State }
import ./years

pub data StopEntry { key id: Int, destination_id: Text?, arrived: When }
pub data Entry { purpose: Purpose, left: When, stops: List<StopEntry>, returned: When }

pub fn Entry.new(saved: Itinerary) -> Entry {
  stops = saved.stops.map(stop => StopEntry {
    id: stop.id,
    destination_id: stop.destination_id,
    arrived: stop.arrived,
  })

  Entry { purpose: saved.purpose, left: saved.left, stops, returned: saved.returned }
}

// Fails with a message at the first field that's wrong. A retired destination is only allowed if
// it's among `earlier_stops`.
pub fn Entry.checked(self, db: State, earlier_stops: [Stop] = []) -> Itinerary {
  // It's the trip that was entered.
  claim if succeeds {
    result.left == @left
      and result.returned == @returned
      and result.stops.size == @stops.size
      and every i, stop in result.stops { is_entered_as(stop, @stops[i]) }
  }

  // Its times are in order, so the last stop on the list that has been reached is the latest one.
  claim if succeeds {
    moment(@left) < moment(@returned) and every i in 0..@stops.size { is_in_order(self, i) }
  }

  years.check_is_full(@left.date, "left.date")
  check_length(self)
  var stops = List<Stop>()
  for i, stop in @stops {
    invariant stops.size == i
    invariant every done in 0..i {
      is_entered_as(stops[done], @stops[done]) and is_in_order(self, done)
    }

    destination_id = checked_place(db, stop, earlier_stops, "stops[{i}].destination_id")
    check_arrival(self, i)
    stops.push(Stop { id: stop.id, destination_id, arrived: stop.arrived })
  }

  if stops.is_empty() { fail calls.invalid("Add the place that you went to.") }
  if stops.size > max_stops {
    fail calls.invalid("A trip can have up to {max_stops} stops.")
  }

  Itinerary { purpose: @purpose, left: @left, stops, returned: @returned }
}

fn check_length(entered: Entry) {
  if entered.returned.position() <= entered.left.position() {
    fail calls.invalid("Your return has to be after you left.", field: "returned.date")
  }

  if time.days_between(entered.left.date, entered.returned.date) >= max_days {
    fail calls.invalid(
      "A trip can cover up to {max_days} days. Enter a longer one in parts.",
      field: "returned.date",
    )
  }
}

fn checked_place(db: State, stop: StopEntry, earlier_stops: [Stop], field: Str) -> Text {
  id = stop.destination_id else fail calls.invalid("Choose a destination.", field: field)
  place = db.destinations.get(id) else fail calls.invalid("Choose a destination.", field: field)
  if place.is_retired and not earlier_stops.any(earlier => earlier.destination_id == id) {
    fail calls.invalid("{place.name} is no longer offered. Choose another.", field: field)
  }

  id
}

fn check_arrival(entered: Entry, index: Int) {
  claim succeeds == is_in_order(entered, index)

  field: Text = "stops[{index}].arrived.date"
  arrived = entered.stops[index].arrived.position()
  if arrived < entered.left.position() {
    fail calls.invalid("Stop {index + 1} is before you left.", field: field)
  }

  if index > 0 and arrived < entered.stops[index - 1].arrived.position() {
    fail calls.invalid("Stop {index + 1} is before you reached stop {index}.", field: field)
  }

  if arrived > entered.returned.position() {
    fail calls.invalid("Stop {index + 1} is after you returned.", field: field)
  }
}

// ## The rules, as the claims state them

spec fn moment(at: When) -> Moment { at.date.at(at.time) }

spec fn is_entered_as(stop: Stop, typed: StopEntry) -> Bool {
  typed.destination_id == stop.destination_id and typed.arrived == stop.arrived
}

spec fn is_in_order(entered: Entry, index: Int) -> Bool {
  stop = entered.stops.get(index) else return false
  previous = entered.stops.get(index - 1)?.arrived else entered.left
  moment(previous) <= moment(stop.arrived)
    and moment(entered.left) <= moment(stop.arrived)
    and moment(stop.arrived) <= moment(entered.returned)
}
