// What the lines of a statement have to be. The claims in allowance.stet and the rules on every
// change both use these, and the code that prices a trip mustn't. They go by the standard library's
// moments, so they don't share its arithmetic on times.
import ../../share/itinerary { Itinerary, Stop }
import ../../share/meals { MealHours, Slot }
import ../../share/rates { Destination, Rate }
import ../../share/statement { Line }

// There's one line for each meal that the traveler was away for, and none for any other.
pub fn lists_each_meal_once(lines: [Line], route: Itinerary, hours: MealHours) -> Bool {
  claim result == is_complete(lines, route, hours)

  var listed = Set<Slot>()
  for done, line in lines {
    invariant every slot: Slot {
      listed.has(slot) == any i in 0..done { lines[i].slot == slot }
    }

    invariant every j in 0..done {
      was_away(route, hours, lines[j].slot) and every i in 0..j { lines[i].slot != lines[j].slot }
    }

    if listed.has(line.slot) or not was_away(route, hours, line.slot) { return false }
    listed.add(line.slot)
  }

  misses_no_meal(listed, route, hours)
}

pub spec fn is_complete(lines: [Line], route: Itinerary, hours: MealHours) -> Bool {
  opaque
  has_just_those = every slot: Slot {
    was_away(route, hours, slot) == any line in lines { line.slot == slot }
  }

  has_just_those and every i, a in lines {
    every j, b in lines { i == j or a.slot != b.slot }
  }
}

fn misses_no_meal(listed: Set<Slot>, route: Itinerary, hours: MealHours) -> Bool {
  claim result == every slot: Slot { listed.has(slot) or not was_away(route, hours, slot) }

  route.left.date.through(route.returned.date).all(date => {
    [
      Slot { date, meal: :breakfast },
      Slot { date, meal: :lunch },
      Slot { date, meal: :dinner },
    ].all(slot => listed.has(slot) or not was_away(route, hours, slot))
  })
}

// A meal is listed as provided just if the traveler marked it, whatever another trip says.
pub fn follows_marks(lines: [Line], provided: [Slot]) -> Bool {
  lines.all(line => (line.outcome is :provided) == provided.has(line.slot))
}

pub fn was_away(route: Itinerary, hours: MealHours, slot: Slot) -> Bool {
  route.left.date.at(route.left.time) <= hour_of(hours, slot)
    and hour_of(hours, slot) < route.returned.date.at(route.returned.time)
}

fn hour_of(hours: MealHours, slot: Slot) -> Moment {
  slot.date.at(match slot.meal {
    :breakfast => hours.breakfast
    :lunch => hours.lunch
    :dinner => hours.dinner
  })
}

// The line's destination is the last stop reached by the meal's hour, or else the first stop.
pub fn has_right_place(route: Itinerary, hours: MealHours, line: Line) -> Bool {
  claim result == is_at_right_place(route, hours, line)

  hour = hour_of(hours, line.slot)
  index = route.stops.find_last_where(stop => is_reached(stop, hour)) else 0
  line.destination_id == route.stops[index].destination_id
}

pub spec fn is_at_right_place(route: Itinerary, hours: MealHours, line: Line) -> Bool {
  opaque
  hour = hour_of(hours, line.slot)
  any i, stop in route.stops {
    line.destination_id == stop.destination_id
      and (i == 0 or is_reached(stop, hour))
      and every later in i + 1..route.stops.size { not is_reached(route.stops[later], hour) }
  }
}

fn is_reached(stop: Stop, hour: Moment) -> Bool { stop.arrived.date.at(stop.arrived.time) <= hour }

pub fn rate_of(place: Destination, slot: Slot) -> Rate {
  match slot.meal {
    :breakfast => place.rates_on(slot.date).breakfast
    :lunch => place.rates_on(slot.date).lunch
    :dinner => place.rates_on(slot.date).dinner
  }
}
