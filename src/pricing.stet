// Prices a trip, by gathering from the store what its allowance depends on.
import ../share/meals { MealHours, Slot }
import ../share/rates { Destination, Rate }
import ../share/statement { Line, Statement }
import ./access { Viewer }
import ./allowance { Facts }
import ./held_meals
import ./records { Trip }
import ./rules/meal_rules
import ./rules/terms { has_meal, pays_same_meal }
import ./state { State }

// `accepted` is the version that this corrects, if it's a correction.
pub fn statement_to_submit(
  db: State,
  who: Viewer,
  id: Str,
  trip: Trip,
  accepted: Statement?,
) -> Statement {
  claim every other_id: Text {
    other_id == id or not pays_same_meal(db.claims.row(other_id), who.id, result)
  }

  claim every line in result.lines {
    line.outcome is :provided
      or (line.outcome is :on_other_trip) == any other_id: Text {
        other_id != id and has_meal(db.claims.row(other_id), who.id, line.slot)
      }
  }

  statement_for(db, trip, held_meals.meals_taken(db, who, apart_from: id), accepted)
}

pub fn hours_for(db: State, accepted: Statement?) -> MealHours {
  accepted?.hours else db.policy.hours
}

pub fn statement_for(
  db: State,
  trip: Trip,
  taken: Set<Slot>,
  accepted: Statement? = none,
) -> Statement {
  spec hours = accepted?.hours else db.policy.hours
  claim result.itinerary == trip.itinerary and result.hours == hours
  claim meal_rules.is_complete(result.lines, trip.itinerary, hours)
  claim meal_rules.follows_marks(result.lines, trip.provided)
  claim terms.is_at_saved_rates(db.destinations, result, accepted?.lines else [])
  claim every line in result.lines {
    if line.outcome is :paid {
      trip.itinerary.is_away_at(line.slot.falls_at(hours))
        and not trip.provided.has(line.slot)
        and not taken.has(line.slot)
    }
  }

  claim every line in result.lines {
    line.outcome is :provided or (line.outcome is :on_other_trip) == taken.has(line.slot)
  }

  allowance.statement_for(Facts {
    itinerary: trip.itinerary,
    places: places_on(db, trip),
    hours: hours_for(db, accepted),
    provided: trip.provided,
    on_other_trips: taken,
    kept_rates: rates_in(accepted?.lines else []),
  })
}

fn rates_in(lines: [Line]) -> Map<(Slot, Text), Rate> {
  claim every line in lines { result.has((line.slot, line.destination_id)) }
  claim every place, rate in result {
    any line in lines {
      (line.slot, line.destination_id) == place and line.rate == rate
    }
  }

  Map.of(lines, line => ((line.slot, copy line.destination_id), line.rate))
}

fn places_on(db: State, trip: Trip) -> Map<Text, Destination> {
  claim every id, place in result { db.destinations.row(id) == place }
  claim every stop in trip.itinerary.stops { result.has(stop.destination_id) }

  Map.of(trip.itinerary.stops, stop => {
    place = db.destinations.get(stop.destination_id) else panic("a destination is never removed")
    (copy stop.destination_id, place)
  })
}
