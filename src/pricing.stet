// Gathers from the store what a trip's allowance depends on.
import ../share/rates { Destination }
import ../share/statement { Statement }
import ../share/meals { Slot }
import ./access { Viewer }
import ./allowance { Facts }
import ./records { Claim, Trip }
import ./state { State }

// A claim that stands keeps the statement that was submitted. Any other trip is priced afresh.
pub fn current_statement(db: State, trip: Trip, filed: Claim?, taken: Set<Slot>) -> Statement {
  if filed is some(found) and found.status().is_standing() { return found.statement }
  statement_for(db, trip, taken)
}

// The meals that the traveler's standing claims account for. That includes those that were
// provided, or a second trip could claim a meal that the first says was free.
pub fn meals_taken(db: State, who: Viewer) -> Set<Slot> {
  var taken = Set<Slot>()
  for id in db.claims.all_with_key(it => it.traveler, who.id).keys() {
    filed = access.own_claim(db, who, id) else continue
    if not filed.status().is_standing() { continue }
    for line in filed.statement.lines {
      if line.outcome is not :on_other_trip { taken.add(line.slot) }
    }
  }

  taken
}

pub fn statement_for(db: State, trip: Trip, taken: Set<Slot>) -> Statement {
  allowance.statement_for(Facts {
    itinerary: trip.itinerary,
    places: places_on(db, trip),
    hours: db.policy.hours,
    provided: trip.provided,
    on_other_trips: taken,
  })
}

fn places_on(db: State, trip: Trip) -> Map<Text, Destination> {
  Map.of(trip.itinerary.stops, stop => {
    place = db.destinations.get(stop.destination_id) else panic("a destination is never removed")
    (copy stop.destination_id, place)
  })
}
