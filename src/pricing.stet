// Prices a trip by the rates and the hours that are saved now.
import ../share/rates { Destination }
import ../share/statement { Statement }
import ./allowance { Facts }
import ./state { State, Trip }

pub fn statement_for(db: State, trip: Trip) -> Statement {
  allowance.statement_for(Facts {
    itinerary: trip.itinerary,
    places: places_on(db, trip),
    hours: db.policy.hours,
    provided: trip.provided,
    on_other_trips: [],
  })
}

fn places_on(db: State, trip: Trip) -> Map<Text, Destination> {
  Map.of(trip.itinerary.stops, stop => {
    place = db.destinations.get(stop.destination_id) else panic("a destination is never removed")
    (copy stop.destination_id, place)
  })
}
