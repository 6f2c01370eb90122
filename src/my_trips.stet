// What a traveler sees of their own trips.
import server/backend { User }
import ../share/statement { Statement }
import ./access
import ./entry { Entry }
import ./pricing
import ./state { State }

pub data TripDetail { entered: Entry, statement: Statement }

export query one(user: User, db: State, id: Text) -> TripDetail {
  trip = access.trip(db, access.viewer(user), id)
  TripDetail { entered: Entry(trip.itinerary), statement: pricing.statement_for(db, trip) }
}
