// What a traveler sees of their own trips.
import server/backend { Now, User }
import ../share/rates { Amount }
import ../share/statement { Statement }
import ../share/status { Status }
import ./access { Viewer }
import ./entry { Entry }
import ./office
import ./pricing
import ./state { State }

// What a traveler was looking at when they chose to submit, withdraw or delete a trip. The total is
// here because the rates and their other trips can change it, and `steps` counts the claim's
// history.
pub data Version { id: Text, revision: Int, steps: Int, total: Amount }

// `obstacle` says why the trip can't be submitted yet.
pub data TripDetail {
  version: Version,
  status: Status,
  entered: Entry,
  statement: Statement,
  obstacle: Text?,
}

export query one(user: User, db: State, now: Now, id: Text) -> TripDetail {
  describe(db, access.viewer(user), id, now)
}

pub fn describe(db: State, who: Viewer, id: Str, now: Moment) -> TripDetail {
  (trip, filed) = (access.trip(db, who, id), access.own_claim(db, who, id))
  laid_out = pricing.current_statement(db, trip, filed, pricing.meals_taken(db, who))
  TripDetail {
    version: Version {
      id,
      revision: trip.revision,
      steps: filed?.history().size else 0,
      total: laid_out.total(),
    },
    status: filed?.status() else :draft,
    entered: Entry(trip.itinerary),
    statement: laid_out,
    obstacle: obstacle(db, laid_out, now),
  }
}

fn obstacle(db: State, laid_out: Statement, now: Moment) -> Text? {
  (clock, returned) = (office.local_time(db, now), laid_out.itinerary.returned)
  if (clock.date, clock.time) < (returned.date, returned.time) {
    return "You can submit this once your return has passed on the office's clock ({db.policy.zone})."
  }

  if laid_out.total() == 0 { return "There's nothing to claim on this trip." }
  none
}
