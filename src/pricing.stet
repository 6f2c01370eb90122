// Gathers from the store what a trip's allowance depends on.
import ../share/meals { Slot }
import ../share/rates { Destination }
import ../share/statement { Statement }
import ./access { Viewer }
import ./allowance { Facts }
import ./records { Claim, Trip }
import ./state { State }

// A claim that stands keeps the statement that was submitted. Any other trip is priced afresh.
pub fn current_statement(db: State, trip: Trip, filed: Claim?, taken: Set<Slot>) -> Statement {
  if filed is some(found) and found.status().is_standing() { return found.statement }
  statement_for(db, trip, taken)
}

pub fn statement_to_submit(db: State, who: Viewer, trip: Trip) -> Statement {
  claim every id: Text {
    if db.claims.row(id) is some(stored)
        and access.own(who, stored) is some(filed)
        and filed.status().is_standing() {
      not result.pays_a_meal_of(filed.statement)
    }
  }

  statement_for(db, trip, meals_taken(db, who))
}

// The meals that the traveler's standing claims account for. That includes those that were
// provided, or a second trip could claim a meal that the first says was free.
pub fn meals_taken(db: State, who: Viewer) -> Set<Slot> {
  claim every claim_id: Text { is_covered(db, who, claim_id, result) }

  var taken = Set<Slot>()
  ids = db.claims.all_with_key(it => it.traveler, who.id).keys()
  for done, id in ids {
    invariant every i in 0..done { is_covered(db, who, ids[i], taken) }

    filed = access.own_claim(db, who, id) else continue
    if filed.status().is_standing() { add_meals(edit taken, filed.statement) }
  }

  taken
}

fn add_meals(edit taken: Set<Slot>, laid_out: Statement) {
  claim every slot in old taken { taken.has(slot) }
  claim has_meals_of(taken, laid_out)

  for line in laid_out.lines {
    if line.outcome is not :on_other_trip { taken.add(line.slot) }
  }
}

spec fn has_meals_of(taken: Set<Slot>, laid_out: Statement) -> Bool {
  every line in laid_out.lines { line.outcome is :on_other_trip or taken.has(line.slot) }
}

spec fn is_covered(db: State, who: Viewer, id: Str, taken: Set<Slot>) -> Bool {
  if db.claims.row(id) is some(stored)
      and access.own(who, stored) is some(filed)
      and filed.status().is_standing() {
    has_meals_of(taken, filed.statement)
  }
}

pub fn statement_for(db: State, trip: Trip, taken: Set<Slot>) -> Statement {
  claim every line in result.lines {
    if line.outcome is :paid {
      trip.itinerary.is_away_at(line.slot.falls_at(db.policy.hours))
        and not trip.provided.has(line.slot)
        and not taken.has(line.slot)
    }
  }

  allowance.statement_for(Facts {
    itinerary: trip.itinerary,
    places: places_on(db, trip),
    hours: db.policy.hours,
    provided: trip.provided,
    on_other_trips: taken,
  })
}

fn places_on(db: State, trip: Trip) -> Map<Text, Destination> {
  Map.of(trip.itinerary.stops, stop => {
    place = db.destinations.get(stop.destination_id) else panic("a destination is never removed")
    (copy stop.destination_id, place)
  })
}
