// Gathers from the store what a trip's allowance depends on.
import ../share/meals { MealHours, Slot }
import ../share/rates { Destination, Rate }
import ../share/statement { Line, Statement }
import ../share/status { Status }
import ./access { Viewer }
import ./allowance { Facts }
import ./held_meals
import ./records { Claim, Trip }
import ./rules/meal_rules
import ./rules/terms { has_mark_on, has_meal, pays_provided_meal, pays_same_meal }
import ./state { State }

// For a trip that hasn't been accepted, or for a correction. One that's waiting keeps the statement
// that was submitted, and any other is priced afresh.
pub fn current_statement(db: State, trip: Trip, filed: Claim?, taken: Set<Slot>) -> Statement {
  if filed is some(found) and found.status() is :waiting { return found.statement }
  statement_for(db, trip, taken, filed?.accepted())
}

// `accepted` is the version that this corrects, if it's a correction.
pub fn statement_to_submit(
  db: State,
  who: Viewer,
  id: Str,
  trip: Trip,
  accepted: Statement?,
) -> Statement {
  claim every other_id: Text {
    other_id == id or not pays_same_meal(db.claims.row(other_id), who.id, result)
  }

  claim every line in result.lines {
    line.outcome is :provided
      or (line.outcome is :on_other_trip) == any other_id: Text {
        other_id != id and has_meal(db.claims.row(other_id), who.id, line.slot)
      }
  }

  statement_for(db, trip, held_meals.meals_taken(db, who, apart_from: id), accepted)
}

// A meal that a trip marks as provided, and the name of another trip whose claim pays it.
pub data Disagreement { slot: Slot, purpose: Text, is_accepted: Bool }

pub fn disagreement(db: State, who: Viewer, id: Str, laid_out: Statement) -> Disagreement? {
  claim (result is not none) == any other_id: Text {
    other_id != id and pays_provided_meal(db.claims.row(other_id), who.id, laid_out)
  }

  for other_id in db.claims.all_with_key(it => it.traveler, who.id).keys() {
    if other_id == id { continue }
    filed = access.own_claim(db, who, other_id) else continue
    if filed.accepted() is some(accepted)
        and laid_out.provided_but_paid_by(accepted) is some(slot) {
      return Disagreement { slot, purpose: accepted.itinerary.purpose, is_accepted: true }
    }

    if filed.status() is :waiting and laid_out.provided_but_paid_by(filed.statement) is some(slot) {
      return Disagreement { slot, purpose: filed.statement.itinerary.purpose, is_accepted: false }
    }
  }

  none
}

// A meal that a trip would pay, and the name of another trip that shows it as provided.
pub data Mark { slot: Slot, purpose: Text, is_on_correction: Bool }

// This looks at the trips that can be edited, since a meal that any other marks is already taken.
pub fn mark_elsewhere(db: State, who: Viewer, id: Str, lines: [Line]) -> Mark? {
  claim (result is not none)
    == any other_id: Text { other_id != id and has_mark_on(db, other_id, who.id, lines) }

  paid = Set.of(lines.filter(line => line.outcome is :paid).map(line => line.slot))
  prove every slot: Slot { paid.has(slot) == terms.pays(lines, slot) }
  ids = access.trip_ids(db, who)
  for done, other_id in ids {
    invariant every i in 0..done { ids[i] == id or not has_mark_on(db, ids[i], who.id, lines) }

    if other_id == id { continue }
    stored = db.trips.get(other_id) else continue
    other = access.own(who, stored) else panic("the index has only their own trips")
    if not other.provided.any(slot => paid.has(slot)) { continue }
    if mark_among(db, other, access.own_claim(db, who, other_id), paid) is some(mark) {
      prove has_mark_on(db, other_id, who.id, lines)
      return mark
    }
  }

  none
}

fn mark_among(db: State, trip: Trip, filed: Claim?, meals: Set<Slot>) -> Mark? {
  (accepted, is_on_correction) = (filed?.accepted(), trip.open_correction(filed) is not none)
  if filed?.status() == Status.waiting or (accepted is not none and not is_on_correction) {
    return none
  }

  hours = hours_for(db, accepted)
  slot = try trip.provided.first_where(
    it => meals.has(it) and trip.itinerary.is_away_at(it.falls_at(hours))
  )
  Mark { slot, purpose: trip.itinerary.purpose, is_on_correction }
}

pub fn hours_for(db: State, accepted: Statement?) -> MealHours {
  accepted?.hours else db.policy.hours
}

pub fn statement_for(
  db: State,
  trip: Trip,
  taken: Set<Slot>,
  accepted: Statement? = none,
) -> Statement {
  spec hours = accepted?.hours else db.policy.hours
  claim result.itinerary == trip.itinerary and result.hours == hours
  claim meal_rules.is_complete(result.lines, trip.itinerary, hours)
  claim meal_rules.follows_marks(result.lines, trip.provided)
  claim terms.is_at_saved_rates(db.destinations, result, accepted?.lines else [])
  claim every line in result.lines {
    if line.outcome is :paid {
      trip.itinerary.is_away_at(line.slot.falls_at(hours))
        and not trip.provided.has(line.slot)
        and not taken.has(line.slot)
    }
  }

  claim every line in result.lines {
    line.outcome is :provided or (line.outcome is :on_other_trip) == taken.has(line.slot)
  }

  allowance.statement_for(Facts {
    itinerary: trip.itinerary,
    places: places_on(db, trip),
    hours: hours_for(db, accepted),
    provided: trip.provided,
    on_other_trips: taken,
    kept_rates: rates_in(accepted?.lines else []),
  })
}

fn rates_in(lines: [Line]) -> Map<(Slot, Text), Rate> {
  claim every line in lines { result.has((line.slot, line.destination_id)) }
  claim every place, rate in result {
    any line in lines {
      (line.slot, line.destination_id) == place and line.rate == rate
    }
  }

  Map.of(lines, line => ((line.slot, copy line.destination_id), line.rate))
}

fn places_on(db: State, trip: Trip) -> Map<Text, Destination> {
  claim every id, place in result { db.destinations.row(id) == place }
  claim every stop in trip.itinerary.stops { result.has(stop.destination_id) }

  Map.of(trip.itinerary.stops, stop => {
    place = db.destinations.get(stop.destination_id) else panic("a destination is never removed")
    (copy stop.destination_id, place)
  })
}
