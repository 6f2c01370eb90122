// The rules on what a submitted claim lists: its own trip's meals, each once and at the right rate.
import ../../share/meals { MealHours }
import ../../share/statement { Line, Statement }
import ../records { Claim, Trip }
import ../state { State }
import ./meal_rules
import ./rows { every_submission, inside }
import ./terms { Destinations, has_rate, is_at_saved_rates, is_named }

pub fn copies_its_trip(before: State, after: State) -> Bool {
  every_submission(before, after, (id, owner, filed) => {
    stored = after.trips.get(id) else return false
    stored.owner == owner and is_copy_of(inside(stored), hours_due(after, filed), filed.statement)
  })
}

fn is_copy_of(trip: Trip, hours: MealHours, laid_out: Statement) -> Bool {
  laid_out.itinerary == trip.itinerary
    and laid_out.hours == hours
    and meal_rules.follows_marks(laid_out.lines, trip.provided)
}

// A correction has the hours of the version that it corrects.
fn hours_due(db: State, filed: Claim) -> MealHours {
  if filed.prior.last() is some(kept) { kept.statement.hours } else { db.policy.hours }
}

pub fn lists_each_meal_once(before: State, after: State) -> Bool {
  every_submission(before, after, (_, _, filed) => {
    Statement { lines, itinerary, hours, .. } = filed.statement
    meal_rules.lists_each_meal_once(lines, itinerary, hours)
  })
}

// The year 27 is shown as "27", so a meal in it could pass for one that's already been paid.
pub fn has_full_years(before: State, after: State) -> Bool {
  every_submission(before, after, (_, _, filed) => filed.statement.itinerary.left.date.year >= 1000)
}

pub fn has_saved_rates(before: State, after: State) -> Bool {
  every_submission(before, after, (_, _, filed) => {
    kept =
      filed.prior.last() else return agrees_with_places(after.destinations, filed.statement, [])
    agrees_with_places(after.destinations, filed.statement, kept.statement.lines)
  })
}

// `accepted` has the lines of the version that this corrects, if there is one.
fn agrees_with_places(places: Destinations, laid_out: Statement, accepted: [Line]) -> Bool {
  claim result == is_at_saved_rates(places, laid_out, accepted)

  listed = Set.of(accepted.map(line => (line.slot, copy line.destination_id)))
  priced = Set.of(accepted.map(line => (line.slot, copy line.destination_id, line.rate)))
  laid_out.itinerary.stops.all(stop => is_named(places, laid_out, stop.destination_id))
    and laid_out.lines.all(line => {
      meal_rules.has_right_place(laid_out.itinerary, laid_out.hours, line)
        and if listed.has((line.slot, line.destination_id)) {
          priced.has((line.slot, line.destination_id, line.rate))
        } else {
          has_rate(places, line)
        }
    })
}

// ## What mustn't go wrong

// A meal is paid only if the traveler was away at its hour and it wasn't provided. That needs no
// rule of its own, since it follows from what `copies_its_trip` and `lists_each_meal_once` test.
pub proof fn pays_only_meals_due(trip: Trip, hours: MealHours, laid_out: Statement) {
  require is_copy_of(trip, hours, laid_out)
  require meal_rules.lists_each_meal_once(laid_out.lines, laid_out.itinerary, laid_out.hours)
  claim every line in laid_out.lines {
    if line.outcome is :paid {
      trip.itinerary.is_away_at(line.slot.falls_at(hours)) and not trip.provided.has(line.slot)
    }
  }
}
