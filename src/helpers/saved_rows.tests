// Builds saved data by hand, with no checks at all, for what a scene can't bring about: a change
// that breaks a rule, an exact moment, or a row from an earlier release. Trips are Ann's.
import server/private_rows { Private }
import server/saved_state
import ../../share/itinerary { Itinerary, Stop }
import ../../share/meals { Slot }
import ../../share/statement { Statement }
import ../../share/status { Status }
import ../pricing
import ../records { Claim, Step, Trip }
import ../roles { Role }
import ../state { State }
import ./samples { feb_at, oslo, riga }

// A new server's data, with Oslo saved under the id "oslo".
pub fn state_with_oslo() -> State {
  var db = State {}
  db.destinations.insert("oslo", oslo())
  db
}

// Lunch and dinner in Oslo on that day of February, for $70.50.
pub fn day_trip(day: Int) -> Trip {
  stops: List<Stop> = [Stop { id: 1, destination_id: "oslo", arrived: feb_at(day, 9) }]
  Trip {
    itinerary: Itinerary {
      purpose: "Visit",
      left: feb_at(day, 8),
      stops,
      returned: feb_at(day, 20),
    },
  }
}

// The first day's trip, with February 2's breakfast and lunch as well.
pub fn two_day_trip() -> Trip {
  var trip = day_trip(1)
  trip.itinerary.returned = feb_at(2, 14)
  trip
}

// A step of a day trip's claim. Its time and its number are those that `objection_from` expects.
pub fn step(status: Status, by_id: Str) -> Step {
  Step { status, by_id, at: Moment.epoch(), total: 70.50, number: 1 }
}

// A claim with this history, priced as if Ann's other claims had the meals in `taken`.
pub fn claim_with(db: State, steps: [Step], trip: Trip = day_trip(1), taken: [Slot] = []) -> Claim {
  statement = pricing.statement_for(db, trip, Set.of(taken))
  latest = Step { ..steps[steps.size - 1], total: statement.total() }
  Claim { email: "", statement, earlier: steps[..steps.size - 1], latest }
}

// Saves the trip, and a claim for it that has just this step.
pub fn force_claim(
  edit db: State,
  id: Str,
  only: Step,
  trip: Trip = day_trip(1),
  taken: [Slot] = [],
) {
  filed = claim_with(db, [only], trip: trip, taken: taken)
  db.trips.put(id, Private("ann", trip))
  db.claims.put(id, Private("ann", filed))
}

pub fn force_submit(edit db: State, id: Str, trip: Trip, taken: [Slot] = []) {
  force_claim(edit db, id, step(:waiting, "ann"), trip: trip, taken: taken)
}

// ## Changing the claim whose id is "1"

pub fn first_claim(db: State) -> Claim {
  stored = db.claims.get("1") else panic("there's a first claim")
  stored.read(private_rows.read_as("ann")) else panic("it's Ann's")
}

pub fn rewrite(edit db: State, make_edit: fn(edit Claim)) {
  var filed = first_claim(db)
  make_edit(edit filed)
  db.claims.put("1", Private("ann", filed))
}

pub fn move_to(edit db: State, status: Status, by_id: Str) {
  rewrite(edit db, filed => { filed = filed.followed_by(step(status, by_id)) })
}

// Makes this edit to the first claim's statement, and gives it a total to match.
pub fn spoil_statement(edit db: State, spoil: fn(edit Statement)) {
  rewrite(edit db, filed => {
    spoil(edit filed.statement)
    filed.latest.total = filed.statement.total()
  })
}

// Submits this trip as a correction. It leaves the saved trip alone.
pub fn force_correction(edit db: State, trip: Trip) {
  statement = pricing.statement_for(db, trip, Set(), first_claim(db).accepted())
  latest = Step { ..step(:waiting, "ann"), total: statement.total(), reason: "My mistake." }
  rewrite(edit db, filed => { filed = Claim { ..filed.followed_by(latest), statement } })
}

// Ann's day trip has been accepted. Since then, Oslo's lunch has risen to $30 and moved to 13:00.
pub fn accepted_at_old_rates() -> State {
  var db = state_with_oslo(), dearer = oslo()
  force_claim(edit db, "1", step(:accepted, "pat"))
  dearer.rates.lunch = 30
  db.destinations.put("oslo", dearer)
  db.destinations.insert("riga", riga())
  db.policy.hours.lunch = feb_at(1, 13).time
  db
}

// ## Asking the rules

// The first of `State.rules` that refuses this user's edit, if any does.
pub fn objection_from(before: State, user_id: Str, role: Role, make_edit: fn(edit State)) -> Text? {
  var after = copy before, tx = saved_state.fake_tx(user_id, Moment.epoch(), role.rank())
  after.steps_taken += 1
  make_edit(edit after)
  saved_state.run_rules(before, after, edit tx)
  tx.broken_rule.map(rule => "{rule.text()}")
}

// Starts from one claim of Ann's that has this status, and returns the rule that the edit breaks.
pub fn objection(status: Status, user_id: Str, role: Role, make_edit: fn(edit State)) -> Text? {
  var before = state_with_oslo()
  force_claim(edit before, "1", step(status, "someone"))
  objection_from(before, user_id, role, make_edit)
}

// The same for a correction that Ann submits after `accepted_at_old_rates`, with this edit.
pub fn objection_to_correction(trip: Trip, spoil: fn(edit Statement)) -> Text? {
  var before = accepted_at_old_rates()
  before.trips.put("1", Private("ann", trip))
  objection_from(before, "ann", :traveler, db => {
    force_correction(edit db, trip)
    spoil_statement(edit db, spoil)
  })
}
