// The terms in which the rules, and other files' claims, speak of saved trips and claims. They're
// here to check the code, so nothing that prices or shows a trip may call one outside a claim.
import server/private_rows { Private }
import server/store
import ../../share/meals { MealHours, Slot }
import ../../share/rates { Destination }
import ../../share/remarks { Remark }
import ../../share/statement { Line, Statement, accounts_for }
import ../records { Accepted, Claim, Said, Trip }
import ../state { DestinationIndexes, State }
import ./meal_rules
import ./rows { inside }

// ## Versions

pub spec fn saved_versions(db: State, id: Str) -> List<Accepted> {
  opaque
  stored = db.claims.row(id) else return []
  versions_in(inside(stored))
}

pub spec fn versions_in(filed: Claim) -> List<Accepted> {
  if filed.status() is not :accepted { return filed.prior }
  statement = Frozen.of(filed.statement)
  filed.prior + [
    Accepted {
      email: filed.email,
      statement,
      step: filed.latest,
      steps_before: filed.earlier.size,
    },
  ]
}

// ## Rates

pub type Destinations = store.Table<Text, Destination, store.InMemory, DestinationIndexes>

pub spec fn is_at_saved_rates(places: Destinations, laid_out: Statement, accepted: [Line]) -> Bool {
  opaque
  has_names = every stop in laid_out.itinerary.stops {
    is_named(places, laid_out, stop.destination_id)
  }

  has_names and every line in laid_out.lines {
    meal_rules.is_at_right_place(laid_out.itinerary, laid_out.hours, line)
      and if accepted.any(kept => is_same_meal_and_place(kept, line)) {
        accepted.any(kept => is_same_meal_and_place(kept, line) and kept.rate == line.rate)
      } else {
        has_rate(places, line)
      }
  }
}

spec fn is_same_meal_and_place(a: Line, b: Line) -> Bool {
  a.slot == b.slot and a.destination_id == b.destination_id
}

// An approver knows a destination only by its name.
internal fn is_named(places: Destinations, laid_out: Statement, id: Str) -> Bool {
  places.get(id) is some(place) and laid_out.place_names.get(id) == place.name
}

internal fn has_rate(places: Destinations, line: Line) -> Bool {
  places.get(line.destination_id) is some(place)
    and line.rate == meal_rules.rate_of(place, line.slot)
}

// ## Meals that other claims hold

pub spec fn pays(lines: [Line], slot: Slot) -> Bool {
  any line in lines { line.slot == slot and line.outcome is :paid }
}

// Tests what holds a claim's meals: its latest accepted version, and a submission that's waiting.
// This doesn't call `Claim.accepted`, or a mistake there would change the rules too.
internal fn any_standing(filed: Claim, is_so: fn(Statement) -> Bool) -> Bool {
  (filed.status().is_standing() and is_so(filed.statement))
    or (filed.status() is not :accepted
      and filed.prior.last() is some(kept)
      and is_so(kept.statement.value))
}

// Whether the row is a standing claim of this person's that pays the meal or calls it provided.
pub spec fn has_meal(row: Private<Claim>?, owner: Str, slot: Slot) -> Bool {
  opaque
  row is some(stored)
    and stored.owner == owner
    and any_standing(inside(stored), held => accounts_for(held.lines, slot))
}

// Whether the row is a standing claim of this person's that pays a meal which `laid_out` pays too.
pub spec fn pays_same_meal(row: Private<Claim>?, owner: Str, laid_out: Statement) -> Bool {
  opaque
  row is some(stored)
    and stored.owner == owner
    and any_standing(inside(stored), held => laid_out.pays_a_meal_of(held))
}

// Whether the row is a standing claim of this person's that pays a meal which `laid_out` says was
// provided.
pub spec fn pays_provided_meal(row: Private<Claim>?, owner: Str, laid_out: Statement) -> Bool {
  opaque
  row is some(stored)
    and stored.owner == owner
    and any_standing(inside(stored), held => laid_out.provided_but_paid_by(held) is not none)
}

pub spec fn fits_other_claims(db: State, id: Str, owner: Str, lines: [Line]) -> Bool {
  opaque
  every line in lines {
    line.outcome is :provided
      or (line.outcome is :on_other_trip) == is_elsewhere(db, id, owner, line.slot)
  }
}

internal spec fn is_elsewhere(db: State, id: Str, owner: Str, slot: Slot) -> Bool {
  any other_id: Text {
    other_id != id and has_meal(db.claims.row(other_id), owner, slot)
  }
}

// ## Marks on other trips

// Whether this person can edit that trip, or its open correction, and it shows as provided a meal
// which `lines` pay. A mark doesn't show unless they were away for its meal.
pub spec fn has_mark_on(db: State, id: Str, owner: Str, lines: [Line]) -> Bool {
  db.trips.row(id) is some(stored)
    and stored.owner == owner
    and hours_if_editable(inside(stored), db.claims.row(id), db.policy.hours) is some(hours)
    and marks_paid_meal(inside(stored), hours, lines)
}

spec fn marks_paid_meal(trip: Trip, hours: MealHours, lines: [Line]) -> Bool {
  opaque
  any slot in trip.provided {
    pays(lines, slot) and meal_rules.was_away(trip.itinerary, hours, slot)
  }
}

// The hours that a trip is laid out by, or none while it's locked. This doesn't call `Trip.status`,
// or a mistake there would change the rule too.
internal fn hours_if_editable(
  trip: Trip,
  its_claim: Private<Claim>?,
  saved_hours: MealHours,
) -> MealHours? {
  filed = inside(its_claim else return saved_hours)
  if filed.status() is :waiting { return none }
  if filed.count_versions() == 0 { return saved_hours }
  if trip.correction?.of_version != filed.count_versions() { return none }
  if filed.status() is :accepted {
    filed.statement.hours
  } else {
    filed.prior.last()?.statement.hours
  }
}

// ## Questions

pub spec fn has_every_answer(db: State, owner: Str, lines: [Line], answers: [Remark]) -> Bool {
  opaque
  every line in lines {
    line.amount() == 0
      or answers.any(answer => covers(answer, line))
      or is_answered(db, owner, line)
  }
}

// Whether every question about the line's meal has been followed by a reply that covers it.
pub spec fn is_answered(db: State, owner: Str, line: Line) -> Bool {
  every asked: Said {
    if was_said(db, owner, asked) and asked.is_question and asked.remark.slot == line.slot {
      any reply: Said {
        was_said(db, owner, reply) and replies_to(reply, asked, line)
      }
    }
  }
}

pub spec fn was_said(db: State, owner: Str, one: Said) -> Bool {
  opaque
  any id: Text { has_said(db.claims.row(id), id, owner, one) }
}

// Whether the row is a claim of this person's that has this question or reply.
pub spec fn has_said(row: Private<Claim>?, id: Str, owner: Str, one: Said) -> Bool {
  opaque
  row is some(stored) and stored.owner == owner and inside(stored).has(id, one)
}

internal fn replies_to(reply: Said, asked: Said, line: Line) -> Bool {
  not reply.is_question and reply.order >= asked.order and covers(reply.remark, line)
}

pub fn covers(answer: Remark, line: Line) -> Bool {
  answer.slot == line.slot and not answer.text.is_blank() and answer.amount >= line.amount()
}
