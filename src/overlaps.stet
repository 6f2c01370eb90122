// Finds a traveler's other trips that overlap the one on a screen.
import fields
import ../share/itinerary { Itinerary }
import ../share/meals { Slot, When }
import ../share/rates { Amount }
import ../share/statement { Statement }
import ../share/status { Status }
import ./access { Viewer }
import ./held_meals
import ./pricing
import ./records { Claim }
import ./rules/terms { has_meal }
import ./state { State }

// One line of the card. An accepted trip has the number of its latest `version`.
pub data Overlap {
  id: Text,
  purpose: Text,
  left: When,
  returned: When,
  status: Status,
  total: Amount,
  version: Int?,
  is_correction: Bool,
}

pub Overlap is fields.Fields

// For the traveler. A trip that they can edit counts as it is now, and not as it was submitted.
pub fn with_trip(db: State, who: Viewer, id: Str, shown: Statement) -> List<Overlap> {
  claim if succeeds { has_every_holder(db, who.id, id, shown, result) }
  claim if succeeds { has_only_other_trips(db, who.id, id, result) }

  span = Span(shown)
  standing = among_claims(db, who, who.id, id, span).filter(line => line.status.is_standing())
  in_order(standing + among_editable(db, who, id, span))
}

// For an approver. This reads no trip, so it only has what was submitted.
pub fn with_claim(
  db: State,
  who: Viewer,
  traveler_id: Text,
  id: Str,
  shown: Statement,
) -> List<Overlap> {
  claim if succeeds { has_every_holder(db, traveler_id, id, shown, result) }
  claim if succeeds { has_only_other_trips(db, traveler_id, id, result) }

  in_order(among_claims(db, who, traveler_id, id, Span(shown)))
}

fn in_order(lines: [Overlap]) -> List<Overlap> {
  lines.sorted_by(line => (line.left.position(), line.id[..], line.is_correction))
}

// The times and meals of the trip that's on the screen.
data Span { left: When, returned: When, meals: Set<Slot> }

fn Span.new(shown: Statement) -> Span {
  meals = Set.of(shown.lines.map(line => line.slot))
  Span { left: shown.itinerary.left, returned: shown.itinerary.returned, meals }
}

// Trips whose times are apart can list the same meal, if its hour was moved in between.
fn Span.overlaps(self, other: Statement) -> Bool {
  (@left.position() < other.itinerary.returned.position()
      and other.itinerary.left.position() < @returned.position())
    or other.lines.any(line => @meals.has(line.slot))
}

// Trips that overlap have a day in common, so no other has to be priced.
fn Span.shares_a_day(self, other: Itinerary) -> Bool {
  @left.date <= other.returned.date and other.left.date <= @returned.date
}

fn among_editable(db: State, who: Viewer, id: Str, span: Span) -> List<Overlap> {
  claim if succeeds { has_only_other_trips(db, who.id, id, result) }

  var nearby = List<Text>()
  for other_id in access.trip_ids(db, who) {
    invariant not nearby.has(id)

    trip = access.trip(db, who, other_id)
    if other_id == id or not span.shares_a_day(trip.itinerary) { continue }
    if not trip.status(access.own_claim(db, who, other_id)).is_standing() { nearby.push(other_id) }
  }

  if nearby.is_empty() { return [] }
  holders = held_meals.meal_holders(db, who)
  var found = List<Overlap>()
  for other_id in nearby {
    invariant has_only_other_trips(db, who.id, id, found)

    (trip, filed) = (access.trip(db, who, other_id), access.own_claim(db, who, other_id))
    taken = held_meals.taken_from(other_id, trip, holders)
    laid_out = pricing.statement_for(db, trip, taken, filed?.accepted())
    if span.overlaps(laid_out) {
      found.push(line_for(other_id, laid_out, trip.status(filed), filed?.count_versions() else 0))
    }
  }

  found
}

fn among_claims(db: State, who: Viewer, traveler_id: Text, id: Str, span: Span) -> List<Overlap> {
  claim if succeeds { has_only_other_trips(db, traveler_id, id, result) }
  claim if succeeds {
    every other_id: Text {
      other_id == id or lists_if_holder(db, traveler_id, other_id, span, result)
    }
  }

  var found = List<Overlap>()
  ids = db.claims.all_with_key(it => it.traveler, traveler_id).keys()
  for done, other_id in ids {
    invariant has_only_other_trips(db, traveler_id, id, found)
    invariant every i in 0..done {
      ids[i] == id or lists_if_holder(db, traveler_id, ids[i], span, found)
    }

    if other_id == id { continue }
    stored = db.claims.get(other_id) else continue
    found.append(lines_for(other_id, access.as_traveler_or_approver(who, stored), span))
  }

  found
}

fn lines_for(id: Str, filed: Claim, span: Span) -> List<Overlap> {
  claim every line in result { line.id == id }

  var found = List<Overlap>()
  if filed.accepted() is some(accepted) and span.overlaps(accepted) {
    found.push(line_for(id, accepted, :accepted, filed.count_versions()))
  }

  if filed.status() is not :accepted
      and not was_given_up(filed)
      and span.overlaps(filed.statement) {
    found.push(line_for(id, filed.statement, filed.status(), filed.count_versions()))
  }

  found
}

// A returned claim is only withdrawn by deleting its trip or discarding its correction. Doing that
// to one that's already withdrawn adds no step, so approvers aren't told of it.
fn was_given_up(filed: Claim) -> Bool {
  filed.status() is :withdrawn and filed.earlier.last()?.status == Status.returned
}

// `versions` is how many the trip has had accepted.
fn line_for(id: Str, laid_out: Statement, status: Status, versions: Int) -> Overlap {
  Overlap {
    id,
    purpose: laid_out.itinerary.purpose,
    left: laid_out.itinerary.left,
    returned: laid_out.itinerary.returned,
    status,
    total: laid_out.total(),
    version: if status is :accepted { versions } else { none },
    is_correction: status is not :accepted and versions > 0,
  }
}

// ## The rules, as the claims state them

// Nobody is left to guess which trip has a meal.
pub spec fn has_every_holder(
  db: State,
  owner: Str,
  id: Str,
  shown: Statement,
  card: [Overlap],
) -> Bool {
  every other_id: Text {
    every meal in shown.lines {
      if other_id != id and has_meal(db.claims.row(other_id), owner, meal.slot) {
        any line in card { line.id == other_id }
      }
    }
  }
}

pub spec fn has_only_other_trips(db: State, owner: Str, id: Str, card: [Overlap]) -> Bool {
  every line in card {
    line.id != id
      and (db.trips.row(line.id)?.owner == owner or db.claims.row(line.id)?.owner == owner)
  }
}

spec fn lists_if_holder(db: State, owner: Str, id: Str, span: Span, card: [Overlap]) -> Bool {
  every slot in span.meals {
    if has_meal(db.claims.row(id), owner, slot) {
      any line in card { line.id == id and line.status.is_standing() }
    }
  }
}
