// The tests that State's rules and invariants make of trips and claims. Each compares the State
// before a change with the State after it.
import server/private_rows { Private }
import ../../share/meals { MealHours, Slot }
import ../../share/statement { Line, Statement, accounts_for }
import ../quotas
import ../records { Claim, Said, Trip }
import ../state { State }
import ./meal_rules
import ./paid_once { pays_only_free_meals, shares_no_meal }
import ./rows { every_changed_claim, every_submission, inside }
import ./terms {
  Destinations, any_standing, covers, fits_other_claims, has_every_answer, has_mark_on, has_meal,
  has_rate, has_said, hours_if_editable, is_at_saved_rates, is_elsewhere, is_named, pays,
  pays_provided_meal, pays_same_meal, replies_to, was_said,
}

pub fn only_traveler_claims(before: State, after: State, user_id: Str) -> Bool {
  after.claims.all_changes(
    before.claims,
    (_, old_row, new_row) => is_for_own_claim(old_row, new_row, user_id),
  )
}

internal fn is_for_own_claim(
  old_row: Private<Claim>?,
  new_row: Private<Claim>?,
  user_id: Str,
) -> Bool {
  stored = new_row else return true
  was = old_row else return stored.owner == user_id
  was.owner == stored.owner
    and (stored.owner == user_id
      or (is_decided(inside(stored)) and inside(stored).statement == inside(was).statement))
}

pub fn only_approver_decides(before: State, after: State, user_id: Str, is_approver: Bool) -> Bool {
  after.claims.all_changes(
    before.claims,
    (_, old_row, new_row) => is_proper_decision(old_row, new_row, user_id, is_approver),
  )
}

internal fn is_proper_decision(
  old_row: Private<Claim>?,
  new_row: Private<Claim>?,
  user_id: Str,
  is_approver: Bool,
) -> Bool {
  stored = new_row else return true
  if not is_decided(inside(stored)) { return true }
  is_approver
    and stored.owner != user_id
    and old_row is some(was)
    and inside(was).status() is :waiting
}

// Only a submission can put anything in front of an approver, and a claim that's waiting has to be
// withdrawn or returned before the next one.
pub fn stays_as_submitted(before: State, after: State) -> Bool {
  after.claims.all_changes(
    before.claims,
    (_, old_row, new_row) => keeps_submission(old_row, new_row),
  )
}

internal fn keeps_submission(old_row: Private<Claim>?, new_row: Private<Claim>?) -> Bool {
  filed = inside(new_row else return true)
  was = inside(old_row else return filed.status() is :waiting)
  match filed.status() {
    :draft => false
    :waiting => was.status() is not :waiting
    :returned | :accepted | :withdrawn =>
      filed.statement == was.statement and filed.email == was.email
  }
}

// An acceptance with an earlier date could land on a payroll that has already been paid.
pub fn steps_are_dated_now(before: State, after: State, now: Moment) -> Bool {
  every_changed_claim(before, after, filed => filed.latest.at == now)
}

// Otherwise a new question could pass for one that's already been answered on another claim.
pub fn steps_are_numbered(before: State, after: State) -> Bool {
  before.steps_taken <= after.steps_taken and every_changed_claim(before, after, filed => {
    before.steps_taken < filed.latest.number <= after.steps_taken
  })
}

// The queue and the history show a step's total, while the payroll adds up the statement.
pub fn totals_agree(before: State, after: State) -> Bool {
  every_changed_claim(before, after, filed => filed.latest.total == filed.statement.total())
}

// Every step keeps the versions that had been accepted, and only a correction follows an
// acceptance.
pub fn accepted_is_final(before: State, after: State) -> Bool {
  after.claims.all_changes(before.claims, (_, old_row, new_row) => keeps_versions(old_row, new_row))
}

pub fn keeps_versions(old_row: Private<Claim>?, new_row: Private<Claim>?) -> Bool {
  was = inside(old_row else return inside(new_row else return true).prior.is_empty())
  filed = inside(new_row else return was.count_versions() == 0)
  filed.prior == was.versions() and (was.status() is not :accepted or filed.status() is :waiting)
}

pub fn history_only_grows(before: State, after: State, user_id: Str) -> Bool {
  after.claims.all_changes(before.claims, (_, old_row, new_row) => {
    filed = inside(new_row else return false)
    if filed.latest.by_id != user_id { return false }
    was = inside(old_row else return filed.earlier.is_empty())
    filed.earlier == was.earlier + [was.latest]
  })
}

// Someone who is already over a quota can still change and delete what they have.
pub fn stays_within_quotas(before: State, after: State) -> Bool {
  has_room_for_trips = after.trips.all_new_values(
    before.trips,
    stored => stored.owner,
    owner => {
      quotas.count_unaccepted(after, owner) <= quotas.max_unaccepted
    },
  )

  has_room_for_trips and every_submission(before, after, (_, _, filed) => {
    quotas.count_submissions(filed) <= quotas.max_submissions
  })
}

// Once a trip has been accepted, a change to it has to start, edit or discard a correction.
pub fn standing_trips_are_locked(before: State, after: State) -> Bool {
  after.trips.all_changes(before.trips, (id, old_row, new_row) => {
    stored = before.claims.get(id) else return true
    (filed, was) = (inside(stored), inside(old_row else return true))
    if filed.status() is :waiting { return false }
    if filed.count_versions() == 0 { return true }
    trip = inside(new_row else return false)
    was.correction?.of_version == filed.count_versions()
      or trip.correction?.of_version == filed.count_versions()
  })
}

pub fn corrections_are_explained(before: State, after: State) -> Bool {
  every_submission(before, after, (_, _, filed) => {
    kept = filed.prior.last() else return true
    is_same = filed.statement.lines == kept.statement.lines
      and filed.statement.itinerary.is_same_as(kept.statement.itinerary)
    not (is_same or filed.latest.reason.is_blank())
  })
}

pub fn pays_only_meals_due(before: State, after: State) -> Bool {
  every_submission(before, after, (id, _, filed) => {
    stored_trip = after.trips.get(id) else return false
    trip = inside(stored_trip)
    filed.statement.lines.all(line => {
      line.outcome is not :paid
        or (trip.itinerary.is_away_at(line.slot.falls_at(hours_due(after, filed)))
          and not trip.provided.has(line.slot))
    })
  })
}

pub fn copies_its_trip(before: State, after: State) -> Bool {
  every_submission(before, after, (id, owner, filed) => {
    stored = after.trips.get(id) else return false
    stored.owner == owner and is_copy_of(inside(stored), hours_due(after, filed), filed.statement)
  })
}

fn is_copy_of(trip: Trip, hours: MealHours, laid_out: Statement) -> Bool {
  laid_out.itinerary == trip.itinerary
    and laid_out.hours == hours
    and meal_rules.follows_marks(laid_out.lines, trip.provided)
}

// A correction has the hours of the version that it corrects.
fn hours_due(db: State, filed: Claim) -> MealHours {
  if filed.prior.last() is some(kept) { kept.statement.hours } else { db.policy.hours }
}

pub fn lists_each_meal_once(before: State, after: State) -> Bool {
  every_submission(before, after, (_, _, filed) => {
    Statement { lines, itinerary, hours, .. } = filed.statement
    meal_rules.lists_each_meal_once(lines, itinerary, hours)
  })
}

// The year 27 is shown as "27", so a meal in it could pass for one that's already been paid.
pub fn has_full_years(before: State, after: State) -> Bool {
  every_submission(before, after, (_, _, filed) => filed.statement.itinerary.left.date.year >= 1000)
}

pub fn has_saved_rates(before: State, after: State) -> Bool {
  every_submission(before, after, (_, _, filed) => {
    kept =
      filed.prior.last() else return agrees_with_places(after.destinations, filed.statement, [])
    agrees_with_places(after.destinations, filed.statement, kept.statement.lines)
  })
}

// `accepted` has the lines of the version that this corrects, if there is one.
fn agrees_with_places(places: Destinations, laid_out: Statement, accepted: [Line]) -> Bool {
  claim result == is_at_saved_rates(places, laid_out, accepted)

  listed = Set.of(accepted.map(line => (line.slot, copy line.destination_id)))
  priced = Set.of(accepted.map(line => (line.slot, copy line.destination_id, line.rate)))
  laid_out.itinerary.stops.all(stop => is_named(places, laid_out, stop.destination_id))
    and laid_out.lines.all(line => {
      meal_rules.has_right_place(laid_out.itinerary, laid_out.hours, line)
        and if listed.has((line.slot, line.destination_id)) {
          priced.has((line.slot, line.destination_id, line.rate))
        } else {
          has_rate(places, line)
        }
    })
}

pub fn pays_no_meal_twice(before: State, after: State) -> Bool {
  every_submission(before, after, (id, owner, filed) => {
    not repeats_a_meal(after, id, owner, filed.statement)
  })
}

fn repeats_a_meal(db: State, id: Str, owner: Text, laid_out: Statement) -> Bool {
  claim result == any other_id: Text {
    other_id != id and pays_same_meal(db.claims.row(other_id), owner, laid_out)
  }

  claim result or pays_only_free_meals(db, id, owner, laid_out.lines)

  ids = db.claims.all_with_key(it => it.traveler, owner).keys()
  for done, row in ids {
    invariant every i in 0..done {
      ids[i] == id or not pays_same_meal(db.claims.row(ids[i]), owner, laid_out)
    }

    invariant every i in 0..done {
      ids[i] == id or shares_no_meal(db.claims.row(ids[i]), owner, laid_out.lines)
    }

    found = db.claims.get(row) else continue
    if row != id and any_standing(inside(found), held => laid_out.pays_a_meal_of(held)) {
      return true
    }
  }

  false
}

pub fn provided_meals_are_unpaid(before: State, after: State) -> Bool {
  every_submission(before, after, (id, owner, filed) => {
    not is_paid_elsewhere(after, id, owner, filed.statement)
  })
}

fn is_paid_elsewhere(db: State, id: Str, owner: Text, laid_out: Statement) -> Bool {
  claim result == any other_id: Text {
    other_id != id and pays_provided_meal(db.claims.row(other_id), owner, laid_out)
  }

  for row in db.claims.all_with_key(it => it.traveler, owner).keys() {
    found = db.claims.get(row) else continue
    if row != id
        and any_standing(inside(found), held => laid_out.provided_but_paid_by(held) is not none) {
      return true
    }
  }

  false
}

// A meal belongs to the standing claim that has it first, whether that pays it or says that it was
// provided. No other meal is put down to another trip. Any number of claims may call it provided.
pub fn leaves_out_meals_taken(before: State, after: State) -> Bool {
  every_submission(before, after, (id, owner, filed) => {
    leaves_out_others(after, id, owner, filed.statement.lines)
  })
}

fn leaves_out_others(db: State, id: Str, owner: Text, lines: [Line]) -> Bool {
  claim result == fits_other_claims(db, id, owner, lines)

  taken = meals_elsewhere(db, id, owner)
  lines.all(line => {
    line.outcome is :provided or (line.outcome is :on_other_trip) == taken.has(line.slot)
  })
}

// This doesn't call `pricing.meals_taken`, or a mistake there would change the rule too.
fn meals_elsewhere(db: State, id: Str, owner: Text) -> Set<Slot> {
  claim every slot: Slot { result.has(slot) == is_elsewhere(db, id, owner, slot) }

  var taken = Set<Slot>()
  ids = db.claims.all_with_key(it => it.traveler, owner).keys()
  for done, row in ids {
    invariant every slot: Slot {
      taken.has(slot) == any i in 0..done {
        ids[i] != id and has_meal(db.claims.row(ids[i]), owner, slot)
      }
    }

    found = db.claims.get(row) else continue
    if row == id { continue }
    other = inside(found)
    if other.status().is_standing() { add_meals(edit taken, other.statement.lines) }
    if other.status() is not :accepted and other.prior.last() is some(kept) {
      add_meals(edit taken, kept.statement.lines)
    }
  }

  taken
}

fn add_meals(edit taken: Set<Slot>, lines: [Line]) {
  claim every slot: Slot {
    taken.has(slot) == ((old taken).has(slot) or accounts_for(lines, slot))
  }

  for line in lines {
    if line.outcome is :paid | :provided { taken.add(line.slot) }
  }
}

// A mark on a trip that the traveler can still edit holds no meal, so the rule above passes over
// it.
pub fn pays_no_marked_meal(before: State, after: State) -> Bool {
  every_submission(before, after, (id, owner, filed) => {
    not is_marked_elsewhere(after, id, owner, filed.statement.lines)
  })
}

fn is_marked_elsewhere(db: State, id: Str, owner: Text, lines: [Line]) -> Bool {
  claim result == any other_id: Text { other_id != id and has_mark_on(db, other_id, owner, lines) }

  paid = Set.of(lines.filter(line => line.outcome is :paid).map(line => line.slot))
  prove every slot: Slot { paid.has(slot) == pays(lines, slot) }
  ids = db.trips.all_with_key(it => it.traveler, owner).keys()
  for done, row in ids {
    invariant every i in 0..done { ids[i] == id or not has_mark_on(db, ids[i], owner, lines) }

    found = db.trips.get(row) else continue
    if row != id and marks_one_of(inside(found), db.claims.get(row), db.policy.hours, paid) {
      return true
    }
  }

  false
}

fn marks_one_of(
  trip: Trip,
  its_claim: Private<Claim>?,
  saved_hours: MealHours,
  meals: Set<Slot>,
) -> Bool {
  hours = hours_if_editable(trip, its_claim, saved_hours) else return false
  trip.provided.any(slot => meals.has(slot) and meal_rules.was_away(trip.itinerary, hours, slot))
}

// A meal that has been questioned on any of a person's claims is only paid with an answer, which
// is either in this submission or has come since the last question.
pub fn pays_only_answered_meals(before: State, after: State) -> Bool {
  every_submission(before, after, (_, owner, filed) => has_answers(before, owner, filed))
}

fn has_answers(db: State, owner: Text, filed: Claim) -> Bool {
  claim result == has_every_answer(db, owner, filed.statement.lines, filed.latest.remarks)

  meals = Set.of(filed.statement.lines.map(line => line.slot))
  threads = records.by_meal(said_so_far(db, owner, meals))
  filed.statement.lines.all(line => {
    thread = threads.get(line.slot) else return true
    line.amount() == 0
      or filed.latest.remarks.any(answer => covers(answer, line))
      or was_answered(thread, line)
  })
}

// This doesn't call `discussion.about`, or a mistake there would change the rule too.
fn said_so_far(db: State, owner: Text, meals: Set<Slot>) -> List<Said> {
  claim every one: Said {
    result.has(one) == (meals.has(one.remark.slot) and was_said(db, owner, one))
  }

  var said = List<Said>()
  ids = db.claims.all_with_key(it => it.traveler, owner).keys()
  for done, id in ids {
    invariant every one: Said {
      said.has(one)
        == (meals.has(one.remark.slot)
          and any i in 0..done { has_said(db.claims.row(ids[i]), ids[i], owner, one) })
    }

    found = db.claims.get(id) else continue
    said.append(inside(found).said(id, meals))
  }

  said
}

fn was_answered(thread: [Said], line: Line) -> Bool {
  claim result == every asked in thread {
    not asked.is_question or any reply in thread { replies_to(reply, asked, line) }
  }

  last = thread.filter(it => it.is_question).max_by(it => it.order) else return true
  thread.any(reply => replies_to(reply, last, line))
}

fn is_decided(filed: Claim) -> Bool { filed.status() is :accepted | :returned }
