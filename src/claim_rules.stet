// The tests that State's rules and invariants make of trips and claims. Each compares the State
// before a change with the State after it.
import server/private_rows { Private }
import server/store
import ../share/meals { MealHours, Slot }
import ../share/rates { Destination, Rate }
import ../share/remarks { Remark }
import ../share/statement { Line, Statement, accounts_for }
import ./meal_rules
import ./quotas
import ./records { Accepted, Claim, Said, Trip }
import ./state { DestinationIndexes, State }

pub type Destinations = store.Table<Text, Destination, store.InMemory, DestinationIndexes>

pub fn only_traveler_claims(before: State, after: State, user_id: Str) -> Bool {
  after.claims.all_changes(
    before.claims,
    (_, old_row, new_row) => is_for_own_claim(old_row, new_row, user_id),
  )
}

fn is_for_own_claim(old_row: Private<Claim>?, new_row: Private<Claim>?, user_id: Str) -> Bool {
  stored = new_row else return true
  was = old_row else return stored.owner == user_id
  was.owner == stored.owner
    and (stored.owner == user_id
      or (is_decided(inside(stored)) and inside(stored).statement == inside(was).statement))
}

pub fn only_approver_decides(before: State, after: State, user_id: Str, is_approver: Bool) -> Bool {
  after.claims.all_changes(
    before.claims,
    (_, old_row, new_row) => is_proper_decision(old_row, new_row, user_id, is_approver),
  )
}

fn is_proper_decision(
  old_row: Private<Claim>?,
  new_row: Private<Claim>?,
  user_id: Str,
  is_approver: Bool,
) -> Bool {
  stored = new_row else return true
  if not is_decided(inside(stored)) { return true }
  is_approver
    and stored.owner != user_id
    and old_row is some(was)
    and inside(was).status() is :waiting
}

// Only a submission can put anything in front of an approver, and a claim that's waiting has to be
// withdrawn or returned before the next one.
pub fn stays_as_submitted(before: State, after: State) -> Bool {
  after.claims.all_changes(
    before.claims,
    (_, old_row, new_row) => keeps_submission(old_row, new_row),
  )
}

fn keeps_submission(old_row: Private<Claim>?, new_row: Private<Claim>?) -> Bool {
  filed = inside(new_row else return true)
  was = inside(old_row else return filed.status() is :waiting)
  match filed.status() {
    :draft => false
    :waiting => was.status() is not :waiting
    :returned | :accepted | :withdrawn =>
      filed.statement == was.statement and filed.email == was.email
  }
}

// An acceptance with an earlier date could land on a payroll that has already been paid.
pub fn steps_are_dated_now(before: State, after: State, now: Moment) -> Bool {
  every_changed_claim(before, after, filed => filed.latest.at == now)
}

// Otherwise a new question could pass for one that's already been answered on another claim.
pub fn steps_are_numbered(before: State, after: State) -> Bool {
  before.steps_taken <= after.steps_taken and every_changed_claim(before, after, filed => {
    before.steps_taken < filed.latest.number <= after.steps_taken
  })
}

// The queue and the history show a step's total, while the payroll adds up the statement.
pub fn totals_agree(before: State, after: State) -> Bool {
  every_changed_claim(before, after, filed => filed.latest.total == filed.statement.total())
}

// Every step keeps the versions that had been accepted, and only a correction follows an
// acceptance.
pub fn accepted_is_final(before: State, after: State) -> Bool {
  after.claims.all_changes(before.claims, (_, old_row, new_row) => keeps_versions(old_row, new_row))
}

pub fn keeps_versions(old_row: Private<Claim>?, new_row: Private<Claim>?) -> Bool {
  was = inside(old_row else return inside(new_row else return true).prior.is_empty())
  filed = inside(new_row else return was.count_versions() == 0)
  filed.prior == was.versions() and (was.status() is not :accepted or filed.status() is :waiting)
}

pub fn history_only_grows(before: State, after: State, user_id: Str) -> Bool {
  after.claims.all_changes(before.claims, (_, old_row, new_row) => {
    filed = inside(new_row else return false)
    if filed.latest.by_id != user_id { return false }
    was = inside(old_row else return filed.earlier.is_empty())
    filed.earlier == was.earlier + [was.latest]
  })
}

// Someone who is already over a quota can still change and delete what they have.
pub fn stays_within_quotas(before: State, after: State) -> Bool {
  has_room_for_trips = after.trips.all_new_values(
    before.trips,
    stored => stored.owner,
    owner => {
      quotas.count_unaccepted(after, owner) <= quotas.max_unaccepted
    },
  )

  has_room_for_trips and every_submission(before, after, (_, _, filed) => {
    quotas.count_submissions(filed) <= quotas.max_submissions
  })
}

// Once a trip has been accepted, a change to it has to start, edit or discard a correction.
pub fn standing_trips_are_locked(before: State, after: State) -> Bool {
  after.trips.all_changes(before.trips, (id, old_row, new_row) => {
    stored = before.claims.get(id) else return true
    (filed, was) = (inside(stored), inside(old_row else return true))
    if filed.status() is :waiting { return false }
    if filed.count_versions() == 0 { return true }
    trip = inside(new_row else return false)
    was.correction?.of_version == filed.count_versions()
      or trip.correction?.of_version == filed.count_versions()
  })
}

pub fn corrections_are_explained(before: State, after: State) -> Bool {
  every_submission(before, after, (_, _, filed) => {
    kept = filed.prior.last() else return true
    is_same = filed.statement.lines == kept.statement.lines
      and filed.statement.itinerary.is_same_as(kept.statement.itinerary)
    not (is_same or filed.latest.reason.is_blank())
  })
}

pub fn pays_only_meals_due(before: State, after: State) -> Bool {
  every_submission(before, after, (id, _, filed) => {
    stored_trip = after.trips.get(id) else return false
    trip = inside(stored_trip)
    filed.statement.lines.all(line => {
      line.outcome is not :paid
        or (trip.itinerary.is_away_at(line.slot.falls_at(hours_due(after, filed)))
          and not trip.provided.has(line.slot))
    })
  })
}

pub fn copies_its_trip(before: State, after: State) -> Bool {
  every_submission(before, after, (id, owner, filed) => {
    stored = after.trips.get(id) else return false
    stored.owner == owner and is_copy_of(inside(stored), hours_due(after, filed), filed.statement)
  })
}

fn is_copy_of(trip: Trip, hours: MealHours, laid_out: Statement) -> Bool {
  laid_out.itinerary == trip.itinerary
    and laid_out.hours == hours
    and meal_rules.follows_marks(laid_out.lines, trip.provided)
}

// A correction has the hours of the version that it corrects.
fn hours_due(db: State, filed: Claim) -> MealHours {
  if filed.prior.last() is some(kept) { kept.statement.hours } else { db.policy.hours }
}

pub fn lists_each_meal_once(before: State, after: State) -> Bool {
  every_submission(before, after, (_, _, filed) => {
    Statement { lines, itinerary, hours, .. } = filed.statement
    meal_rules.lists_each_meal_once(lines, itinerary, hours)
  })
}

// The year 27 is shown as "27", so a meal in it could pass for one that's already been paid.
pub fn has_full_years(before: State, after: State) -> Bool {
  every_submission(before, after, (_, _, filed) => filed.statement.itinerary.left.date.year >= 1000)
}

pub fn has_saved_rates(before: State, after: State) -> Bool {
  every_submission(before, after, (_, _, filed) => {
    kept =
      filed.prior.last() else return agrees_with_places(after.destinations, filed.statement, [])
    agrees_with_places(after.destinations, filed.statement, kept.statement.lines)
  })
}

// `accepted` has the lines of the version that this corrects, if there is one.
fn agrees_with_places(places: Destinations, laid_out: Statement, accepted: [Line]) -> Bool {
  claim result == is_at_saved_rates(places, laid_out, accepted)

  listed = Set.of(accepted.map(line => (line.slot, copy line.destination_id)))
  priced = Set.of(accepted.map(line => (line.slot, copy line.destination_id, line.rate)))
  laid_out.itinerary.stops.all(stop => is_named(places, laid_out, stop.destination_id))
    and laid_out.lines.all(line => {
      meal_rules.has_right_place(laid_out.itinerary, laid_out.hours, line)
        and if listed.has((line.slot, line.destination_id)) {
          priced.has((line.slot, line.destination_id, line.rate))
        } else {
          has_rate(places, line)
        }
    })
}

pub spec fn is_at_saved_rates(places: Destinations, laid_out: Statement, accepted: [Line]) -> Bool {
  opaque
  has_names = every stop in laid_out.itinerary.stops {
    is_named(places, laid_out, stop.destination_id)
  }

  has_names and every line in laid_out.lines {
    meal_rules.is_at_right_place(laid_out.itinerary, laid_out.hours, line)
      and if accepted.any(kept => is_same_meal_and_place(kept, line)) {
        accepted.any(kept => is_same_meal_and_place(kept, line) and kept.rate == line.rate)
      } else {
        has_rate(places, line)
      }
  }
}

spec fn is_same_meal_and_place(a: Line, b: Line) -> Bool {
  a.slot == b.slot and a.destination_id == b.destination_id
}

// An approver knows a destination only by its name.
fn is_named(places: Destinations, laid_out: Statement, id: Str) -> Bool {
  places.get(id) is some(place) and laid_out.place_names.get(id) == place.name
}

fn has_rate(places: Destinations, line: Line) -> Bool {
  places.get(line.destination_id) is some(place)
    and line.rate == meal_rules.rate_of(place, line.slot)
}

pub fn pays_no_meal_twice(before: State, after: State) -> Bool {
  every_submission(before, after, (id, owner, filed) => {
    not repeats_a_meal(after, id, owner, filed.statement)
  })
}

fn repeats_a_meal(db: State, id: Str, owner: Text, laid_out: Statement) -> Bool {
  claim result == any other_id: Text {
    other_id != id and pays_same_meal(db.claims.row(other_id), owner, laid_out)
  }

  claim result or pays_only_free_meals(db, id, owner, laid_out.lines)

  ids = db.claims.all_with_key(it => it.traveler, owner).keys()
  for done, row in ids {
    invariant every i in 0..done {
      ids[i] == id or not pays_same_meal(db.claims.row(ids[i]), owner, laid_out)
    }

    invariant every i in 0..done {
      ids[i] == id or shares_no_meal(db.claims.row(ids[i]), owner, laid_out.lines)
    }

    found = db.claims.get(row) else continue
    if row != id and any_standing(inside(found), held => laid_out.pays_a_meal_of(held)) {
      return true
    }
  }

  false
}

// Tests what holds a claim's meals: its latest accepted version, and a submission that's waiting.
// This doesn't call `Claim.accepted`, or a mistake there would change the rules too.
fn any_standing(filed: Claim, is_so: fn(Statement) -> Bool) -> Bool {
  (filed.status().is_standing() and is_so(filed.statement))
    or (filed.status() is not :accepted
      and filed.prior.last() is some(kept)
      and is_so(kept.statement.value))
}

// Whether the row is a standing claim of this person's that pays a meal which `laid_out` pays too.
pub spec fn pays_same_meal(row: Private<Claim>?, owner: Str, laid_out: Statement) -> Bool {
  opaque
  row is some(stored)
    and stored.owner == owner
    and any_standing(inside(stored), held => laid_out.pays_a_meal_of(held))
}

pub fn provided_meals_are_unpaid(before: State, after: State) -> Bool {
  every_submission(before, after, (id, owner, filed) => {
    not is_paid_elsewhere(after, id, owner, filed.statement)
  })
}

fn is_paid_elsewhere(db: State, id: Str, owner: Text, laid_out: Statement) -> Bool {
  claim result == any other_id: Text {
    other_id != id and pays_provided_meal(db.claims.row(other_id), owner, laid_out)
  }

  for row in db.claims.all_with_key(it => it.traveler, owner).keys() {
    found = db.claims.get(row) else continue
    if row != id
        and any_standing(inside(found), held => laid_out.provided_but_paid_by(held) is not none) {
      return true
    }
  }

  false
}

// Whether the row is a standing claim of this person's that pays a meal which `laid_out` says was
// provided.
pub spec fn pays_provided_meal(row: Private<Claim>?, owner: Str, laid_out: Statement) -> Bool {
  opaque
  row is some(stored)
    and stored.owner == owner
    and any_standing(inside(stored), held => laid_out.provided_but_paid_by(held) is not none)
}

// A meal belongs to the standing claim that has it first, whether that pays it or says that it was
// provided. No other meal is put down to another trip. Any number of claims may call it provided.
pub fn leaves_out_meals_taken(before: State, after: State) -> Bool {
  every_submission(before, after, (id, owner, filed) => {
    leaves_out_others(after, id, owner, filed.statement.lines)
  })
}

fn leaves_out_others(db: State, id: Str, owner: Text, lines: [Line]) -> Bool {
  claim result == fits_other_claims(db, id, owner, lines)

  taken = meals_elsewhere(db, id, owner)
  lines.all(line => {
    line.outcome is :provided or (line.outcome is :on_other_trip) == taken.has(line.slot)
  })
}

// This doesn't call `pricing.meals_taken`, or a mistake there would change the rule too.
fn meals_elsewhere(db: State, id: Str, owner: Text) -> Set<Slot> {
  claim every slot: Slot { result.has(slot) == is_elsewhere(db, id, owner, slot) }

  var taken = Set<Slot>()
  ids = db.claims.all_with_key(it => it.traveler, owner).keys()
  for done, row in ids {
    invariant every slot: Slot {
      taken.has(slot) == any i in 0..done {
        ids[i] != id and has_meal(db.claims.row(ids[i]), owner, slot)
      }
    }

    found = db.claims.get(row) else continue
    if row == id { continue }
    other = inside(found)
    if other.status().is_standing() { add_meals(edit taken, other.statement.lines) }
    if other.status() is not :accepted and other.prior.last() is some(kept) {
      add_meals(edit taken, kept.statement.lines)
    }
  }

  taken
}

fn add_meals(edit taken: Set<Slot>, lines: [Line]) {
  claim every slot: Slot {
    taken.has(slot) == ((old taken).has(slot) or accounts_for(lines, slot))
  }

  for line in lines {
    if line.outcome is :paid | :provided { taken.add(line.slot) }
  }
}

pub spec fn fits_other_claims(db: State, id: Str, owner: Str, lines: [Line]) -> Bool {
  opaque
  every line in lines {
    line.outcome is :provided
      or (line.outcome is :on_other_trip) == is_elsewhere(db, id, owner, line.slot)
  }
}

spec fn is_elsewhere(db: State, id: Str, owner: Str, slot: Slot) -> Bool {
  any other_id: Text {
    other_id != id and has_meal(db.claims.row(other_id), owner, slot)
  }
}

// Whether the row is a standing claim of this person's that pays the meal or calls it provided.
pub spec fn has_meal(row: Private<Claim>?, owner: Str, slot: Slot) -> Bool {
  opaque
  row is some(stored)
    and stored.owner == owner
    and any_standing(inside(stored), held => accounts_for(held.lines, slot))
}

// A mark on a trip that the traveler can still edit holds no meal, so the rule above passes over
// it.
pub fn pays_no_marked_meal(before: State, after: State) -> Bool {
  every_submission(before, after, (id, owner, filed) => {
    not is_marked_elsewhere(after, id, owner, filed.statement.lines)
  })
}

fn is_marked_elsewhere(db: State, id: Str, owner: Text, lines: [Line]) -> Bool {
  claim result == any other_id: Text { other_id != id and has_mark_on(db, other_id, owner, lines) }

  paid = Set.of(lines.filter(line => line.outcome is :paid).map(line => line.slot))
  prove every slot: Slot { paid.has(slot) == pays(lines, slot) }
  ids = db.trips.all_with_key(it => it.traveler, owner).keys()
  for done, row in ids {
    invariant every i in 0..done { ids[i] == id or not has_mark_on(db, ids[i], owner, lines) }

    found = db.trips.get(row) else continue
    if row != id and marks_one_of(inside(found), db.claims.get(row), db.policy.hours, paid) {
      return true
    }
  }

  false
}

fn marks_one_of(
  trip: Trip,
  its_claim: Private<Claim>?,
  saved_hours: MealHours,
  meals: Set<Slot>,
) -> Bool {
  hours = hours_if_editable(trip, its_claim, saved_hours) else return false
  trip.provided.any(slot => meals.has(slot) and meal_rules.was_away(trip.itinerary, hours, slot))
}

// Whether this person can edit that trip, or its open correction, and it shows as provided a meal
// which `lines` pay. A mark doesn't show unless they were away for its meal.
pub spec fn has_mark_on(db: State, id: Str, owner: Str, lines: [Line]) -> Bool {
  db.trips.row(id) is some(stored)
    and stored.owner == owner
    and hours_if_editable(inside(stored), db.claims.row(id), db.policy.hours) is some(hours)
    and marks_paid_meal(inside(stored), hours, lines)
}

spec fn marks_paid_meal(trip: Trip, hours: MealHours, lines: [Line]) -> Bool {
  opaque
  any slot in trip.provided {
    pays(lines, slot) and meal_rules.was_away(trip.itinerary, hours, slot)
  }
}

// The hours that a trip is laid out by, or none while it's locked. This doesn't call `Trip.status`,
// or a mistake there would change the rule too.
fn hours_if_editable(trip: Trip, its_claim: Private<Claim>?, saved_hours: MealHours) -> MealHours? {
  filed = inside(its_claim else return saved_hours)
  if filed.status() is :waiting { return none }
  if filed.count_versions() == 0 { return saved_hours }
  if trip.correction?.of_version != filed.count_versions() { return none }
  if filed.status() is :accepted {
    filed.statement.hours
  } else {
    filed.prior.last()?.statement.hours
  }
}

// A meal that has been questioned on any of a person's claims is only paid with an answer, which
// is either in this submission or has come since the last question.
pub fn pays_only_answered_meals(before: State, after: State) -> Bool {
  every_submission(before, after, (_, owner, filed) => has_answers(before, owner, filed))
}

fn has_answers(db: State, owner: Text, filed: Claim) -> Bool {
  claim result == has_every_answer(db, owner, filed.statement.lines, filed.latest.remarks)

  meals = Set.of(filed.statement.lines.map(line => line.slot))
  threads = records.by_meal(said_so_far(db, owner, meals))
  filed.statement.lines.all(line => {
    thread = threads.get(line.slot) else return true
    line.amount() == 0
      or filed.latest.remarks.any(answer => covers(answer, line))
      or was_answered(thread, line)
  })
}

pub spec fn has_every_answer(db: State, owner: Str, lines: [Line], answers: [Remark]) -> Bool {
  opaque
  every line in lines {
    line.amount() == 0
      or answers.any(answer => covers(answer, line))
      or is_answered(db, owner, line)
  }
}

// Whether every question about the line's meal has been followed by a reply that covers it.
pub spec fn is_answered(db: State, owner: Str, line: Line) -> Bool {
  every asked: Said {
    if was_said(db, owner, asked) and asked.is_question and asked.remark.slot == line.slot {
      any reply: Said {
        was_said(db, owner, reply) and replies_to(reply, asked, line)
      }
    }
  }
}

pub spec fn was_said(db: State, owner: Str, one: Said) -> Bool {
  opaque
  any id: Text { has_said(db.claims.row(id), id, owner, one) }
}

// Whether the row is a claim of this person's that has this question or reply.
pub spec fn has_said(row: Private<Claim>?, id: Str, owner: Str, one: Said) -> Bool {
  opaque
  row is some(stored) and stored.owner == owner and inside(stored).has(id, one)
}

// This doesn't call `discussion.about`, or a mistake there would change the rule too.
fn said_so_far(db: State, owner: Text, meals: Set<Slot>) -> List<Said> {
  claim every one: Said {
    result.has(one) == (meals.has(one.remark.slot) and was_said(db, owner, one))
  }

  var said = List<Said>()
  ids = db.claims.all_with_key(it => it.traveler, owner).keys()
  for done, id in ids {
    invariant every one: Said {
      said.has(one)
        == (meals.has(one.remark.slot)
          and any i in 0..done { has_said(db.claims.row(ids[i]), ids[i], owner, one) })
    }

    found = db.claims.get(id) else continue
    said.append(inside(found).said(id, meals))
  }

  said
}

fn was_answered(thread: [Said], line: Line) -> Bool {
  claim result == every asked in thread {
    not asked.is_question or any reply in thread { replies_to(reply, asked, line) }
  }

  last = thread.filter(it => it.is_question).max_by(it => it.order) else return true
  thread.any(reply => replies_to(reply, last, line))
}

fn replies_to(reply: Said, asked: Said, line: Line) -> Bool {
  not reply.is_question and reply.order >= asked.order and covers(reply.remark, line)
}

pub fn covers(answer: Remark, line: Line) -> Bool {
  answer.slot == line.slot and not answer.text.is_blank() and answer.amount >= line.amount()
}

// ## What mustn't go wrong

pub spec fn saved_versions(db: State, id: Str) -> List<Accepted> {
  opaque
  stored = db.claims.row(id) else return []
  versions_in(inside(stored))
}

pub spec fn versions_in(filed: Claim) -> List<Accepted> {
  if filed.status() is not :accepted { return filed.prior }
  statement = Frozen.of(filed.statement)
  filed.prior + [
    Accepted {
      email: filed.email,
      statement,
      step: filed.latest,
      steps_before: filed.earlier.size,
    },
  ]
}

// However a correction ends, nobody's latest accepted versions come to pay a meal twice. A
// claim only gains a meal by being submitted, and then no other claim has that meal.
pub proof fn no_meal_is_ever_paid_twice(
  before: State,
  after: State,
  user_id: Text,
  is_approver: Bool,
) {
  require every id: Text {
    passes_rules(before.claims.row(id), after, id, user_id, is_approver)
  }

  require holds_no_meal_twice(before)
  claim holds_no_meal_twice(after)
}

// The row is unchanged, or passes the tests that five of `State.rules` make of each changed row.
spec fn passes_rules(
  old_row: Private<Claim>?,
  after: State,
  id: Text,
  user_id: Str,
  is_approver: Bool,
) -> Bool {
  opaque
  new_row = after.claims.row(id)
  identical(old_row, new_row)
    or (is_for_own_claim(old_row, new_row, user_id)
      and is_proper_decision(old_row, new_row, user_id, is_approver)
      and keeps_submission(old_row, new_row)
      and keeps_versions(old_row, new_row)
      and repeats_no_meal(after, id, new_row))
}

// This is what `pays_no_meal_twice` tests, by the claim on `repeats_a_meal`.
spec fn repeats_no_meal(after: State, id: Str, new_row: Private<Claim>?) -> Bool {
  stored = new_row else return true
  inside(stored).status() is not :waiting
    or pays_only_free_meals(after, id, stored.owner, inside(stored).statement.lines)
}

spec fn pays_only_free_meals(db: State, id: Str, owner: Str, lines: [Line]) -> Bool {
  every other_id: Text {
    other_id == id or shares_no_meal(db.claims.row(other_id), owner, lines)
  }
}

spec fn shares_no_meal(row: Private<Claim>?, owner: Str, lines: [Line]) -> Bool {
  opaque
  every slot: Slot {
    not (pays(lines, slot) and is_or_may_be_paid(row, owner, slot))
  }
}

pub proof fn a_new_server_holds_no_meal_twice() { claim holds_no_meal_twice(State {}) }

spec fn holds_no_meal_twice(db: State) -> Bool {
  every a: Text {
    every b: Text {
      every owner: Text {
        every slot: Slot {
          a == b
            or not (is_or_may_be_paid(db.claims.row(a), owner, slot)
              and is_or_may_be_paid(db.claims.row(b), owner, slot))
        }
      }
    }
  }
}

// Whether the row is this person's, and its latest accepted version or a waiting one pays the meal.
spec fn is_or_may_be_paid(row: Private<Claim>?, owner: Str, slot: Slot) -> Bool {
  opaque
  stored = row else return false
  filed = inside(stored)
  stored.owner == owner
    and ((versions_in(filed).last() is some(latest) and pays(latest.statement.lines, slot))
      or (filed.status() is :waiting and pays(filed.statement.lines, slot)))
}

pub spec fn pays(lines: [Line], slot: Slot) -> Bool {
  any line in lines { line.slot == slot and line.outcome is :paid }
}

// ## Helpers

// Tests each claim that the change has submitted, which is given with its id and its traveler's. A
// changed claim that's waiting has just been submitted, by `stays_as_submitted`.
fn every_submission(before: State, after: State, holds: fn(Str, Text, Claim) -> Bool) -> Bool {
  after.claims.all_changes(before.claims, (id, _, new_row) => {
    stored = new_row else return true
    inside(stored).status() is not :waiting or holds(id, stored.owner, inside(stored))
  })
}

// Tests each claim that the change has added or edited, as it is afterwards.
fn every_changed_claim(before: State, after: State, holds: fn(Claim) -> Bool) -> Bool {
  after.claims.all_changes(
    before.claims,
    (_, _, new_row) => holds(inside(new_row else return true)),
  )
}

fn is_decided(filed: Claim) -> Bool { filed.status() is :accepted | :returned }

// The claim in main.stet keeps anything but State's rules and invariants from reaching this.
fn inside<T>(stored: Private<T>) -> read T {
  from stored

  stored.read(private_rows.read_as(stored.owner)) else panic("a row's owner can read it")
}
