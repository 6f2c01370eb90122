// The rules on a claim's history: who may take each step, what a step records, and what has to stay
// as it was.
import server/private_rows { Private }
import ../quotas
import ../records { Claim }
import ../state { State }
import ./rows { every_changed_claim, every_submission, inside }

// ## Who may take a step

pub fn only_traveler_claims(before: State, after: State, user_id: Str) -> Bool {
  after.claims.all_changes(
    before.claims,
    (_, old_row, new_row) => is_for_own_claim(old_row, new_row, user_id),
  )
}

internal fn is_for_own_claim(
  old_row: Private<Claim>?,
  new_row: Private<Claim>?,
  user_id: Str,
) -> Bool {
  stored = new_row else return true
  was = old_row else return stored.owner == user_id
  was.owner == stored.owner
    and (stored.owner == user_id
      or (is_decided(inside(stored)) and inside(stored).statement == inside(was).statement))
}

pub fn only_approver_decides(before: State, after: State, user_id: Str, is_approver: Bool) -> Bool {
  after.claims.all_changes(
    before.claims,
    (_, old_row, new_row) => is_proper_decision(old_row, new_row, user_id, is_approver),
  )
}

internal fn is_proper_decision(
  old_row: Private<Claim>?,
  new_row: Private<Claim>?,
  user_id: Str,
  is_approver: Bool,
) -> Bool {
  stored = new_row else return true
  if not is_decided(inside(stored)) { return true }
  is_approver
    and stored.owner != user_id
    and old_row is some(was)
    and inside(was).status() is :waiting
}

fn is_decided(filed: Claim) -> Bool { filed.status() is :accepted | :returned }

// Someone who is already over a quota can still change and delete what they have.
pub fn stays_within_quotas(before: State, after: State) -> Bool {
  has_room_for_trips = after.trips.all_new_values(
    before.trips,
    stored => stored.owner,
    owner => {
      quotas.count_unaccepted(after, owner) <= quotas.max_unaccepted
    },
  )

  has_room_for_trips and every_submission(before, after, (_, _, filed) => {
    quotas.count_submissions(filed) <= quotas.max_submissions
  })
}

// ## What a step records

// An acceptance with an earlier date could land on a payroll that has already been paid.
pub fn steps_are_dated_now(before: State, after: State, now: Moment) -> Bool {
  every_changed_claim(before, after, filed => filed.latest.at == now)
}

// Otherwise a new question could pass for one that's already been answered on another claim.
pub fn steps_are_numbered(before: State, after: State) -> Bool {
  before.steps_taken <= after.steps_taken and every_changed_claim(before, after, filed => {
    before.steps_taken < filed.latest.number <= after.steps_taken
  })
}

// The queue and the history show a step's total, while the payroll adds up the statement.
pub fn totals_agree(before: State, after: State) -> Bool {
  every_changed_claim(before, after, filed => filed.latest.total == filed.statement.total())
}

pub fn corrections_are_explained(before: State, after: State) -> Bool {
  every_submission(before, after, (_, _, filed) => {
    kept = filed.prior.last() else return true
    is_same = filed.statement.lines == kept.statement.lines
      and filed.statement.itinerary.is_same_as(kept.statement.itinerary)
    not (is_same or filed.latest.reason.is_blank())
  })
}

// ## What stays as it was

pub fn history_only_grows(before: State, after: State, user_id: Str) -> Bool {
  after.claims.all_changes(before.claims, (_, old_row, new_row) => {
    filed = inside(new_row else return false)
    if filed.latest.by_id != user_id { return false }
    was = inside(old_row else return filed.earlier.is_empty())
    filed.earlier == was.earlier + [was.latest]
  })
}

// Only a submission can put anything in front of an approver, and a claim that's waiting has to be
// withdrawn or returned before the next one.
pub fn stays_as_submitted(before: State, after: State) -> Bool {
  after.claims.all_changes(
    before.claims,
    (_, old_row, new_row) => keeps_submission(old_row, new_row),
  )
}

internal fn keeps_submission(old_row: Private<Claim>?, new_row: Private<Claim>?) -> Bool {
  filed = inside(new_row else return true)
  was = inside(old_row else return filed.status() is :waiting)
  match filed.status() {
    :draft => false
    :waiting => was.status() is not :waiting
    :returned | :accepted | :withdrawn =>
      filed.statement == was.statement and filed.email == was.email
  }
}

// Every step keeps the versions that had been accepted, and only a correction follows an
// acceptance.
pub fn accepted_is_final(before: State, after: State) -> Bool {
  after.claims.all_changes(before.claims, (_, old_row, new_row) => keeps_versions(old_row, new_row))
}

pub fn keeps_versions(old_row: Private<Claim>?, new_row: Private<Claim>?) -> Bool {
  was = inside(old_row else return inside(new_row else return true).prior.is_empty())
  filed = inside(new_row else return was.count_versions() == 0)
  filed.prior == was.versions() and (was.status() is not :accepted or filed.status() is :waiting)
}

// Once a trip has been accepted, a change to it has to start, edit or discard a correction.
pub fn standing_trips_are_locked(before: State, after: State) -> Bool {
  after.trips.all_changes(before.trips, (id, old_row, new_row) => {
    stored = before.claims.get(id) else return true
    (filed, was) = (inside(stored), inside(old_row else return true))
    if filed.status() is :waiting { return false }
    if filed.count_versions() == 0 { return true }
    trip = inside(new_row else return false)
    was.correction?.of_version == filed.count_versions()
      or trip.correction?.of_version == filed.count_versions()
  })
}
