// The tests that State's rules and invariants make of trips and claims. Each compares the State
// before a change with the State after it.
import server/private_rows { Private }
import ./records { Claim }
import ./state { State }

pub fn only_traveler_claims(before: State, after: State, user_id: Str) -> Bool {
  after.claims.all_changes(before.claims, (_, old_row, new_row) => {
    stored = new_row else return true
    was = old_row else return stored.owner == user_id
    was.owner == stored.owner
      and (stored.owner == user_id
        or (is_decided(inside(stored)) and inside(stored).statement == inside(was).statement))
  })
}

pub fn only_approver_decides(before: State, after: State, user_id: Str, is_approver: Bool) -> Bool {
  after.claims.all_changes(before.claims, (_, old_row, new_row) => {
    stored = new_row else return true
    if not is_decided(inside(stored)) { return true }
    is_approver
      and stored.owner != user_id
      and old_row is some(was)
      and inside(was).status() is :waiting
  })
}

// Only a submission can put anything in front of an approver, and a claim that's waiting has to be
// withdrawn or returned before the next one.
pub fn stays_as_submitted(before: State, after: State) -> Bool {
  after.claims.all_changes(before.claims, (_, old_row, new_row) => {
    filed = inside(new_row else return true)
    was = inside(old_row else return filed.status() is :waiting)
    match filed.status() {
      :draft => false
      :waiting => was.status() is not :waiting
      :returned | :accepted | :withdrawn =>
        filed.statement == was.statement and filed.email == was.email
    }
  })
}

// An acceptance with an earlier date could land on a payroll that has already been paid.
pub fn steps_are_dated_now(before: State, after: State, now: Moment) -> Bool {
  after.claims.all_changes(before.claims, (_, _, new_row) => {
    inside(new_row else return true).latest.at == now
  })
}

// The queue and the history show a step's total, while the payroll adds up the statement.
pub fn totals_agree(before: State, after: State) -> Bool {
  after.claims.all_changes(before.claims, (_, _, new_row) => {
    filed = inside(new_row else return true)
    filed.latest.total == filed.statement.total()
  })
}

pub fn accepted_is_final(before: State, after: State) -> Bool {
  after.claims.all_old_rows(before.claims, stored => inside(stored).status() is not :accepted)
}

pub fn history_only_grows(before: State, after: State, user_id: Str) -> Bool {
  after.claims.all_changes(before.claims, (_, old_row, new_row) => {
    filed = inside(new_row else return false)
    if filed.latest.by_id != user_id { return false }
    was = inside(old_row else return filed.earlier.is_empty())
    filed.earlier == was.earlier + [was.latest]
  })
}

pub fn standing_trips_are_locked(before: State, after: State) -> Bool {
  after.trips.all_changes(before.trips, (id, old_row, _) => {
    stored = before.claims.get(id) else return true
    old_row is none or not inside(stored).status().is_standing()
  })
}

pub fn pays_only_meals_due(before: State, after: State) -> Bool {
  after.claims.all_changes(before.claims, (id, _, new_row) => {
    filed = inside(new_row else return true)
    if filed.status() is not :waiting { return true }
    stored_trip = after.trips.get(id) else return false
    trip = inside(stored_trip)
    filed.statement.lines.all(line => {
      line.outcome is not :paid
        or (trip.itinerary.is_away_at(line.slot.falls_at(after.policy.hours))
          and not trip.provided.has(line.slot))
    })
  })
}

pub fn pays_no_meal_twice(before: State, after: State) -> Bool {
  after.claims.all_changes(before.claims, (id, _, new_row) => {
    stored = new_row else return true
    inside(stored).status() is not :waiting or not repeats_a_meal(after, id, stored)
  })
}

fn repeats_a_meal(db: State, id: Str, stored: Private<Claim>) -> Bool {
  claim result == any other_id: Text {
    other_id != id
      and db.claims.row(other_id) is some(other)
      and other.owner == stored.owner
      and inside(other).status().is_standing()
      and inside(stored).statement.pays_a_meal_of(inside(other).statement)
  }

  for row in db.claims.all_with_key(it => it.traveler, stored.owner).keys() {
    found = db.claims.get(row) else continue
    if row != id
        and inside(found).status().is_standing()
        and inside(stored).statement.pays_a_meal_of(inside(found).statement) {
      return true
    }
  }

  false
}

fn is_decided(filed: Claim) -> Bool { filed.status() is :accepted | :returned }

// The claim in main.stet keeps anything but State's rules and invariants from reaching this.
fn inside<T>(stored: Private<T>) -> read T {
  from stored

  stored.read(private_rows.read_as(stored.owner)) else panic("a row's owner can read it")
}
