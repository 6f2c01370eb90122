// How the rules in this folder get at the saved rows. Each rule compares the State before a change
// with the State after it.
import server/private_rows { Private }
import ../records { Claim }
import ../state { State }

// Tests each claim that the change has submitted, which is given with its id and its traveler's. A
// changed claim that's waiting has just been submitted, by `stays_as_submitted`.
internal fn every_submission(
  before: State,
  after: State,
  holds: fn(Str, Text, Claim) -> Bool,
) -> Bool {
  after.claims.all_changes(before.claims, (id, _, new_row) => {
    stored = new_row else return true
    inside(stored).status() is not :waiting or holds(id, stored.owner, inside(stored))
  })
}

// Tests each claim that the change has added or edited, as it is afterwards.
internal fn every_changed_claim(before: State, after: State, holds: fn(Claim) -> Bool) -> Bool {
  after.claims.all_changes(
    before.claims,
    (_, _, new_row) => holds(inside(new_row else return true)),
  )
}

// The claim in main.stet keeps anything but State's rules and invariants from reaching this.
internal fn inside<T>(stored: Private<T>) -> read T {
  from stored

  stored.read(private_rows.read_as(stored.owner)) else panic("a row's owner can read it")
}
