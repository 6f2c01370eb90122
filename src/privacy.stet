// Proves that what approvers are sent doesn't depend on any trip, and so only on what has been
// submitted. Nothing calls this code. main.stet imports it so that it's proved.
import time { YearMonth }
import extra/data_table { Query }
import server/backend { Now, User }
import server/private_rows { Private }
import ../share/status { Status }
import ./account
import ./payroll
import ./queue
import ./records { Trip }
import ./review
import ./state { State }

// Adding a trip, changing anything in one, or removing it.
pub data TripChange { id: Text, row: Private<Trip>? }

fn TripChange.apply(self, edit db: State) {
  if @row is some(stored) { db.trips.put(@id, stored) } else { db.trips.remove(@id) }
}

// A refusal could give a trip away too, so those are compared as well.
type Outcome<T, E> = replied(T) | refused(E)

fn outcome<T, E>(ask: fn() -> T fails E) -> Outcome<T, E> {
  :replied(ask() catch failure { return :refused(failure) })
}

pub fn claim_shows_no_trip(
  edit db: State,
  change: TripChange,
  user: User,
  id: Text,
  version: Int?,
) -> ProofOnly<Bool> fails nothing {
  claim result

  before = outcome(() => review.one(user, db, id, version))
  change.apply(edit db)
  after = outcome(() => review.one(user, db, id, version))
  proof_only(identical(before, after))
}

pub fn queue_shows_no_trip(
  edit db: State,
  change: TripChange,
  user: User,
  wanted: Status,
  query: Query,
) -> ProofOnly<Bool> fails nothing {
  claim result

  before = outcome(() => queue.list(user, db, wanted, query))
  change.apply(edit db)
  after = outcome(() => queue.list(user, db, wanted, query))
  proof_only(identical(before, after))
}

pub fn payroll_shows_no_trip(
  edit db: State,
  change: TripChange,
  user: User,
  now: Now,
  month: YearMonth?,
) -> ProofOnly<Bool> fails nothing {
  claim result

  before = outcome(() => payroll.for_month(user, db, now, month))
  change.apply(edit db)
  after = outcome(() => payroll.for_month(user, db, now, month))
  proof_only(identical(before, after))
}

pub fn counts_show_no_trip(edit db: State, change: TripChange, user: User) -> ProofOnly<Bool>
    fails nothing {
  claim result

  before = outcome(() => account.me(user, db))
  change.apply(edit db)
  after = outcome(() => account.me(user, db))
  proof_only(identical(before, after))
}
