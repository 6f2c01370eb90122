// A claim's history, as the page is shown it.
import ../share/rates { Amount }
import ../share/status { Status }
import ./account
import ./records { Claim }
import ./state { State }

pub data Event { status: Status, person: Text, at: Moment, total: Amount }

// Gives the oldest first.
pub fn events(db: State, filed: Claim) -> List<Event> {
  filed.history().map(step => Event {
    status: step.status,
    person: account.name_of(db, step.by_id),
    at: step.at,
    total: step.total,
  })
}
