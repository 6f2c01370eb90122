// Bounds what one account can pile up without an approver's help. A claim is kept for good, and
// each submission reads all of that person's claims while other writers wait.
import ../share/status { Status }
import ./records { Claim }
import ./state { State }

// There's room to enter a year of day trips at once.
pub const max_unaccepted = 500
pub const max_submissions = 50

// A deleted trip still counts if it left a claim behind.
pub fn count_unaccepted(db: State, traveler_id: Text) -> Int {
  drafts =
    db.trips.all_with_key(it => it.traveler, traveler_id).keys().count(id => not db.claims.has(id))
  accepted = db.claims.count_by(it => it.traveler_and_status, (traveler_id, Status.accepted.name))
  drafts + db.claims.count_by(it => it.traveler, traveler_id) - accepted
}

pub fn count_submissions(filed: Claim) -> Int {
  earlier = filed.earlier.count(step => step.status is :waiting)
  if filed.status() is :waiting { earlier + 1 } else { earlier }
}
