// Who may see and do what. An export that takes `Staff` is for administrators, and every other test
// of who the user is belongs here.
import calls
import server/backend { Tx, User }
import server/http { SignedIn }
import server/private_rows { Private }
import ../share/status { Status }
import ./records { Claim, Trip }
import ./roles { Role }
import ./state { State }

pub fn is_approver(rank: Int) -> Bool { rank >= Role.approver.rank() }
pub fn is_admin(rank: Int) -> Bool { rank >= Role.admin.rank() }

// Who is asking. Only this module can make one, so an export can't ask as someone else.
pub check Viewer { pub readonly id: Text, pub readonly rank: Int }

pub fn viewer(user: User) -> Viewer {
  claim result.id == user.id and result.rank == user.role

  Viewer { id: user.id, rank: user.role }
}

pub fn downloader(caller: SignedIn<Text>) -> Viewer {
  claim result.id == caller.id and result.rank == caller.role

  Viewer { id: caller.id, rank: caller.role }
}

// A mutation goes by its transaction, since that's the user whom `State.rules` is about.
pub fn writer(tx: Tx) -> Viewer {
  claim result.id == tx.user_id and result.rank == tx.role

  Viewer { id: tx.user_id, rank: tx.role }
}

// Whoever may read a claim may read each of its accepted versions.
pub fn version_of(filed: Claim?, number: Int) -> Claim {
  filed?.version(number) else fail calls.not_found("This claim has no such version.")
}

// ## Travelers

// Returns none if the row is someone else's.
pub fn own<T>(who: Viewer, stored: Private<T>) -> read T? {
  from stored
  claim (result is not none) == (stored.owner == who.id)

  stored.read(private_rows.read_as(who.id))
}

pub fn trip(db: State, who: Viewer, id: Str) -> Trip {
  if db.trips.get(id) is some(stored) and own(who, stored) is some(found) { return found }
  fail calls.not_found("You have no such trip. It may have been deleted.")
}

pub fn trip_ids(db: State, who: Viewer) -> List<Text> {
  db.trips.all_with_key(it => it.traveler, who.id).keys()
}

pub fn editable_trip(db: State, who: Viewer, id: Str) -> Trip {
  found = trip(db, who, id)
  match found.status(own_claim(db, who, id)) {
    :waiting => fail calls.invalid("This trip is waiting for approval. Withdraw it first.")
    :accepted =>
      fail calls.invalid("This claim has been accepted. To change it, start a correction.")
    :draft | :returned | :withdrawn => found
  }
}

// The claim for one of the viewer's own trips, if it has ever been submitted.
pub fn own_claim(db: State, who: Viewer, trip_id: Str) -> Claim? {
  stored = try db.claims.get(trip_id)
  own(who, stored) else panic("a trip's claim is its traveler's")
}

pub fn count_own_claims(db: State, who: Viewer, wanted: Status) -> Int {
  db.claims.count_by(it => it.traveler_and_status, (who.id, wanted.name))
}

// ## Approvers
// They read claims, and never trips, so they only see what has been submitted.

pub fn check_is_approver(who: Viewer) {
  if not is_approver(who.rank) { fail calls.forbidden("Only approvers can review claims.") }
}

pub fn as_approver(who: Viewer, stored: Private<Claim>) -> read Claim {
  from stored
  claim succeeds == (who.rank >= Role.approver.rank())

  check_is_approver(who)
  stored.read(private_rows.read_as(stored.owner)) else panic("a row's owner can read it")
}

pub fn as_traveler_or_approver(who: Viewer, stored: Private<Claim>) -> read Claim {
  from stored

  own(who, stored) else as_approver(who, stored)
}

pub data Filed { traveler_id: Text, record: Claim }

pub fn claim_to_read(db: State, who: Viewer, id: Str) -> Filed {
  check_is_approver(who)
  stored = db.claims.get(id) else fail calls.not_found("There's no such claim.")
  Filed { traveler_id: stored.owner, record: as_approver(who, stored) }
}

// The claim's screen asks this too, so it offers only what the server would allow.
pub fn decision_refusal(who: Viewer, filed: Filed) -> calls.CallError? {
  if filed.traveler_id == who.id {
    return calls.forbidden("Another approver has to decide your own claim.")
  }

  if filed.record.status() is :waiting { return none }
  calls.invalid("This claim has already been {filed.record.status().name}.")
}

pub fn claim_to_decide(db: State, who: Viewer, id: Str) -> Filed {
  filed = claim_to_read(db, who, id)
  if decision_refusal(who, filed) is some(refusal) { fail refusal }
  filed
}

pub fn count_to_decide(db: State, who: Viewer) -> Int {
  if not is_approver(who.rank) { return 0 }
  db.claims.count_by(it => it.status, Status.waiting.name) - count_own_claims(db, who, :waiting)
}
