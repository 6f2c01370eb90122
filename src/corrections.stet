// A traveler starts a correction of an accepted claim, says why, or gives it up. In between, it's
// changed, submitted and decided like any claim.
import calls { Edit, Seen }
import server/backend { Tx }
import ../share/remarks { RemarkText }
import ../share/statement { Statement }
import ./access
import ./records { Correction, Trip }
import ./stamps { Stamp }
import ./state { State }
import ./submitting
import ./trips

// This leaves the claim alone, so approvers can't tell that a correction has been started.
export mutation start(edit db: State, edit tx: Tx, seen: Seen<Stamp>) {
  (who, id) = (access.writer(tx), seen.value.id)
  trip = access.trip(db, who, id)
  filed = access.own_claim(db, who, id) else fail not_accepted()
  accepted = filed.accepted() else fail not_accepted()
  if trip.status(filed) is not :accepted {
    fail calls.invalid("This claim already has an open correction.")
  }

  seen.check_unchanged(Stamp(id, trip, filed))
  correction = Correction { of_version: filed.count_versions() }
  trips.save(edit db, tx, id, Trip { ..reset_to(accepted, trip), correction })
}

// The reason stays with the trip, where no approver sees it, until that's submitted.
export mutation explain(
  edit db: State,
  edit tx: Tx,
  id: Text,
  edited: Edit<RemarkText>,
) -> RemarkText {
  who = access.writer(tx)
  trip = access.editable_trip(db, who, id)
  open = trip.open_correction(access.own_claim(db, who, id)) else fail none_open()
  reason = edited.over(open.reason)
  trips.save(edit db, tx, id, Trip { ..trip, correction: Correction { ..open, reason } })
  reason
}

export mutation discard(edit db: State, edit tx: Tx, seen: Seen<Stamp>) {
  (who, id) = (access.writer(tx), seen.value.id)
  (trip, filed) = (access.editable_trip(db, who, id), access.own_claim(db, who, id))
  accepted = filed?.accepted() else fail none_open()
  seen.check_unchanged(Stamp(id, trip, filed))
  submitting.give_up(edit db, tx, id, filed)
  trips.save(edit db, tx, id, reset_to(accepted, trip))
}

fn reset_to(accepted: Statement, trip: Trip) -> Trip {
  provided = accepted.lines.filter(line => line.outcome is :provided).map(line => line.slot)
  Trip {
    itinerary: accepted.itinerary,
    provided,
    answers: [],
    revision: trip.revision,
    correction: none,
  }
}

fn not_accepted() -> calls.CallError { calls.invalid("Only an accepted claim can be corrected.") }

fn none_open() -> calls.CallError { calls.invalid("This trip has no open correction.") }
