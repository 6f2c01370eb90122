// A traveler submits a trip as a claim, takes it back, or gives it up.
import calls { Seen }
import server/backend { Tx }
import server/private_rows { Private }
import ./access
import ./my_trips { Version }
import ./pricing
import ./records { Claim, Step }
import ./state { State }

export mutation submit(edit db: State, edit tx: Tx, seen: Seen<Version>) {
  (who, id) = (access.writer(tx), seen.value.id)
  trip = access.editable_trip(db, who, id)
  detail = my_trips.describe(db, who, id, tx.now)
  seen.check_unchanged(detail.version)
  if detail.obstacle is some(reason) { fail calls.invalid(reason) }

  statement = pricing.statement_for(db, trip, pricing.meals_taken(db, who))
  email = tx.members.get(who.id)?.name else panic("the caller has an account")
  earlier = access.own_claim(db, who, id)?.history() else []
  latest = Step { status: :waiting, by_id: who.id, at: tx.now, total: statement.total() }
  db.claims.put(id, Private(who.id, Claim { email, statement, earlier, latest }))
}

export mutation withdraw(edit db: State, edit tx: Tx, seen: Seen<Version>) {
  (who, id) = (access.writer(tx), seen.value.id)
  detail = my_trips.describe(db, who, id, tx.now)
  if detail.status is :accepted {
    fail calls.invalid("This claim has been accepted, so it can't be withdrawn.")
  }

  seen.check_unchanged(detail.version)
  if access.own_claim(db, who, id) is some(filed) and filed.status() is :waiting {
    return save_withdrawn(edit db, tx, id, filed)
  }

  fail calls.invalid("This trip isn't waiting for approval.")
}

// The trip's claim stays, so that deleting a trip doesn't erase an approver's questions.
export mutation delete(edit db: State, edit tx: Tx, seen: Seen<Version>) {
  (who, id) = (access.writer(tx), seen.value.id)
  _ = access.editable_trip(db, who, id)
  seen.check_unchanged(my_trips.describe(db, who, id, tx.now).version)
  if access.own_claim(db, who, id) is some(filed) and filed.status() is :returned {
    save_withdrawn(edit db, tx, id, filed)
  }

  db.trips.remove(id)
}

fn save_withdrawn(edit db: State, tx: Tx, id: Str, filed: Claim) {
  step = Step { status: :withdrawn, by_id: tx.user_id, at: tx.now, total: filed.statement.total() }
  db.claims.put(id, Private(tx.user_id, filed.followed_by(step)))
}
