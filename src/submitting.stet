// A traveler submits a trip as a claim, takes it back, or gives it up.
import calls { Seen }
import server/backend { Tx }
import server/private_rows { Private }
import ./access
import ./answers
import ./obstacles { Candidate }
import ./pricing
import ./quotas
import ./records { Claim, Correction, Step, Trip }
import ./rules/terms
import ./stamps { Quote, Stamp }
import ./state { State }
import ./trips

export mutation submit(edit db: State, edit tx: Tx, seen: Seen<Quote>) {
  (who, id) = (access.writer(tx), seen.value.version.id)
  (trip, filed) = (access.editable_trip(db, who, id), access.own_claim(db, who, id))
  statement = pricing.statement_to_submit(db, who, id, trip, filed?.accepted())
  seen.check_unchanged(Quote { version: Stamp(id, trip, filed), total: statement.total() })
  questions = answers.to_submit(db, who, id, trip, filed, statement)
  candidate = Candidate { id, trip, filed, laid_out: statement, questions }
  if candidate.obstacle(db, who, tx.now) is some(reason) { fail calls.invalid(reason) }

  email = tx.members.get(who.id)?.name else panic("the caller has an account")
  earlier = filed?.history() else []
  remarks = questions.map(question => question.answer)
  open = trip.open_correction(filed)
  latest = Step {
    status: :waiting,
    by_id: who.id,
    at: tx.now,
    total: statement.total(),
    remarks,
    number: db.next_step_number(),
    reason: open?.reason else "",
  }

  spec lines = statement.lines
  waiting = Claim { email, statement, earlier, latest, prior: filed?.versions() else [] }
  if quotas.count_submissions(waiting) > quotas.max_submissions {
    remedy = if open is none {
      "Delete it, and enter it afresh."
    } else {
      "It can't be corrected again."
    }

    fail calls.invalid("This trip has been submitted {quotas.max_submissions} times. {remedy}")
  }

  db.claims.put(id, Private(who.id, waiting))
  correction = open.map(it => Correction { ..it, was_submitted: true })
  trips.save(edit db, tx, id, Trip { ..trip, answers: [], correction })

  // The other claims are as they were when the trip was priced.
  prove terms.fits_other_claims(db, id, who.id, lines)
}

export mutation withdraw(edit db: State, edit tx: Tx, seen: Seen<Stamp>) {
  (who, id) = (access.writer(tx), seen.value.id)
  trip = access.trip(db, who, id)
  filed = access.own_claim(db, who, id) else fail calls.invalid("This trip hasn't been submitted.")
  if filed.status() is not :waiting {
    fail calls.invalid("This claim has already been {filed.status().name}.")
  }

  seen.check_unchanged(Stamp(id, trip, filed))
  number = db.next_step_number()
  db.claims.put(id, Private(who.id, withdrawn(filed, tx, number)))
}

// The trip's claim stays, so that deleting a trip doesn't erase an approver's questions.
export mutation delete(edit db: State, edit tx: Tx, seen: Seen<Stamp>) {
  (who, id) = (access.writer(tx), seen.value.id)
  (trip, filed) = (access.editable_trip(db, who, id), access.own_claim(db, who, id))
  if filed?.accepted() is not none {
    fail calls.invalid("This claim has been accepted, so its trip can't be deleted.")
  }

  seen.check_unchanged(Stamp(id, trip, filed))
  give_up(edit db, tx, id, filed)
  db.trips.remove(id)
}

// Withdraws a claim that was returned, so that nobody is left waiting for its answers.
pub fn give_up(edit db: State, tx: Tx, id: Str, filed: Claim?) {
  if filed is some(found) and found.status() is :returned {
    number = db.next_step_number()
    db.claims.put(id, Private(tx.user_id, withdrawn(found, tx, number)))
  }
}

fn withdrawn(filed: Claim, tx: Tx, number: Int) -> Claim {
  claim result.status() is :withdrawn
    and result.latest.by_id == tx.user_id
    and result.latest.at == tx.now
    and result.latest.number == number
    and result.latest.total == filed.statement.total()
    and result.earlier == filed.history()
    and result.prior == filed.versions()
  claim identical(result.statement, filed.statement) and result.email == filed.email

  filed.followed_by(Step {
    status: :withdrawn,
    by_id: tx.user_id,
    at: tx.now,
    total: filed.statement.total(),
    number,
  })
}
