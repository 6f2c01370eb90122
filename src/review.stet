// An approver reads a claim, and accepts it or returns it with questions.
import calls { Seen }
import server/backend { Tx, User }
import server/private_rows { Private }
import ../share/meals { Slot }
import ../share/remarks { Remark, RemarkText }
import ../share/statement { Statement }
import ../share/status { Status }
import ./access { Filed }
import ./account
import ./discussion
import ./history { Amendment, Event, Thread, Versions }
import ./overlaps { Overlap }
import ./records { Claim, Step }
import ./state { State }

// The submission that an approver was looking at. Every change to a claim adds a step.
pub data Submission { id: Text, steps: Int }

fn Submission.new(id: Str, filed: Filed) -> Submission {
  Submission { id, steps: filed.record.earlier.size + 1 }
}

pub data ClaimDetail {
  submission: Submission,
  traveler: Text,
  email: Text,
  status: Status,
  statement: Statement,
  events: List<Event>,
  threads: List<Thread>,
  versions: Versions,
  amendment: Amendment?,
  overlapping: List<Overlap>,
  may_decide: Bool,
}

pub data Question { key slot: Slot, text: RemarkText }

// With no `version`, this gives what was last submitted.
export query one(user: User, db: State, id: Text, version: Int? = none) -> ClaimDetail {
  claim if succeeds {
    db.claims.row(id) is some(stored)
      and overlaps.has_every_holder(db, stored.owner, id, result.statement, result.overlapping)
      and overlaps.has_only_other_trips(db, stored.owner, id, result.overlapping)
  }

  who = access.viewer(user)
  filed = access.claim_to_read(db, who, id)
  shown = if version is some(number) {
    access.version_of(filed.record, number)
  } else {
    filed.record
  }

  said = discussion.about_claim(db, who, filed.traveler_id, shown)
  is_being_corrected = filed.record.status() is not :accepted and filed.record.count_versions() > 0
  ClaimDetail {
    submission: Submission(id, filed),
    traveler: account.name_of(db, filed.traveler_id),
    email: shown.email,
    status: shown.status(),
    statement: shown.statement,
    events: history.events(db, filed.record),
    threads: history.threads(db, id, said),
    versions: Versions {
      accepted: history.acceptances(filed.record),
      shown: if shown.status() is :accepted { shown.count_versions() } else { none },
      correction: if is_being_corrected { filed.record.status() } else { none },
    },
    amendment: history.amendment(shown),
    overlapping: overlaps.with_claim(db, who, filed.traveler_id, id, shown.statement),
    may_decide: version is none and access.decision_refusal(who, filed) is none,
  }
}

export mutation accept(edit db: State, edit tx: Tx, seen: Seen<Submission>) {
  filed = access.claim_to_decide(db, access.writer(tx), seen.value.id)
  seen.check_unchanged(Submission(seen.value.id, filed))
  decide(edit db, tx, seen.value.id, filed, :accepted, [])
}

export mutation send_back(
  edit db: State,
  edit tx: Tx,
  seen: Seen<Submission>,
  questions: List<Question>,
) {
  filed = access.claim_to_decide(db, access.writer(tx), seen.value.id)
  seen.check_unchanged(Submission(seen.value.id, filed))
  decide(edit db, tx, seen.value.id, filed, :returned, checked(questions, filed.record))
}

fn decide(edit db: State, tx: Tx, id: Str, filed: Filed, verdict: Status, asked: List<Remark>) {
  step = Step {
    status: verdict,
    by_id: tx.user_id,
    at: tx.now,
    total: filed.record.statement.total(),
    remarks: asked,
    number: db.next_step_number(),
  }

  db.claims.put(id, Private(filed.traveler_id, filed.record.followed_by(step)))
}

fn checked(questions: [Question], filed: Claim) -> List<Remark> {
  if questions.is_empty() { fail calls.invalid("Choose at least one meal to question.") }
  var asked = List<Remark>()
  for question in questions {
    (slot, line) = (question.slot, filed.statement.line(question.slot))
    if line is none and filed.corrects()?.line(slot) is none {
      fail calls.invalid("One of those meals isn't on this claim.")
    }

    if question.text.is_blank() {
      fail calls.invalid("Write a question for each meal that you chose.")
    }

    if asked.any(other => other.slot == slot) {
      fail calls.invalid("Ask one question about each meal.")
    }

    asked.push(Remark { slot, amount: line?.amount() else 0, text: question.text })
  }

  asked
}
