// A claim's history, as the page is shown it.
import ../share/meals { Slot }
import ../share/rates { Amount }
import ../share/remarks { Remark, RemarkText }
import ../share/statement { Statement }
import ../share/status { Status }
import ./account
import ./records { Claim, Said }
import ./state { State }

// Only a correction's submission has a `reason`.
pub data Event { status: Status, person: Text, at: Moment, total: Amount, reason: Text }

// Gives the oldest first.
pub fn events(db: State, filed: Claim) -> List<Event> {
  claim result.map(event => event.total) == (filed.earlier + [filed.latest]).map(step => step.total)

  filed.history().map(step => Event {
    status: step.status,
    person: account.name_of(db, step.by_id),
    at: step.at,
    total: step.total,
    reason: step.reason,
  })
}

pub data Acceptance { key version: Int, at: Moment, total: Amount }

// `shown` is the accepted version that's on the screen, if one is. `correction` is the status of
// any that has followed the last of them.
pub data Versions { accepted: List<Acceptance>, shown: Int?, correction: Status? }

pub fn acceptances(filed: Claim?) -> List<Acceptance> {
  var listed = List<Acceptance>()
  for i, kept in filed?.versions() else [] {
    listed.push(Acceptance { version: i + 1, at: kept.step.at, total: kept.step.total })
  }

  listed
}

// Why a correction was made, and the version that it's to be compared with.
pub data Amendment { reason: RemarkText, was: Statement }

// Returns none unless what was last submitted is a correction.
pub fn amendment(filed: Claim) -> Amendment? {
  was = try filed.corrects()
  submission = filed.history().last_where(step => step.status is :waiting)
    else panic("a claim begins by being submitted")
  Amendment { reason: submission.reason, was }
}

// `other_trip` names the trip that it was said on, unless that's the one being shown.
pub data Message { person: Text, is_question: Bool, remark: Remark, other_trip: Text? }

// All that has been said about one meal, oldest first.
pub data Thread { slot: Slot, messages: List<Message> }

// Gives them in the order of their meals, for the trip or the claim that has this id.
pub fn threads(db: State, id: Str, said: [Said]) -> List<Thread> {
  records.by_meal(said)
    .map((slot, thread) => Thread { slot, messages: thread.map(it => message(db, id, it)) })
    .sorted_by(thread => thread.slot.position())
}

fn message(db: State, id: Str, said: Said) -> Message {
  Message {
    person: account.name_of(db, said.by_id),
    is_question: said.is_question,
    remark: said.remark,
    other_trip: if said.claim_id == id { none } else { said.purpose },
  }
}
