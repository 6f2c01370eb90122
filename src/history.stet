// A claim's history, as the page is shown it.
import ../share/meals { Slot }
import ../share/rates { Amount }
import ../share/remarks { Remark }
import ../share/status { Status }
import ./account
import ./records { Claim, Said }
import ./state { State }

pub data Event { status: Status, person: Text, at: Moment, total: Amount }

// Gives the oldest first.
pub fn events(db: State, filed: Claim) -> List<Event> {
  claim result.map(event => event.total) == (filed.earlier + [filed.latest]).map(step => step.total)

  filed.history().map(step => Event {
    status: step.status,
    person: account.name_of(db, step.by_id),
    at: step.at,
    total: step.total,
  })
}

// `other_trip` names the trip that it was said on, unless that's the one being shown.
pub data Message { person: Text, is_question: Bool, remark: Remark, other_trip: Text? }

// All that has been said about one meal, oldest first.
pub data Thread { slot: Slot, messages: List<Message> }

// Gives them in the order of their meals, for the trip or the claim that has this id.
pub fn threads(db: State, id: Str, said: [Said]) -> List<Thread> {
  records.by_meal(said)
    .map((slot, thread) => Thread { slot, messages: thread.map(it => message(db, id, it)) })
    .sorted_by(thread => thread.slot.position())
}

fn message(db: State, id: Str, said: Said) -> Message {
  Message {
    person: account.name_of(db, said.by_id),
    is_question: said.is_question,
    remark: said.remark,
    other_trip: if said.claim_id == id { none } else { said.purpose },
  }
}
