// A claim's history, as the page is shown it.
import ../share/meals { Slot }
import ../share/rates { Amount }
import ../share/remarks { Remark }
import ../share/status { Status }
import ./account
import ./records { Claim }
import ./state { State }

pub data Event { status: Status, person: Text, at: Moment, total: Amount }

// Gives the oldest first.
pub fn events(db: State, filed: Claim) -> List<Event> {
  claim result.map(event => event.total) == (filed.earlier + [filed.latest]).map(step => step.total)

  filed.history().map(step => Event {
    status: step.status,
    person: account.name_of(db, step.by_id),
    at: step.at,
    total: step.total,
  })
}

pub data Message { person: Text, is_question: Bool, remark: Remark }

// All that has been said about one meal, oldest first.
pub data Thread { slot: Slot, messages: List<Message> }

// Gives them in the order of their meals.
pub fn threads(db: State, filed: Claim) -> List<Thread> {
  var by_meal = Map<Slot, List<Message>>()
  for step in filed.history() {
    person = account.name_of(db, step.by_id)
    for remark in step.remarks {
      by_meal.get_or_insert(remark.slot, [])
        .push(Message { person, is_question: step.status is :returned, remark })
    }
  }

  by_meal
    .map((slot, messages) => Thread { slot, messages })
    .sorted_by(thread => thread.slot.position())
}
