// A traveler's answers to the questions on their claim.
import calls { Edit }
import server/backend { Tx }
import ../share/meals { Slot }
import ../share/remarks { Remark, RemarkText }
import ../share/statement { Statement }
import ./access
import ./records { Answer, Claim, Trip }
import ./state { State }
import ./trips

// `answer` is what the approver would be sent if the trip were submitted now.
pub data OpenQuestion { answer: Remark, is_settled: Bool }

// A question is settled by answering it, or by giving its meal up. It opens again if the meal is
// then claimed for more, since approvers would still be reading the old reply. A meal that's on
// another trip may be claimed there, so it doesn't count as given up.
pub fn open_questions(trip: Trip, filed: Claim?, laid_out: Statement) -> List<OpenQuestion> {
  last_words(filed).filter_map(last => {
    Remark { slot, amount: amount_then, .. } = last.remark
    line = laid_out.line(slot)
    answer = Remark { slot, amount: line?.amount() else 0, text: trip.answer_about(slot) }
    (is_answered, has_moved) = (not answer.text.is_blank(), line?.outcome == :on_other_trip)
    is_outdated = answer.amount > amount_then or (has_moved and last.remark.text.is_blank())
    if not (last.is_question or is_outdated or is_answered) { return none }
    is_given_up = amount_then > 0 and answer.amount == 0 and not has_moved
    some(OpenQuestion { answer, is_settled: is_answered or is_given_up })
  })
}

data LastWord { remark: Remark, is_question: Bool }

// The last thing that was said about each questioned meal, if the claim is back with its traveler.
fn last_words(filed: Claim?) -> List<LastWord> {
  var by_meal = Map<Slot, LastWord>()
  if filed is some(found) and not found.status().is_standing() {
    for step in found.history() {
      for remark in step.remarks {
        by_meal[remark.slot] = LastWord { remark, is_question: step.status is :returned }
      }
    }
  }

  by_meal.values()
}

// An answer stays with the trip, where no approver sees it, until that's submitted again.
export mutation write(
  edit db: State,
  edit tx: Tx,
  id: Text,
  slot: Slot,
  edited: Edit<RemarkText>,
) -> RemarkText {
  who = access.writer(tx)
  var trip = access.editable_trip(db, who, id)
  if not last_words(access.own_claim(db, who, id)).any(last => last.remark.slot == slot) {
    fail calls.invalid("There's no open question about that meal.")
  }

  text = edited.over(trip.answer_about(slot))
  trip.answers.retain(answer => answer.slot != slot)
  trip.answers.push(Answer { slot, text })
  trips.save(edit db, tx, id, trip)
  text
}
