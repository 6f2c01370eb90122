// A traveler's answers to the questions on a returned claim.
import calls { Edit }
import server/backend { Tx }
import ../share/meals { Slot }
import ../share/remarks { Remark, RemarkText }
import ../share/statement { Statement }
import ./access
import ./records { Answer, Claim, Trip }
import ./state { State }
import ./trips

// `answer` is what the approver would be sent if the trip were submitted now.
pub data OpenQuestion { answer: Remark, is_settled: Bool }

// A question is settled by answering it, or by no longer claiming its meal.
pub fn open_questions(trip: Trip, filed: Claim?, laid_out: Statement) -> List<OpenQuestion> {
  asked(filed).map(question => {
    amount = laid_out.line(question.slot)?.amount() else 0
    text = trip.answer_about(question.slot)
    is_dropped = question.amount > 0 and amount == 0
    OpenQuestion {
      answer: Remark { slot: question.slot, amount, text },
      is_settled: is_dropped or not text.is_blank(),
    }
  })
}

fn asked(filed: Claim?) -> List<Remark> {
  if filed is some(found) and found.status() is :returned { found.latest.remarks } else { [] }
}

// An answer stays with the trip, where no approver sees it, until that's submitted again.
export mutation write(
  edit db: State,
  edit tx: Tx,
  id: Text,
  slot: Slot,
  edited: Edit<RemarkText>,
) -> RemarkText {
  who = access.writer(tx)
  var trip = access.editable_trip(db, who, id)
  if not asked(access.own_claim(db, who, id)).any(question => question.slot == slot) {
    fail calls.invalid("There's no open question about that meal.")
  }

  text = edited.over(trip.answer_about(slot))
  trip.answers.retain(answer => answer.slot != slot)
  trip.answers.push(Answer { slot, text })
  trips.save(edit db, tx, id, trip)
  text
}
