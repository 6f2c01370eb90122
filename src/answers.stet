// A traveler's answers to the questions about their meals.
import calls { Edit }
import server/backend { Tx }
import ../share/meals { Slot }
import ../share/rates { Amount }
import ../share/remarks { Remark, RemarkText }
import ../share/statement { Line, Statement }
import ./access { Viewer }
import ./discussion
import ./pricing
import ./records { Answer, Claim, Said, Trip }
import ./rules/meal_rules
import ./rules/terms { covers, has_every_answer, is_answered }
import ./state { State }
import ./trips

// `answer` is what the approver would be sent if the trip were submitted now.
pub data OpenQuestion { answer: Remark, is_settled: Bool }

// Once these are all settled, their answers are enough for the rule about questioned meals.
pub fn to_submit(
  db: State,
  who: Viewer,
  id: Str,
  trip: Trip,
  filed: Claim?,
  laid_out: Statement,
) -> List<OpenQuestion> {
  proved require meal_rules.is_complete(laid_out.lines, trip.itinerary, laid_out.hours)
  claim if succeeds and result.all(open => open.is_settled) {
    has_every_answer(db, who.id, laid_out.lines, result.map(open => open.answer))
  }

  said = discussion.about(db, who, who.id, filed, laid_out, filed?.accepted())

  // A last word that needs no answer is a good enough reply to every question before it.
  prove every line in laid_out.lines {
    line.amount() == 0
      or needs_words(said.filter(it => it.remark.slot == line.slot), line.amount())
      or is_answered(db, who.id, line)
  }

  open_questions(id, trip, laid_out, said)
}

// `said` is the trip's discussion.
pub fn open_questions(
  id: Str,
  trip: Trip,
  laid_out: Statement,
  said: [Said],
) -> List<OpenQuestion> {
  claim every slot: Slot {
    if laid_out.line(slot) is some(line)
        and needs_words(said.filter(it => it.remark.slot == slot), line.amount()) {
      any open in result { not open.is_settled or covers(open.answer, line) }
    }
  }

  var questions = List<OpenQuestion>()
  for slot, thread in records.by_meal(said) {
    if open_question(id, trip.answer_about(slot), laid_out.line(slot), thread) is some(open) {
      questions.push(open)
    }
  }

  questions
}

fn open_question(id: Str, saved: Answer, line: Line?, thread: [Said]) -> OpenQuestion? {
  answer = Remark { slot: saved.slot, amount: line?.amount() else 0, text: saved.text }
  has_words = not answer.text.is_blank()

  // An answer that was saved before another claim's question wasn't written in reply to it.
  if needs_words(thread, answer.amount) {
    is_current = saved.asked_elsewhere == count_asked_elsewhere(id, thread)
    return OpenQuestion { answer, is_settled: has_words and is_current }
  }

  if has_words { return OpenQuestion { answer, is_settled: true } }
  own_question(thread.filter(it => it.claim_id == id), answer, line?.outcome == :on_other_trip)
}

// Whether a trip needs an answer to pay this much for the meal, wherever that was questioned.
fn needs_words(thread: [Said], amount: Amount) -> Bool {
  last = thread.last() else return false
  amount > 0 and (last.is_question or last.remark.text.is_blank() or last.remark.amount < amount)
}

// A claim's own question has to be settled on that claim, whatever others say. With no answer, that
// takes giving its meal up. It opens again if the meal is then claimed for more. A meal that's on
// another trip may be claimed there, so it doesn't count as given up.
fn own_question(on_claim: [Said], blank: Remark, has_moved: Bool) -> OpenQuestion? {
  if not on_claim.any(it => it.is_question) { return none }
  last = try on_claim.last()
  is_outdated = blank.amount > last.remark.amount or (has_moved and last.remark.text.is_blank())
  if not (last.is_question or is_outdated) { return none }
  is_given_up = last.remark.amount > 0 and blank.amount == 0 and not has_moved
  OpenQuestion { answer: blank, is_settled: is_given_up }
}

fn count_asked_elsewhere(id: Str, thread: [Said]) -> Int {
  thread.count(it => it.is_question and it.claim_id != id)
}

// An answer stays with the trip, where no approver sees it, until that's submitted.
export mutation write(
  edit db: State,
  edit tx: Tx,
  id: Text,
  slot: Slot,
  edited: Edit<RemarkText>,
) -> RemarkText {
  who = access.writer(tx)
  var trip = access.editable_trip(db, who, id)
  thread = discussion.on_any_claim(db, who, who.id, Set.of([slot]))
  filed = access.own_claim(db, who, id)
  accepted = filed?.accepted()
  is_listed = trip.itinerary.is_away_at(slot.falls_at(pricing.hours_for(db, accepted)))
    or accepted?.line(slot) is not none
  if not thread.any(it => is_listed or it.claim_id == id) {
    fail calls.invalid("There's no open question about that meal.")
  }

  text = edited.over(trip.answer_about(slot).text)
  trip.answers.retain(answer => answer.slot != slot)
  trip.answers.push(Answer { slot, text, asked_elsewhere: count_asked_elsewhere(id, thread) })
  trips.save(edit db, tx, id, trip)
  text
}
