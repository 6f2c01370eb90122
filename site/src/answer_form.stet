// A traveler's answer to one question.
import editing { Draft }
import form_state
import ../../src/answers { OpenQuestion }
import ./wording { slot_name }

pub view AnswerForm(trip_id: Str, open: OpenQuestion) {
  var draft = Draft.of(open.answer.text)
  live name = slot_name(open.answer.slot)

  <form
    id={form_id(open)}
    class="answer"
    edits={edit @draft}
    key={open.answer.slot.position()}
    on.submit={await Server.answers.write(trip_id, open.answer.slot, form)}
  >
    <textarea
      aria-label="Answer about {@name}"
      placeholder="Write an answer, or mark the meal below if it was provided."
      value={edit @draft}
    ></textarea>
    <div class="row">
      if open.is_settled {
        <span class="status success">
          if open.answer.text.is_blank() { "No longer claimed" } else { "Answered" }
        </span>
      } else {
        <span class="status warning">
          if open.answer.text.is_blank() {
            "Needs an answer"
          } else {
            "Asked again, so save it again"
          }
        </span>
      }
      <button class="small end" aria-label="Save answer about {@name}">"Save answer"</button>
    </div>
  </form>
}

pub fn is_unsaved(open: OpenQuestion) -> Bool { form_state.is_dirty(form_id(open)) }

fn form_id(open: OpenQuestion) -> HtmlName { "answer-{open.answer.slot.position()}" }
