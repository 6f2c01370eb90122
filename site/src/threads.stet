// The questions that have been asked about a trip's meals, and their answers.
import avatar { Avatar }
import ../../share/meals { Slot }
import ../../src/history { Message, Thread }
import ./wording { MealIcon, money, slot_name }

// `ending` draws whatever follows a meal's last message.
pub view Threads(threads: [Thread], currency: Str, ending: view(Slot)) {
  if not threads.is_empty() {
    <section class="card stack" aria-label="Questions">
      <h2>"Questions"</h2>
      for thread in threads key thread.slot.position() {
        <div class="thread">
          <h3><MealIcon meal={thread.slot.meal}/>{slot_name(thread.slot)}</h3>
          for i, message in thread.messages key i { <Said message={message} currency={currency}/> }
          ending(thread.slot)
        </div>
      }
    </section>
  }
}

view Said(message: Message, currency: Str) {
  <div class="message">
    <Avatar name={message.person}/>
    <div>
      <small class="muted">
        {caption(message, currency)}
        if message.other_trip is some(purpose) { " (from {purpose})" }
      </small>
      if not message.remark.text.is_blank() { <p>{message.remark.text}</p> }
    </div>
  </div>
}

fn caption(message: Message, currency: Str) -> Text {
  amount = money(message.remark.amount, currency)
  match (message.is_question, message.remark.amount > 0) {
    (true, true) => "{message.person} questioned {amount}"
    (true, false) => "{message.person} asked"
    (false, true) => "{message.person} claimed {amount}"
    (false, false) => "{message.person} left it unclaimed"
  }
}
