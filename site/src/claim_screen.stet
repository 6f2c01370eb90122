// A claim as an approver sees it, with the means to accept it or question its meals.
import calls
import icons { Icon }
import widgets/toasts
import ../../share/meals { Slot }
import ../../share/remarks
import ../../src/office
import ../../src/review { ClaimDetail, Question, Submission }
import ./meal_grid { MealGrid, MealTile }
import ./shell { Shell }
import ./threads { Threads }
import ./trip_parts { History, Route, Summary }
import ./wording { StatusBadge, slot_name }

// A question that's being written.
data Doubt { slot: Slot, text: Text = "" }

view ClaimScreen(id: Text) at "/claims/{id}" in Shell {
  live detail = await Server.review.one(id)
  live settings = await Server.office.current_policy()
  live laid_out = @detail.statement
  live currency = @settings.currency
  var doubts: List<Doubt> = []

  <title>"{@detail.traveler}: {@laid_out.itinerary.purpose}"</title>
  <header>
    <hgroup>
      <h1>{@laid_out.itinerary.purpose}</h1>
      <p class="row">
        <StatusBadge current={@detail.status}/>
        <span><strong>{@detail.traveler}</strong>" ({@detail.email})"</span>
        <span>
          {wording.date_range(@laid_out.itinerary.left.date, @laid_out.itinerary.returned.date)}
        </span>
      </p>
    </hgroup>
  </header>
  <div class="trip">
    <div class="stack">
      <Threads threads={@detail.threads} currency={@currency}/>
      <Meals detail={@detail} currency={@currency} doubts={edit @doubts}/>
    </div>
    <aside class="stack">
      <Summary laid_out={@laid_out} currency={@currency}>
        <Decision
          submission={@detail.submission}
          is_open={@detail.may_decide}
          doubts={edit @doubts}
        />
        if @detail.status is :waiting and not @detail.may_decide {
          <small class="muted">"Another approver has to decide your own claim."</small>
        }
      </Summary>
      <Route laid_out={@laid_out}/>
      <History events={@detail.events} currency={@currency}/>
    </aside>
  </div>
}

view Meals(detail: ClaimDetail, currency: Str, edit doubts: List<Doubt>) {
  fn is_doubted(slot: Slot) -> Bool { @doubts.any(doubt => doubt.slot == slot) }

  fn toggle(slot: Slot) {
    if is_doubted(slot) { return @doubts.retain(doubt => doubt.slot != slot) }
    @doubts.push(Doubt { slot })
  }

  <section class="card stack">
    <hgroup>
      <h2>"Meal by meal"</h2>
      if detail.may_decide { <p>"Select any meal that you want to ask about."</p> }
    </hgroup>
    <MealGrid laid_out={detail.statement} currency={currency}>
      view tile(line) {
        is_chosen = detail.may_decide and is_doubted(line.slot)
        <MealTile
          line={line}
          laid_out={detail.statement}
          currency={currency}
          is_questioned={is_chosen}
          has_thread={detail.threads.any(thread => thread.slot == line.slot)}
          aria-pressed={is_chosen}
          disabled={not detail.may_decide}
          on.click={toggle(line.slot)}
        />
      }
    </MealGrid>
  </section>
}

// This stays drawn while the claim is withdrawn, so that it notices if a new version comes back.
view Decision(submission: Submission, is_open: Bool, edit doubts: List<Doubt>) {
  live decision = calls.deciding_on(submission)

  if not is_open { return }
  if @doubts.is_empty() {
    <button
      class="primary"
      on.click={
        await Server.review.accept(@decision.seen)
        toasts.show("The claim has been accepted.", kind: :success)
      }
    >
      <Icon name={icons.check}/>"Accept the claim"
    </button>
    <small class="muted">
      "Accepting is final. To return the claim, select a meal to question."
    </small>
  } else {
    <form
      on.submit={
        questions = @doubts.map(doubt => Question { slot: doubt.slot, text: doubt.text })
        await Server.review.send_back(@decision.seen, questions)
        @doubts.clear()
        toasts.show("The claim has been returned.", kind: :success)
      }
    >
      <DoubtFields doubts={edit @doubts}/>
      <button class="primary">
        "Return with {@doubts.size.with_noun("question", "questions")}"
      </button>
    </form>
  }
}

view DoubtFields(edit doubts: List<Doubt>) {
  for i, doubt in @doubts key doubt.slot.position() {
    name = slot_name(doubt.slot)
    <div>
      <label>
        {name}
        <textarea
          aria-label="Question about {name}"
          placeholder="What do you want to ask?"
          maxlength={remarks.max_length}
          value={edit @doubts[i].text}
          required
        ></textarea>
      </label>
      <button
        type="button"
        class="link small"
        aria-label="Don't ask about {name}"
        on.click={_ = @doubts.remove(i)}
      >
        "Don't ask"
      </button>
    </div>
  }
}
