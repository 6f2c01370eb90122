// A claim as an approver sees it, with the means to accept it or question its meals.
import calls { Seen }
import drafts
import editing { Draft }
import icons { Icon }
import widgets/toasts
import ../../share/meals { Slot }
import ../../share/remarks
import ../../src/office
import ../../src/review { ClaimDetail, Question, Submission }
import ./changes { WhatChanged }
import ./meal_grid { MealGrid, MealTile }
import ./overlap_card { OverlapCard }
import ./shell { Shell }
import ./shown_statement { ShownStatement }
import ./threads { Threads }
import ./trip_parts { SideColumn, TripHeading }
import ./wording { slot_name }

view ClaimScreen(id: Text, version: Int? = none) at "/claims/{id}" in Shell {
  live detail = await Server.review.one(id, version)
  live settings = await Server.office.current_policy()
  live shown = ShownStatement {
    laid_out: @detail.statement,
    as_of: :submission,
    currency: @settings.currency,
  }

  live decision = calls.deciding_on(@detail.submission)
  live noun = if @detail.amendment is none { "claim" } else { "correction" }
  var questions = Draft<List<Question>>.blank()

  <title>"{@detail.traveler}: {@detail.statement.itinerary.purpose}"</title>
  <TripHeading
    id={id}
    route={@detail.statement.itinerary}
    status={@detail.status}
    versions={@detail.versions}
  >
    view traveler() {
      <span><strong>{@detail.traveler}</strong>" ({@detail.email})"</span>
    }
  </TripHeading>
  <div class="trip">
    <div class="stack">
      <Meals detail={@detail} shown={@shown} questions={edit @questions}/>
      <OverlapCard rows={@detail.overlapping} section={:claims} currency={@shown.currency}/>
    </div>
    <SideColumn
      section={:claims}
      id={id}
      shown={@shown}
      amendment={@detail.amendment}
      versions={@detail.versions}
      events={@detail.events}
    >
      if @detail.may_decide {
        <form
          edits={edit @questions}
          key={id}
          on.submit={
            await Server.review.send_back(@decision.seen, form)
            form.reset()
            toasts.show("The {@noun} has been returned.", kind: :success)
          }
        >
          <drafts.Autosave name="questions"/>
          if @questions.is_empty() {
            <Accept seen={@decision.seen} noun={@noun}/>
          } else {
            <QuestionFields questions={edit @questions}/>
            <button class="primary">
              "Return with {@questions.size.with_noun("question", "questions")}"
            </button>
          }
        </form>
      } else if @detail.status is :waiting {
        <small class="muted">"Another approver has to decide your own claim."</small>
      }
    </SideColumn>
  </div>
}

// A meal that a correction drops has no tile, so it's selected from among the changes.
view Meals(detail: ClaimDetail, shown: ShownStatement, edit questions: Draft<List<Question>>) {
  fn is_chosen(slot: Slot) -> Bool { @questions.any(question => question.slot.value() == slot) }

  fn toggle(slot: Slot) {
    if is_chosen(slot) {
      return @questions.retain(question => question.slot.value() != slot)
    }

    @questions.add().slot.set(slot)
  }

  if detail.amendment is some(amendment) {
    <WhatChanged
      amendment={amendment}
      shown={shown}
      selected={if detail.may_decide { @questions.filter_map(it => it.slot.value()) } else { none }}
      on.toggle={toggle(value)}
    />
  }
  <Threads threads={detail.threads} currency={shown.currency}/>
  <section class="card stack">
    <hgroup>
      <h2>"Meal by meal"</h2>
      if detail.may_decide { <p>"Select any meal that you want to ask about."</p> }
    </hgroup>
    <MealGrid shown={shown}>
      view tile(line) {
        is_questioned = detail.may_decide and is_chosen(line.slot)
        <MealTile
          line={line}
          shown={shown}
          is_questioned={is_questioned}
          has_thread={detail.threads.any(thread => thread.slot == line.slot)}
          aria-pressed={is_questioned}
          disabled={not detail.may_decide}
          on.click={toggle(line.slot)}
        />
      }
    </MealGrid>
  </section>
}

view Accept(seen: Seen<Submission>, noun: Str) {
  <button
    type="button"
    class="primary"
    on.click={
      await Server.review.accept(seen)
      toasts.show("The {noun} has been accepted.", kind: :success)
    }
  >
    <Icon name={icons.check}/>"Accept the {noun}"
  </button>
  <small class="muted">
    "You can't take this back. To return the {noun}, select a meal to question."
  </small>
}

view QuestionFields(edit questions: Draft<List<Question>>) {
  for i, question in @questions {
    name = slot_name(question.slot.value() else panic("a question is added with its meal"))
    <div>
      <label>
        {name}
        <textarea
          aria-label="Question about {name}"
          placeholder="What do you want to ask?"
          maxlength={remarks.max_length}
          value={edit @questions[i].text}
          required
        ></textarea>
      </label>
      <button
        type="button"
        class="link small"
        aria-label="Don't ask about {name}"
        on.click={_ = @questions.remove(i)}
      >
        "Don't ask"
      </button>
    </div>
  }
}
