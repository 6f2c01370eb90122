// A claim as an approver sees it, with the means to accept it or question its meals.
import calls { Seen }
import drafts
import editing { Draft }
import icons { Icon }
import widgets/toasts
import ../../share/meals { Slot }
import ../../share/remarks
import ../../src/office
import ../../src/review { ClaimDetail, Question, Submission }
import ./changes { Changes }
import ./meal_grid { MealGrid, MealTile }
import ./overlap_card { OverlapCard }
import ./shell { Shell }
import ./threads { Threads }
import ./trip_parts { History, Reference, Route, Summary, VersionBadge, VersionList }
import ./wording { StatusBadge, slot_name }

view ClaimScreen(id: Text, version: Int? = none) at "/claims/{id}" in Shell {
  live detail = await Server.review.one(id, version)
  live settings = await Server.office.current_policy()
  live laid_out = @detail.statement
  live currency = @settings.currency
  live decision = calls.deciding_on(@detail.submission)
  live noun = if @detail.amendment is none { "claim" } else { "correction" }
  var doubts = Draft<List<Question>>.blank()

  <title>"{@detail.traveler}: {@laid_out.itinerary.purpose}"</title>
  <header>
    <hgroup>
      <h1>{@laid_out.itinerary.purpose}</h1>
      <p class="row">
        <StatusBadge current={@detail.status}/>
        <VersionBadge versions={@detail.versions}/>
        <span><strong>{@detail.traveler}</strong>" ({@detail.email})"</span>
        <span>
          {wording.date_range(@laid_out.itinerary.left.date, @laid_out.itinerary.returned.date)}
        </span>
      </p>
      <Reference id={id}/>
    </hgroup>
  </header>
  <div class="trip">
    <div class="stack">
      <Meals detail={@detail} currency={@currency} doubts={edit @doubts}/>
      <OverlapCard rows={@detail.overlapping} section="claims" currency={@currency}/>
    </div>
    <aside class="stack">
      <Summary
        laid_out={@laid_out}
        as_of={:submission}
        amendment={@detail.amendment}
        currency={@currency}
      >
        if @detail.may_decide {
          <form
            edits={edit @doubts}
            key={id}
            on.submit={
              await Server.review.send_back(@decision.seen, form)
              form.reset()
              toasts.show("The {@noun} has been returned.", kind: :success)
            }
          >
            <drafts.Autosave name="questions"/>
            if @doubts.is_empty() {
              <Accept seen={@decision.seen} noun={@noun}/>
            } else {
              <DoubtFields doubts={edit @doubts}/>
              <button class="primary">
                "Return with {@doubts.size.with_noun("question", "questions")}"
              </button>
            }
          </form>
        } else if @detail.status is :waiting {
          <small class="muted">"Another approver has to decide your own claim."</small>
        }
      </Summary>
      <VersionList versions={@detail.versions} section="claims" id={id} currency={@currency}/>
      <Route laid_out={@laid_out}/>
      <History events={@detail.events} currency={@currency}/>
    </aside>
  </div>
}

// A meal that a correction drops has no tile, so it's selected from among the changes.
view Meals(detail: ClaimDetail, currency: Str, edit doubts: Draft<List<Question>>) {
  fn is_doubted(slot: Slot) -> Bool { @doubts.any(doubt => doubt.slot.value() == slot) }

  fn toggle(slot: Slot) {
    if is_doubted(slot) { return @doubts.retain(doubt => doubt.slot.value() != slot) }
    @doubts.add().slot.set(slot)
  }

  if detail.amendment is some(amendment) {
    <Changes
      amendment={amendment}
      laid_out={detail.statement}
      as_of={:submission}
      currency={currency}
      selected={
        if detail.may_decide { @doubts.filter_map(doubt => doubt.slot.value()) } else { none }
      }
      on.toggle={toggle(value)}
    />
  }
  <Threads threads={detail.threads} currency={currency}/>
  <section class="card stack">
    <hgroup>
      <h2>"Meal by meal"</h2>
      if detail.may_decide { <p>"Select any meal that you want to ask about."</p> }
    </hgroup>
    <MealGrid laid_out={detail.statement} as_of={:submission} currency={currency}>
      view tile(line) {
        is_chosen = detail.may_decide and is_doubted(line.slot)
        <MealTile
          line={line}
          laid_out={detail.statement}
          as_of={:submission}
          currency={currency}
          is_questioned={is_chosen}
          has_thread={detail.threads.any(thread => thread.slot == line.slot)}
          aria-pressed={is_chosen}
          disabled={not detail.may_decide}
          on.click={toggle(line.slot)}
        />
      }
    </MealGrid>
  </section>
}

view Accept(seen: Seen<Submission>, noun: Str) {
  <button
    type="button"
    class="primary"
    on.click={
      await Server.review.accept(seen)
      toasts.show("The {noun} has been accepted.", kind: :success)
    }
  >
    <Icon name={icons.check}/>"Accept the {noun}"
  </button>
  <small class="muted">
    "You can't take this back. To return the {noun}, select a meal to question."
  </small>
}

view DoubtFields(edit doubts: Draft<List<Question>>) {
  for i, doubt in @doubts {
    name = slot_name(doubt.slot.value() else panic("a question is added with its meal"))
    <div>
      <label>
        {name}
        <textarea
          aria-label="Question about {name}"
          placeholder="What do you want to ask?"
          maxlength={remarks.max_length}
          value={edit @doubts[i].text}
          required
        ></textarea>
      </label>
      <button
        type="button"
        class="link small"
        aria-label="Don't ask about {name}"
        on.click={_ = @doubts.remove(i)}
      >
        "Don't ask"
      </button>
    </div>
  }
}
