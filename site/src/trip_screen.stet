// A traveler's own trip, where they mark the meals that were provided.
import icons { Icon }
import ../../share/meals { Meal }
import ../../share/statement { Statement }
import ../../src/my_trips { TripDetail }
import ../../src/office
import ../../src/trips
import ./answer_form { AnswerForm }
import ./changes { WhatChanged }
import ./meal_grid { MealGrid, MealTile }
import ./overlap_card { OverlapCard }
import ./shell { Shell }
import ./shown_statement { ShownStatement }
import ./threads { Threads }
import ./trip_actions { Correct, Delete, Discard, NextStep }
import ./trip_parts { SideColumn, TripHeading }
import ./wording { slot_name }

view TripScreen(id: Text, version: Int? = none) at "/trips/{id}" in Shell {
  live trip = await Server.my_trips.one(id, version)
  live settings = await Server.office.current_policy()
  live may_edit = not @trip.status.is_standing()
  live shown = ShownStatement {
    laid_out: @trip.statement,
    as_of: if @may_edit { :now } else { :submission },
    currency: @settings.currency,
  }

  <title>{@trip.statement.itinerary.purpose}</title>
  <TripHeading
    id={id}
    route={@trip.statement.itinerary}
    status={@trip.status}
    versions={@trip.versions}
  >
    if @may_edit {
      <div class="row">
        if @trip.amendment is none {
          <Delete stamp={@trip.quote.version}/>
        } else {
          <Discard stamp={@trip.quote.version} is_draft={@trip.status is :draft}/>
        }
        <a class="button" href="/trips/{id}/edit">
          <Icon name={icons.pencil}/>"Change the itinerary"
        </a>
      </div>
    } else if @trip.versions.shown == @trip.versions.accepted.size
        and @trip.versions.correction is none {
      <Correct stamp={@trip.quote.version}/>
    }
  </TripHeading>
  <div class="trip">
    <div class="stack">
      if not @trip.let_go.is_empty() { <LetGo trip={@trip}/> }
      if not @may_edit and @trip.amendment is some(amendment) {
        <WhatChanged amendment={amendment} shown={@shown}/>
      }
      <Threads threads={@trip.threads} currency={@shown.currency}>
        view ending(slot) {
          if @trip.questions.first_where(it => it.answer.slot == slot) is some(open) {
            <AnswerForm trip_id={id} open={open}/>
          }
        }
      </Threads>
      <Meals id={id} trip={@trip} shown={@shown} may_edit={@may_edit}/>

      // Above the meals, this would move them each time that one is marked.
      if @may_edit and @trip.amendment is some(amendment) {
        <WhatChanged amendment={amendment} shown={@shown}/>
      }
      <OverlapCard rows={@trip.overlapping} section={:trips} currency={@shown.currency}/>
    </div>
    <SideColumn
      section={:trips}
      id={id}
      shown={@shown}
      amendment={@trip.amendment}
      versions={@trip.versions}
      events={@trip.events}
    >
      <NextStep trip={@trip}/>
    </SideColumn>
  </div>
}

view LetGo(trip: TripDetail) {
  live remedy = match (trip.status, trip.versions.correction) {
    (:waiting, none) => "withdraw this claim and submit it again"
    (:waiting, _) => "withdraw this correction and submit it again"
    (_, none) => "correct this claim"
    else => "use the correction that you've started"
  }

  <section class="alert warning let-go" aria-label="Meals to claim">
    <p>
      if trip.let_go.size == 1 {
        "No other claim now has this meal, so nothing pays it. To claim it, unless it was provided, {@remedy}."
      } else {
        "No other claim now has these meals, so nothing pays them. To claim any that weren't provided, {@remedy}."
      }
    </p>
    <ul>
      for slot in trip.let_go key slot.position() { <li>{slot_name(slot)}</li> }
    </ul>
  </section>
}

view Meals(id: Str, trip: TripDetail, shown: ShownStatement, may_edit: Bool) {
  <section class="card stack">
    <hgroup>
      <h2>"Meal by meal"</h2>
      if may_edit {
        <p>"Mark each meal that was provided, as by a hotel, a host or an airline."</p>
      }
    </hgroup>
    <MealGrid shown={shown}>
      view tile(line) {
        <MealTile
          line={line}
          shown={shown}
          is_questioned={trip.questions.any(it => it.answer.slot == line.slot)}
          has_thread={trip.threads.any(thread => thread.slot == line.slot)}
          aria-pressed={line.outcome is :provided}
          disabled={not may_edit}
          on.click={await Server.trips.set_provided(id, [line.slot], line.outcome is not :provided)}
        />
      }
      view under_heading(meal) {
        if may_edit {
          <EveryDay id={id} laid_out={trip.statement} meal={meal}/>
        }
      }
    </MealGrid>
  </section>
}

// Marks one meal on every day, as for a hotel that includes breakfast.
view EveryDay(id: Str, laid_out: Statement, meal: Meal) {
  live lines = laid_out.lines.filter(line => line.slot.meal == meal)
  live has_unmarked = @lines.any(line => line.outcome is not :provided)
  live label = if @has_unmarked { "Mark all" } else { "Clear all" }

  if @lines.size > 1 {
    <button
      class="link small"
      aria-label="{meal.title}: {@label}"
      on.click={await Server.trips.set_provided(id, @lines.map(line => line.slot), @has_unmarked)}
    >
      {@label}
    </button>
  }
}
