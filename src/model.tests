// A plain model of the rules in SPEC.md and NOTES.md, which long_runs.tests compares the server
// with. It calls none of the app's code. A time is a count of hours from the start of February 1, a
// meal is a count of meals from that day's breakfast, and money is in cents.
import ../share/statement { Outcome }
import ../share/status { Status }

// Ann is a traveler, and Pat is an approver.
pub type Person = ann | pat | admin

pub data Visit { place: Int, arrived: Int }
pub data Plan { left: Int, visits: List<Visit>, returned: Int }

// A rate for each of a day's three meals. The `later` ones apply from `later_day`.
pub data Tariff { first: List<Int>, later_day: Int, later: List<Int> }

pub data Row { meal: Int, place: Int, cents: Int, outcome: Outcome }

// What was accepted, with the meal hours that it had and the month of its acceptance.
pub data Paid { plan: Plan, hours: List<Int>, rows: List<Row>, month: Int }

// `claimed` is what was last submitted, with `claimed_hours` and `claimed_plan`. It `is_dropped` if
// it was deleted or discarded while it was returned. `correction` is the status of one that's open.
// `replied` has what each questioned meal came to when the traveler last replied about it, and
// `given_up` has those whose reply had no words. Those two and `questioned` are about the questions
// on its own claim. `overtaken` has the meals that have been questioned since they were `answered`,
// and `discussed` has all that its claim has a message about.
pub data Journey {
  number: Int,
  owner: Person,
  plan: Plan,
  provided: List<Int> = [],
  questioned: List<Int> = [],
  answered: List<Int> = [],
  replied: Map<Int, Int> = Map(),
  given_up: List<Int> = [],
  overtaken: List<Int> = [],
  discussed: List<Int> = [],
  is_deleted: Bool = false,
  claimed: List<Row> = [],
  history: List<(Status, Int)> = [],
  claimed_hours: List<Int> = [],
  claimed_plan: Plan? = none,
  is_dropped: Bool = false,
  versions: List<Paid> = [],
  correction: Status? = none,
  has_reason: Bool = false,
}

// `covered` has each meal that has been questioned on any claim. It gives the amount of the last
// reply, or 0 if there's been a question since.
pub data Model {
  hours: List<Int>,
  tariffs: List<Tariff>,
  month: Int,
  journeys: List<Journey> = [],
  covered: Map<(Person, Int), Int> = Map(),
}

pub type Request =
  | change(Plan)
  | mark(meal: Int, is_provided: Bool)
  | answer(meal: Int)
  | submit
  | withdraw
  | delete
  | accept
  | send_back(meals: List<Int>)
  | correct
  | explain
  | discard

pub fn total_of(rows: [Row]) -> Int {
  rows.filter(row => row.outcome is :paid).sum(row => row.cents)
}

fn paid_for(rows: [Row], meal: Int) -> Int { total_of(rows.filter(row => row.meal == meal)) }

pub fn Journey.status(self) -> Status { @history.last().map(step => step.0) else :draft }

pub fn Journey.shown_status(self) -> Status {
  if @versions.is_empty() { @status() } else { @correction else :accepted }
}

pub fn Journey.is_locked(self) -> Bool { @shown_status() is :waiting | :accepted }

pub fn Journey.accepted_rows(self) -> List<Row> { @versions.last()?.rows else [] }

fn Journey.held(self) -> List<Row> {
  if @status() is :waiting { @accepted_rows() + @claimed } else { @accepted_rows() }
}

fn Model.held_by_others(self, trip: Journey) -> List<Row> {
  @journeys
    .filter(other => other.owner == trip.owner and other.number != trip.number)
    .flat_map(other => other.held())
}

fn Model.hours_of(self, trip: Journey) -> List<Int> { trip.versions.last()?.hours else @hours }

// The meals that the traveler is shown.
pub fn Model.rows(self, trip: Journey) -> List<Row> {
  if trip.status() is :waiting { return trip.claimed }
  if trip.is_locked() { return trip.accepted_rows() }
  var rows = List<Row>()
  for hour in trip.plan.left..trip.plan.returned {
    course = @hours_of(trip).find(hour % 24) else continue
    var place = trip.plan.visits[0].place
    for visit in trip.plan.visits {
      if visit.arrived <= hour { place = visit.place }
    }

    (day, tariff) = (hour / 24, @tariffs[place])
    var cents = if day < tariff.later_day { tariff.first[course] } else { tariff.later[course] }
    meal = day * 3 + course
    for kept in trip.accepted_rows() {
      if kept.meal == meal and kept.place == place { cents = kept.cents }
    }

    rows.push(Row { meal, place, cents, outcome: @outcome(trip, meal) })
  }

  rows
}

fn Model.outcome(self, trip: Journey, meal: Int) -> Outcome {
  if trip.provided.has(meal) { return :provided }
  is_taken = @held_by_others(trip).any(row => row.meal == meal and row.outcome is :paid | :provided)
  if is_taken { :on_other_trip } else { :paid }
}

// The meals that these rows of the trip left to another, and that nothing holds now.
pub fn Model.let_go(self, trip: Journey, rows: [Row]) -> List<Int> {
  own: List<Row> = if trip.status() is :waiting { trip.claimed } else { [] }
  held = (@held_by_others(trip) + own).filter(row => row.outcome is :paid | :provided)
  rows
    .filter(row => row.outcome is :on_other_trip and not held.any(it => it.meal == row.meal))
    .map(row => row.meal)
}

fn Model.agrees_with_others(self, trip: Journey) -> Bool {
  free = @rows(trip).filter(row => row.outcome is :provided).map(row => row.meal)
  not @held_by_others(trip).any(row => row.outcome is :paid and free.has(row.meal))
}

// Whether the trip would pay a meal that another of that person's now shows as provided.
pub fn Model.pays_a_marked_meal(self, trip: Journey) -> Bool {
  paid = @rows(trip).filter(row => row.outcome is :paid).map(row => row.meal)
  @journeys
    .filter(other => other.owner == trip.owner and other.number != trip.number)
    .filter(other => not other.is_deleted)
    .flat_map(other => @rows(other))
    .any(row => row.outcome is :provided and paid.has(row.meal))
}

fn Model.is_worth_submitting(self, trip: Journey) -> Bool {
  was = trip.versions.last() else return total_of(@rows(trip)) > 0
  trip.has_reason and (trip.plan != was.plan or @rows(trip) != was.rows)
}

pub fn Model.allows(self, actor: Person, trip: Journey, request: Request) -> Bool {
  may_edit = actor == trip.owner and not trip.is_locked()
  may_decide = actor != trip.owner and actor is not :ann and trip.status() is :waiting
  match request {
    :change(_) => may_edit
    :delete => may_edit and trip.versions.is_empty()
    :correct => actor == trip.owner and trip.correction is none and not trip.versions.is_empty()
    :explain | :discard => may_edit and trip.correction is not none
    :mark(meal, _) => may_edit and trip.plan.has_day_of(meal)
    :answer(meal) => may_edit and @shows_thread(trip, meal)
    :submit => may_edit
      and @is_worth_submitting(trip)
      and @is_settled(trip)
      and @agrees_with_others(trip)
      and not @pays_a_marked_meal(trip)
    :withdraw => actor == trip.owner and trip.status() is :waiting
    :accept => may_decide
    :send_back(meals) => may_decide
      and not meals.is_empty()
      and meals.all(meal => (trip.claimed + trip.accepted_rows()).any(row => row.meal == meal))
  }
}

fn Plan.has_day_of(self, meal: Int) -> Bool { @left / 24 <= meal / 3 <= @returned / 24 }

fn Model.shows_thread(self, trip: Journey, meal: Int) -> Bool {
  @covered.has((trip.owner, meal))
    and (trip.discussed.has(meal)
      or (@rows(trip) + trip.accepted_rows()).any(row => row.meal == meal))
}

// The meals that the trip would pay more for than the last word on any claim covers.
pub fn Model.uncovered(self, trip: Journey) -> List<Int> {
  rows = @rows(trip)
  rows
    .map(row => row.meal)
    .filter(
      meal => @covered.get((trip.owner, meal)) is some(cents) and paid_for(rows, meal) > cents
    )
}

fn Model.is_settled(self, trip: Journey) -> Bool {
  for meal in @uncovered(trip) {
    if not trip.answered.has(meal) or trip.overtaken.has(meal) { return false }
  }

  rows = @rows(trip)
  for meal, cents in trip.replied {
    if paid_for(rows, meal) > cents and not trip.answered.has(meal) { return false }
  }

  for row in rows {
    lacks_words =
      (trip.questioned + trip.given_up).has(row.meal) and not trip.answered.has(row.meal)
    if lacks_words and row.outcome is :on_other_trip { return false }
  }

  trip.questioned.all(meal => {
    trip.answered.has(meal) or (paid_for(trip.claimed, meal) > 0 and paid_for(rows, meal) == 0)
  })
}

pub fn Model.apply(edit self, index: Int, request: Request) {
  var trip = copy @journeys[index]
  match request {
    :change(plan) => {
      trip.plan = plan
      trip.provided.retain(meal => plan.has_day_of(meal))
    }
    :mark(meal, true) => trip.provided.push(meal)
    :mark(meal, false) => trip.provided.retain(other => other != meal)
    :answer(meal) => {
      trip.answered.push(meal)
      trip.overtaken.retain(other => other != meal)
    }
    :submit => {
      trip.claimed = @rows(trip)
      trip.claimed_hours = @hours_of(trip)
      trip.claimed_plan = trip.plan
      trip.is_dropped = false
      for meal in (trip.questioned + trip.answered).filter(it => @shows_thread(trip, it)) {
        cents = paid_for(trip.claimed, meal)
        if trip.questioned.has(meal) or trip.replied.has(meal) { trip.replied[meal] = cents }
        @covered[(trip.owner, meal)] = cents
        trip.discussed.push(meal)
      }

      trip.given_up = (trip.given_up + trip.questioned).filter(meal => not trip.answered.has(meal))
      trip.questioned.clear()
      trip.answered.clear()
      trip.record(:waiting)
    }
    :withdraw => trip.record(:withdrawn)
    :delete => {
      trip.is_deleted = true
      trip.drop_if_returned()
    }
    :accept => {
      trip.versions.push(Paid {
        plan: trip.plan,
        hours: trip.claimed_hours,
        rows: trip.claimed,
        month: @month,
      })

      trip.record(:accepted)
      trip.correction = none
    }
    :correct => {
      trip.restore()
      trip.correction = :draft
    }
    :explain => trip.has_reason = true
    :discard => {
      trip.drop_if_returned()
      trip.restore()
      trip.correction = none
    }
    :send_back(meals) => {
      for meal in meals { @covered[(trip.owner, meal)] = 0 }
      for edit other in @journeys {
        if other.owner == trip.owner { other.overtaken.extend(meals) }
      }

      trip.discussed.extend(meals)
      trip.questioned = meals
      trip.record(:returned)
    }
  }

  @journeys[index] = trip
}

fn Journey.record(edit self, status: Status) {
  @history.push((status, total_of(@claimed)))
  if @correction is not none { @correction = status }
}

fn Journey.drop_if_returned(edit self) {
  if @status() is not :returned { return }
  @record(:withdrawn)
  @is_dropped = true
}

fn Journey.restore(edit self) {
  @plan = @versions.last()?.plan else panic("only an accepted trip is corrected")
  @provided = @accepted_rows().filter(row => row.outcome is :provided).map(row => row.meal)
  @answered.clear()
  @has_reason = false
}

// ## Overlapping trips

// A line of the card.
pub data Listed { number: Int, plan: Plan, rows: List<Row>, status: Status, is_correction: Bool }

// The card on a screen that shows this plan and these rows of the trip.
pub fn Model.card(
  self,
  trip: Journey,
  plan: Plan,
  rows: [Row],
  is_for_approver: Bool,
) -> List<Listed> {
  @journeys
    .filter(other => other.owner == trip.owner and other.number != trip.number)
    .flat_map(other => @listings(other, is_for_approver))
    .filter(other => {
      (plan.left < other.plan.returned and other.plan.left < plan.returned)
        or rows.any(row => other.rows.any(theirs => theirs.meal == row.meal))
    })
    .sorted_by(line => (line.plan.left, line.number, line.is_correction))
}

fn Model.listings(self, trip: Journey, is_for_approver: Bool) -> List<Listed> {
  (number, is_correction) = (trip.number, not trip.versions.is_empty())
  var lines = List<Listed>()
  if trip.versions.last() is some(paid) {
    lines.push(Listed {
      number,
      plan: paid.plan,
      rows: paid.rows,
      status: :accepted,
      is_correction: false,
    })
  }

  if is_for_approver {
    if trip.claimed_plan is some(plan) and trip.status() is not :accepted and not trip.is_dropped {
      lines.push(Listed { number, plan, rows: trip.claimed, status: trip.status(), is_correction })
    }
  } else if not trip.is_deleted and trip.shown_status() is not :accepted {
    status = trip.shown_status()
    lines.push(Listed { number, plan: trip.plan, rows: @rows(trip), status, is_correction })
  }

  lines
}
