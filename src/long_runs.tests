// Three people act at random on trips that overlap, while the rates and the hours change. After
// each action, the server has to agree with the model in model.tests.
import calls { Edit, Seen }
import random
import time { YearMonth }
import extra/data_table { Query }
import server/scenarios { TestClient, day, kill, move_clock, start }
import ../share/meals { Meal, MealHours, Slot, When, clock_time }
import ../share/policy { Policy }
import ../share/rates { Amount, Destination, RateChange, Rates }
import ../share/statement { Line }
import ../share/status { Status }
import ./answers
import ./corrections
import ./destinations
import ./entry { Entry }
import ./helpers/company
import ./helpers/samples { feb, feb_at, feb_meal, pick, stop }
import ./helpers/travelers { enter }
import ./main { play }
import ./model { Journey, Model, Person, Plan, Request, Row, Tariff, Visit, total_of }
import ./my_trips
import ./office
import ./overlaps { Overlap }
import ./payroll
import ./queue
import ./review { Question, Submission }
import ./submitting
import ./trips

with scenarios

test "the server agrees with the model through a long run" (seed: u32) {
  set_time_limit(10m)
  play(() => { _ = long_run(seed) })
}

// Otherwise a change to how actions are drawn could leave the test above checking very little.
test "a long run has each request allowed and refused, and claims that overlap" {
  set_time_limit(5m)
  play(() => {
    run = long_run(2, length: 700)
    expect run.tried.size == Kind.all.size * 2 and run.has_met_a_mark
    accepted = run.model.journeys.filter(trip => trip.status() is :accepted)
    for month in [3, 4] { expect accepted.any(trip => trip.versions[0].month == month) }
    expect accepted.any(trip => trip.history.any(step => step.0 is :returned))
    expect accepted.any(trip => trip.claimed.any(row => row.outcome is :provided))
    expect run.model.journeys.any(trip => {
      trip.discussed.any(meal => not trip.questioned.has(meal) and not trip.replied.has(meal))
    })

    expect accepted.any(trip => trip.claimed.any(row => row.outcome is :on_other_trip))

    corrected = run.model.journeys.filter(trip => trip.versions.size > 1)
    expect corrected.any(trip => trip.versions.size > 2)
    expect corrected.any(trip => trip.versions[0].month < trip.versions[1].month)
    expect corrected.any(trip => trip.correction is none and trip.status() is :withdrawn)
  })
}

type Kind =
  | change
  | mark
  | answer
  | submit
  | withdraw
  | delete
  | accept
  | send_back
  | correct
  | explain
  | discard

// `places` and `ids` are the server's ids for the model's tariffs and journeys. `tried` has each
// kind of request that was made, with whether it was allowed. It `has_met_a_mark` once a trip was
// sent in that would pay a meal which another shows as provided.
data Run {
  dice: random.Rng,
  clients: List<TestClient>,
  places: List<Text>,
  model: Model,
  ids: List<Text> = [],
  tried: Set<(Kind, Bool)> = Set(),
  has_met_a_mark: Bool = false,
}

// The first half is on March 31, and the second is on April 1, after a restart.
fn long_run(seed: u32, length: Int = 240) -> Run {
  move_clock(day * 30)
  firm = company.set_up()
  var dice = random.new(seed)
  model = Model { hours: [], tariffs: [draw_tariff(edit dice), draw_tariff(edit dice)], month: 3 }
  var run = Run {
    dice,
    clients: [firm.ann, firm.pat, firm.admin],
    places: [firm.oslo, firm.riga],
    model,
  }

  run.change_hours()
  for place in 0..2 { run.change_rates(place) }
  for turn in 0..length {
    if turn == length / 2 {
      kill()
      move_clock(day)
      start([])
      run.model.month = 4
    }

    run.take_turn()
    run.compare_lists()
    if turn % 10 == 9 { run.check_what_is_paid() }
  }

  for index in 0..run.ids.size { run.compare_trip(index) }
  run
}

// ## Actions

fn Run.take_turn(edit self) {
  var open = List<Int>(), accepted = List<Int>()
  for index, trip in @model.journeys {
    if trip.correction is none and not trip.versions.is_empty() {
      accepted.push(index)
    } else if not trip.is_deleted {
      open.push(index)
    }
  }

  if open.size < 4 {
    if accepted.is_empty() or @dice.below(2) == 0 { return @add_trip() }
    return @act_on(pick(edit @dice, accepted))
  }

  match @dice.below(16) {
    0 => @change_hours()
    1 => @change_rates(@dice.below(2))
    2 => @act_on(@dice.below(@ids.size))
    else => @act_on(pick(edit @dice, open))
  }
}

fn Run.add_trip(edit self) {
  (owner, plan) =
    (pick(edit @dice, [Person.ann, :ann, :pat, :admin]), draw_plan(edit @dice, @ids.size / 3))
  @ids.push(enter(@client(owner), @entry(plan)))
  @model.journeys.push(Journey { number: @model.journeys.size, owner, plan })
}

fn Run.change_hours(edit self) {
  @model.hours = [7 + @dice.below(2), 12 + @dice.below(2), 19 + @dice.below(2)]
  times = @model.hours.map(hour => clock_time(hour, 0))
  hours = MealHours { breakfast: times[0], lunch: times[1], dinner: times[2] }
  was = @client(:admin).send(Server.office.current_policy())
  _ = @client(:admin).send(Server.office.set_policy(Edit.of(was, Policy { ..was, hours })))
}

fn Run.change_rates(edit self, place: Int) {
  tariff = draw_tariff(edit @dice)
  later = RateChange { id: 1, starts: feb(tariff.later_day + 1), rates: rates_of(tariff.later) }

  was = @client(:admin).send(Server.destinations.one(@places[place]))
  now = Destination { name: was.name, rates: rates_of(tariff.first), changes: [later] }
  _ = @client(:admin).send(Server.destinations.change(@places[place], Edit.of(was, now)))
  @model.tariffs[place] = tariff
}

fn Run.act_on(edit self, index: Int) {
  trip = copy @model.journeys[index]
  if trip.is_deleted { return }
  uncovered = @model.uncovered(trip)
  kind = if trip.correction is not none and not trip.has_reason and @dice.below(3) == 0 {
    Kind.explain
  } else if uncovered.is_empty() or @dice.below(3) > 0 {
    draw_kind(edit @dice, trip)
  } else {
    :answer
  }

  request = draw_request(edit @dice, kind, trip, uncovered)
  is_by_anyone = kind is :accept | :send_back or @dice.below(10) == 0
  actor = if is_by_anyone { pick(edit @dice, Person.all) } else { trip.owner }
  is_allowed = @model.allows(actor, trip, request)
  status = @send(actor, index, request)
  if is_allowed {
    expect status == 200
    @model.apply(index, request)
    if kind is :submit { @check_nothing_provided_is_claimed(actor, @ids[index]) }
  } else {
    expect status == refusal_status(actor, trip, kind)
    if kind is :submit
        and actor == trip.owner
        and not trip.is_locked()
        and @model.pays_a_marked_meal(trip) {
      @has_met_a_mark = true
    }
  }

  @tried.add((kind, is_allowed))
  @compare_trip(index)
}

fn refusal_status(actor: Person, trip: Journey, kind: Kind) -> Int {
  if kind is not :accept | :send_back {
    return if actor == trip.owner { 400 } else { 404 }
  }

  if actor is :ann { return 403 }
  if trip.status() is :draft { return 404 }
  if actor == trip.owner { 403 } else { 400 }
}

// Sends the request from a screen that's up to date, and returns the reply's status.
fn Run.send(self, actor: Person, index: Int, request: Request) -> Int {
  (id, trip, client) = (@ids[index], @model.journeys[index], @client(actor))
  shown = @client(trip.owner).send(Server.my_trips.one(id))
  submission = Seen.of(Submission { id, steps: trip.history.size })
  reply = match request {
    :change(plan) => client.post_call(Server.trips.change(id, Edit.of(shown.entered, @entry(plan))))
    :mark(meal, is_provided) =>
      client.post_call(Server.trips.set_provided(id, [slot_of(meal)], is_provided))
    :answer(meal) => {
      was = if trip.answered.has(meal) { "I paid." } else { "" }
      client.post_call(Server.answers.write(id, slot_of(meal), Edit.of(was, "I paid.")))
    }
    :submit => client.post_call(Server.submitting.submit(Seen.of(shown.quote)))
    :withdraw => client.post_call(Server.submitting.withdraw(Seen.of(shown.quote.version)))
    :delete => client.post_call(Server.submitting.delete(Seen.of(shown.quote.version)))
    :correct => client.post_call(Server.corrections.start(Seen.of(shown.quote.version)))
    :explain => {
      was = if trip.has_reason { "My mistake." } else { "" }
      client.post_call(Server.corrections.explain(id, Edit.of(was, "My mistake.")))
    }
    :discard => client.post_call(Server.corrections.discard(Seen.of(shown.quote.version)))
    :accept => client.post_call(Server.review.accept(submission))
    :send_back(questioned) => {
      questions = questioned.map(meal => Question { slot: slot_of(meal), text: "Why?" })
      client.post_call(Server.review.send_back(submission, questions))
    }
  }

  reply.status()
}

// ## Drawing

// Most requests suit the trip's status, so that a run gets somewhere.
fn draw_kind(edit dice: random.Rng, trip: Journey) -> Kind {
  if dice.below(4) == 0 { return pick(edit dice, Kind.all) }
  if dice.below(20) == 0 {
    return if trip.versions.is_empty() { :delete } else { :discard }
  }

  match trip.shown_status() {
    :draft | :withdrawn => pick(edit dice, [Kind.change, :mark, :mark, :submit, :submit, :submit])
    :waiting => pick(edit dice, [Kind.accept, :accept, :send_back, :send_back, :withdraw])
    :returned => pick(edit dice, [Kind.change, :mark, :answer, :answer, :submit, :submit])
    :accepted => :correct
  }
}

fn draw_request(edit dice: random.Rng, kind: Kind, trip: Journey, uncovered: List<Int>) -> Request {
  nearby = trip.plan.left / 24 * 3 + dice.below(6)
  meal = pick(edit dice, trip.questioned + trip.replied.keys() + uncovered + [nearby])
  match kind {
    :change => :change(draw_plan(edit dice, trip.plan.left / 24))
    :mark => :mark(meal, dice.below(4) > 0)
    :answer => :answer(meal)
    :submit => :submit
    :withdraw => :withdraw
    :delete => :delete
    :accept => :accept
    :correct => :correct
    :explain => :explain
    :discard => :discard
    :send_back => {
      choices = (trip.claimed + trip.accepted_rows()).map(row => row.meal) + [nearby]
      :send_back(Set.of([pick(edit dice, choices), pick(edit dice, choices)]).into_list())
    }
  }
}

// A trip within three days. Its times are on or beside the meals' hours, so that many of them tie.
fn draw_plan(edit dice: random.Rng, first_day: Int) -> Plan {
  var times = List<Int>()
  for _ in 0..3 + dice.below(3) {
    hour = pick(edit dice, [0, 7, 8, 9, 12, 13, 14, 19, 20, 21])
    times.push((first_day % 24 + dice.below(3)) * 24 + hour)
  }

  times.sort()
  visits = times[1..times.size - 1].map(arrived => Visit { place: dice.below(2), arrived })
  Plan { left: times[0], visits, returned: max(times[times.size - 1], times[0] + 1) }
}

// The rates include the least and the most that are allowed.
fn draw_tariff(edit dice: random.Rng) -> Tariff {
  cents = List.filled_by(6, _ => match dice.below(12) {
    0 => 0
    1 => 1_000_000_000
    else => Int(dice.below(10_000))
  })

  Tariff { first: cents[..3], later_day: dice.below(8), later: cents[3..] }
}

// ## Comparing

fn Run.compare_trip(self, index: Int) {
  (id, trip) = (@ids[index], @model.journeys[index])
  if not trip.is_deleted {
    shown = @client(trip.owner).send(Server.my_trips.one(id))
    expect shown.status == trip.shown_status()
    expect shown.entered == @entry(trip.plan)
    expect shown.statement.lines == @lines(@model.rows(trip))
    expect shown.quote.total.units == total_of(@model.rows(trip))
    expect shown.events.map(event => (event.status, event.total.units)) == trip.history
    expect shown.overlapping == @card(trip, trip.plan, @model.rows(trip))
    expect shown.let_go == @model.let_go(trip, @model.rows(trip)).map(slot_of)
  }

  if trip.claimed_plan is some(plan) {
    filed = @client(:pat).send(Server.review.one(id))
    expect filed.statement.lines == @lines(trip.claimed)
    expect filed.events.map(event => (event.status, event.total.units)) == trip.history
    expect filed.overlapping == @card(trip, plan, trip.claimed, is_for_approver: true)
  }

  for i, paid in trip.versions {
    filed = @client(:pat).send(Server.review.one(id, i + 1))
    expect filed.statement.lines == @lines(paid.rows)
    expect filed.overlapping == @card(trip, paid.plan, paid.rows, is_for_approver: true)
    shown = @client(trip.owner).send(Server.my_trips.one(id, i + 1))
    expect shown.overlapping == @card(trip, paid.plan, paid.rows)
    is_latest = i + 1 == trip.versions.size
    expect shown.let_go == if is_latest { @model.let_go(trip, paid.rows).map(slot_of) } else { [] }
  }
}

fn Run.compare_lists(self) {
  for person in Person.all {
    listed = @client(person).send(Server.my_trips.list())
    expect listed.map(row => (row.id, row.total.units)).sorted() == @totals(
      trip => trip.owner == person and not trip.is_deleted,
      trip => trip.versions.last()?.rows else @model.rows(trip),
    )
    expect listed.all(row => row.correction == @journey(row.id).correction)
  }

  for status in [Status.waiting, :returned, :accepted, :withdrawn] {
    queued = @client(:pat).send(Server.queue.list(status, Query { page_size: 100 })).rows
    expect queued.map(row => (row.id, row.total.units)).sorted()
      == if status is :accepted {
        @totals(trip => not trip.versions.is_empty(), trip => trip.accepted_rows())
      } else {
        @totals(trip => trip.status() == status, trip => trip.claimed)
      }

    for row in queued {
      earlier = @journey(row.id).versions.reversed().get(if status is :accepted { 1 } else { 0 })
      expect row.difference?.units == earlier.map(paid => row.total.units - total_of(paid.rows))
    }
  }

  for month in [3, 4] {
    due = @client(:pat).send(Server.payroll.for_month(YearMonth { year: 2027, month })).payments
    expect due.map(paid => (paid.id, paid.version, paid.total.units)).sorted() == @payments(month)
  }
}

fn Run.payments(self, month: Int) -> List<(Text, Int, Int)> {
  var due = List<(Text, Int, Int)>()
  for index, trip in @model.journeys {
    var so_far = 0
    for i, paid in trip.versions {
      if paid.month == month { due.push((@ids[index], i + 1, total_of(paid.rows) - so_far)) }
      so_far = total_of(paid.rows)
    }
  }

  due.sorted()
}

fn Run.totals(
  self,
  is_listed: fn(Journey) -> Bool,
  rows: fn(Journey) -> List<Row>,
) -> List<(Text, Int)> {
  var totals = List<(Text, Int)>()
  for index, trip in @model.journeys {
    if is_listed(trip) { totals.push((@ids[index], total_of(rows(trip)))) }
  }

  totals.sorted()
}

// This goes only by what the server says, in case the model shares a mistake with it.
fn Run.check_what_is_paid(self) {
  payments = [3, 4].flat_map(month => {
    @client(:pat).send(Server.payroll.for_month(YearMonth { year: 2027, month })).payments
  })

  var paid_meals = List<(Text, Slot)>()
  for id in Set.of(payments.map(paid => copy paid.id)) {
    rows = payments.filter(paid => paid.id == id)
    latest = @client(:pat).send(Server.review.one(id, rows.size))
    expect latest.versions.accepted.size == rows.size
    expect rows.sum(paid => paid.total) == latest.statement.total()
    for line in latest.statement.lines {
      if line.outcome is :paid { paid_meals.push((latest.email, line.slot)) }
    }
  }

  expect Set.of(paid_meals).size == paid_meals.size
}

// This too goes only by the server: no screen of theirs calls provided a meal that was just
// claimed.
fn Run.check_nothing_provided_is_claimed(self, traveler: Person, id: Str) {
  client = @client(traveler)
  claimed = client.send(Server.my_trips.one(id)).statement.lines
  paid = claimed.filter(line => line.outcome is :paid).map(line => line.slot)
  for row in client.send(Server.my_trips.list()) {
    shown = client.send(Server.my_trips.one(row.id)).statement.lines
    expect not shown.any(line => line.outcome is :provided and paid.has(line.slot))
  }
}

// ## From the model's terms to the server's

fn Run.journey(self, id: Str) -> Journey {
  @model.journeys[@ids.find(id) else panic("the run added that trip")]
}

fn Run.client(self, person: Person) -> TestClient { @clients[Int(person)] }

fn Run.entry(self, plan: Plan) -> Entry {
  stops = List.filled_by(plan.visits.size, i => {
    stop(i, @places[plan.visits[i].place], time_of(plan.visits[i].arrived))
  })

  Entry { purpose: "Visit", left: time_of(plan.left), stops, returned: time_of(plan.returned) }
}

fn Run.lines(self, rows: [Row]) -> List<Line> {
  rows.map(row => Line {
    slot: slot_of(row.meal),
    destination_id: @places[row.place],
    rate: Amount.units(row.cents),
    outcome: row.outcome,
  })
}

fn Run.card(
  self,
  trip: Journey,
  plan: Plan,
  rows: [Row],
  is_for_approver: Bool = false,
) -> List<Overlap> {
  @model.card(trip, plan, rows, is_for_approver).map(line => Overlap {
    id: @ids[line.number],
    purpose: "Visit",
    left: time_of(line.plan.left),
    returned: time_of(line.plan.returned),
    status: line.status,
    total: Amount.units(total_of(line.rows)),
    version: if line.status is :accepted {
      @model.journeys[line.number].versions.size
    } else {
      none
    },
    is_correction: line.is_correction,
  })
}

fn time_of(hour: Int) -> When { feb_at(hour / 24 + 1, hour % 24) }

fn slot_of(meal: Int) -> Slot { feb_meal(meal / 3 + 1, Meal.all[meal % 3]) }

fn rates_of(cents: [Int]) -> Rates {
  amounts = cents.map(count => Amount.units(count))
  Rates { breakfast: amounts[0], lunch: amounts[1], dinner: amounts[2] }
}
