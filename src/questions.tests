// A question stays with its meal, whichever of the traveler's trips that's on.
import calls { Edit }
import random
import test_tabs { BrowserTab, css }
import server/scenarios { TestClient, move_clock }
import ../share/rates { Amount }
import ../share/status { Status }
import ./answers
import ./entry { Entry }
import ./helpers/approvers { approve, question, seen_submission }
import ./helpers/clients { invited }
import ./helpers/company { Company }
import ./helpers/samples { audit_dinner, day_in }
import ./helpers/travelers {
  answer, change_to, delete_trip, enter, expect_refused, mark, send_in, submitted, trip_total,
  withdraw_claim,
}
import ./history { Thread }
import ./main { play }
import ./my_trips { TripDetail }
import ./review

with scenarios

const dinner_name = "Dinner on Mon, Feb 2"

fn supper_in(place: Str) -> Entry { day_in(place, "Supper", from: 18, to: 20) }

// Ann has submitted Audit, and Pat has returned it with a question about dinner.
fn returned_audit() -> (Company, Text) {
  firm = company.set_up()
  audit = submitted(firm.ann, firm.audit())
  question(firm.pat, audit, [audit_dinner], text: "Wasn't this hosted?")
  (firm, audit)
}

fn messages(tab: BrowserTab) -> List<Text> { tab.texts(css(".message small, .message p")) }

fn read_by_ann(firm: Company, id: Str) -> List<Text> { messages(firm.ann.open_tab("/trips/{id}")) }
fn read_by_pat(firm: Company, id: Str) -> List<Text> { messages(firm.pat.open_tab("/claims/{id}")) }

const from_audit: List<Text> = ["pat questioned $45.50 (from Audit)", "Wasn't this hosted?"]

test "a trip that's deleted and entered afresh still has its question" with test_tabs {
  play(() => {
    (firm, audit) = returned_audit()
    delete_trip(firm.ann, audit)
    visit = enter(firm.ann, day_in(firm.oslo, "Visit"))
    expect_refused(firm.ann, visit, "Answer each question")
    tab = firm.ann.open_tab("/trips/{visit}")
    expect tab.texts(css(".total")) == ["$85.50"] and messages(tab) == from_audit
    expect tab.is_disabled("Submit for approval") and tab.is_visible("Needs an answer")
    tab.type("Answer about {dinner_name}", "I paid for it.")
    tab.click("Save answer about {dinner_name}")
    tab.click("Submit for approval")

    pats_tab = firm.pat.open_tab("/claims/{visit}")
    expect messages(pats_tab) == from_audit + ["ann claimed $45.50", "I paid for it."]
    pats_tab.click("Accept the claim")
    expect pats_tab.is_visible("Accepted by pat") and pats_tab.texts(css(".total")) == ["$85.50"]
  })
}

test "a second trip with the meal needs an answer, and the first still needs its own"
    with test_tabs {
  play(() => {
    (firm, audit) = returned_audit()
    supper = enter(firm.ann, supper_in(firm.oslo))
    expect trip_total(firm.ann, supper) == 45.50
    expect_refused(firm.ann, supper, "Answer each question")
    answer(firm.ann, supper, audit_dinner)
    send_in(firm.ann, supper)

    expect trip_total(firm.ann, audit) == 40
    expect read_by_ann(firm, audit) == [
      "pat questioned $45.50",
      "Wasn't this hosted?",
      "ann claimed $45.50 (from Supper)",
      "I paid for it.",
    ]
    expect_refused(firm.ann, audit, "Answer each question")
    answer(firm.ann, audit, audit_dinner, text: "It's on Supper now.")
    send_in(firm.ann, audit)
  })
}

test "a trip that doesn't pay the meal shows the question, and needs no answer until it does"
    with test_tabs {
  play(() => {
    (firm, audit) = returned_audit()
    delete_trip(firm.ann, audit)
    visit = enter(firm.ann, day_in(firm.oslo, "Visit"))
    mark(firm.ann, visit, audit_dinner)
    send_in(firm.ann, visit)
    expect trip_total(firm.ann, visit) == 40 and read_by_pat(firm, visit) == from_audit
    withdraw_claim(firm.ann, visit)
    mark(firm.ann, visit, audit_dinner, is_provided: false)
    expect trip_total(firm.ann, visit) == 85.50
    expect_refused(firm.ann, visit, "Answer each question")
  })
}

test "a reply stands for another trip, up to the amount that it was for" {
  play(() => {
    (firm, audit) = returned_audit()
    change_to(firm.ann, audit, day_in(firm.riga, "Audit"))
    answer(firm.ann, audit, audit_dinner)
    send_in(firm.ann, audit)
    expect trip_total(firm.ann, audit) == 40.25
    withdraw_claim(firm.ann, audit)
    delete_trip(firm.ann, audit)
    expect_refused(firm.ann, enter(firm.ann, day_in(firm.oslo, "Visit")), "Answer each question")
    expect trip_total(firm.ann, submitted(firm.ann, day_in(firm.riga, "Visit"))) == 40.25
  })
}

test "a meal that was given up needs an answer before another trip pays it" {
  play(() => {
    (firm, audit) = returned_audit()
    mark(firm.ann, audit, audit_dinner)
    send_in(firm.ann, audit)
    expect trip_total(firm.ann, audit) == 40
    withdraw_claim(firm.ann, audit)
    delete_trip(firm.ann, audit)
    visit = enter(firm.ann, day_in(firm.oslo, "Visit"))
    expect trip_total(firm.ann, visit) == 85.50
    expect_refused(firm.ann, visit, "Answer each question")
  })
}

test "a question isn't about another person's dinner, or another day's" {
  play(() => {
    (firm, _) = returned_audit()
    for (traveler, day) in [(invited("bo").0, 2), (copy firm.ann, 3)] {
      id = enter(traveler, day_in(firm.oslo, "Visit", day: day))
      expect traveler.send(Server.my_trips.one(id)).threads.is_empty()
      expect answer(traveler, id, audit_dinner, text: "No.") fails e
        and e.message.contains("no open question")
      send_in(traveler, id)
      expect trip_total(traveler, id) == 85.50
        and firm.pat.send(Server.review.one(id)).threads.is_empty()
    }
  })
}

test "an answer that's never submitted is shown to nobody, and goes with its trip" with test_tabs {
  play(() => {
    (firm, audit) = returned_audit()
    supper = enter(firm.ann, supper_in(firm.oslo))
    answer(firm.ann, supper, audit_dinner)
    expect read_by_pat(firm, audit) == ["pat questioned $45.50", "Wasn't this hosted?"]
    expect firm.pat.send(Server.review.one(supper)) fails e and e.kind is :not_found
    delete_trip(firm.ann, supper)
    afresh = enter(firm.ann, supper_in(firm.oslo))
    expect read_by_ann(firm, afresh) == from_audit
    expect_refused(firm.ann, afresh, "Answer each question")
  })
}

test "a message names its trip as that was submitted, and a trip shows only its own meals'"
    with test_tabs {
  play(() => {
    (firm, audit) = returned_audit()
    change_to(firm.ann, audit, day_in(firm.oslo, "Interview"))
    (morning, supper) = (
      submitted(firm.ann, day_in(firm.oslo, "Morning", to: 9)),
      enter(firm.ann, supper_in(firm.oslo)),
    )
    mark(firm.ann, supper, audit_dinner)
    expect read_by_ann(firm, supper) == from_audit
    expect read_by_ann(firm, morning).is_empty() and read_by_pat(firm, morning).is_empty()
  })
}

test "a question doesn't stop another claim's acceptance, and that claim shows nothing said later"
    with test_tabs {
  play(() => {
    firm = company.set_up()
    supper = submitted(firm.ann, supper_in(firm.oslo))
    accepting = Server.review.accept(seen_submission(firm.pat, supper))
    audit = submitted(firm.ann, firm.audit())
    question(firm.pat, audit, [audit_dinner], text: "Why two trips?")
    firm.pat.send(accepting)
    move_clock(-1h)
    answer(firm.ann, audit, audit_dinner, text: "I went out again.")
    send_in(firm.ann, audit)
    for shown in [read_by_ann(firm, supper), read_by_pat(firm, supper)] {
      expect shown == ["pat asked (from Audit)", "Why two trips?"]
    }

    expect trip_total(firm.ann, supper) == 45.50 and read_by_pat(firm, audit).size == 4
  })
}

test "an answer that was saved before a new question has to be saved again" with test_tabs {
  play(() => {
    (firm, audit) = returned_audit()
    supper = enter(firm.ann, supper_in(firm.oslo))
    for id in [copy audit, copy supper] { answer(firm.ann, id, audit_dinner) }
    send_in(firm.ann, audit)
    move_clock(-1h)
    question(firm.pat, audit, [audit_dinner], text: "The host says otherwise.")
    expect_refused(firm.ann, supper, "Answer each question")
    tab = firm.ann.open_tab("/trips/{supper}")
    expect tab.texts(css(".answer .status")) == ["Asked again, so save it again"]
    expect tab.value("Answer about {dinner_name}") == "I paid for it."
    tab.click("Save answer about {dinner_name}")
    tab.click("Submit for approval")
    expect tab.is_visible("Waiting")
  })
}

test "a later reply for more stands for any trip but the one that was questioned" {
  play(() => {
    (firm, audit) = returned_audit()
    change_to(firm.ann, audit, day_in(firm.riga, "Audit"))
    (cheap, dear) = (enter(firm.ann, supper_in(firm.riga)), enter(firm.ann, supper_in(firm.oslo)))
    for id in [copy audit, copy cheap, copy dear] {
      answer(firm.ann, id, audit_dinner)
      send_in(firm.ann, id)
      withdraw_claim(firm.ann, id)
    }

    change_to(firm.ann, audit, firm.audit())
    expect_refused(firm.ann, audit, "Answer each question")
    change_to(firm.ann, cheap, supper_in(firm.oslo))
    send_in(firm.ann, cheap)
  })
}

test "a trip that leaves the meal out says nothing about it, so an earlier reply still stands" {
  is_marked = each(true, false)
  play(() => {
    (firm, audit) = returned_audit()
    answer(firm.ann, audit, audit_dinner)
    send_in(firm.ann, audit)
    withdraw_claim(firm.ann, audit)
    visit = enter(firm.ann, day_in(firm.oslo, "Visit"))
    if is_marked {
      mark(firm.ann, visit, audit_dinner)
    } else {
      answer(firm.ann, visit, audit_dinner, text: "Never sent.")
      change_to(firm.ann, visit, day_in(firm.oslo, "Visit", to: 18))
    }

    send_in(firm.ann, visit)
    withdraw_claim(firm.ann, visit)
    if is_marked { mark(firm.ann, visit, audit_dinner, is_provided: false) }

    expect words_in(firm.pat.send(Server.review.one(audit)).threads)
      == ["Wasn't this hosted?", "I paid for it."]
    expect trip_total(firm.ann, submitted(firm.ann, supper_in(firm.oslo))) == 45.50
  })
}

// ## Any run of trips with the same dinner
// This goes by a diary of what each person did, so it can't share a mistake with the model.

type Move =
  | enter_afresh
  | to_riga
  | to_oslo
  | mark
  | unmark
  | write
  | submit
  | withdraw
  | ask
  | accept
  | rewind

// `turn` is when it was written. It's also in the text, so that no two are alike.
data Note { turn: Int, text: Text, is_question: Bool = false, amount: Amount = 0 }

// `written` is the answer that's saved on the trip, and `heard` is how much had been said when its
// claim was accepted.
data Attempt { id: Text, written: Note? = none, is_filed: Bool = false, heard: Int? = none }

data Diary { traveler: TestClient, trips: List<Attempt>, said: List<Note> = [] }

test "whichever trip pays a questioned dinner, it's been answered, and everyone reads that" (
  seed: u32,
) {
  set_time_limit(10m)
  play(() => {
    var dice = random.new(seed)
    firm = company.set_up()
    var diaries = [copy firm.ann, invited("bo").0].map(traveler => {
      Diary { traveler, trips: List.filled_by(3, _ => attempt(firm, traveler)) }
    })

    for turn in 0..200 {
      edit diary = diaries[dice.below(4) / 3]
      index = dice.below(3)
      diary.make(firm, index, draw_move(edit dice, diary.shown(index).status), turn)
      diary.check_threads(firm)
    }
  })
}

fn attempt(firm: Company, traveler: TestClient) -> Attempt {
  Attempt { id: enter(traveler, day_in(firm.oslo, "Visit")) }
}

// An acceptance is rare, since no other trip can pay the dinner after it.
fn draw_move(edit dice: random.Rng, status: Status) -> Move {
  if status is :accepted or dice.below(20) == 0 { return :rewind }
  if status is :waiting and dice.below(25) == 0 { return :accept }
  choices: List<Move> = if status is :waiting {
    [:withdraw, :ask]
  } else {
    [:enter_afresh, :to_riga, :to_oslo, :mark, :unmark, :unmark, :write, :write, :submit, :submit]
  }

  choices[dice.below(choices.size)]
}

fn Diary.shown(self, index: Int) -> TripDetail {
  @traveler.send(Server.my_trips.one(@trips[index].id))
}

fn Diary.make(edit self, firm: Company, index: Int, move: Move, turn: Int) {
  (id, shown, text) = (copy @trips[index].id, @shown(index), Text("Said on turn {turn}"))
  match move {
    :enter_afresh => {
      delete_trip(@traveler, id)
      @trips[index] = attempt(firm, @traveler)
    }
    :to_riga | :to_oslo => {
      entered = day_in(if move is :to_riga { firm.riga } else { firm.oslo }, "Visit")
      change_to(@traveler, id, entered)
    }
    :mark | :unmark => mark(@traveler, id, audit_dinner, is_provided: move is :mark)
    :write => if not @said.is_empty() {
      was = @trips[index].written?.text else ""
      _ = @traveler.send(Server.answers.write(id, audit_dinner, Edit.of(was, text)))
      @trips[index].written = Note { turn, text }
    }
    :submit => @submit(index, shown.statement.line(audit_dinner)?.amount() else 0)
    :withdraw => withdraw_claim(@traveler, id)
    :ask => {
      question(firm.pat, id, [audit_dinner], text: text)
      @said.push(Note { turn, text, is_question: true })
    }
    :accept => {
      approve(firm.pat, id)
      @trips[index].heard = @said.size
    }
    :rewind => move_clock(-2m)
  }
}

fn Diary.submit(edit self, index: Int, amount: Amount) {
  send_in(@traveler, @trips[index].id) catch refusal {
    expect refusal.kind is :invalid
    expect not (@said.is_empty() and refusal.message.contains("Answer each question"))
    return
  }

  @trips[index].is_filed = true
  if @trips[index].written.take() is some(note) { @said.push(Note { ..note, amount }) }
  asked = @said.last_where(note => note.is_question) else return
  expect amount == 0 or @said.any(note => note.turn > asked.turn and note.amount >= amount)
}

// Each screen has all of this person's words that were submitted, in order, and no others.
fn Diary.check_threads(self, firm: Company) {
  for index, trip in @trips {
    expected = @said[..trip.heard else @said.size].map(note => note.text)
    expect words_in(@shown(index).threads) == expected
    if trip.is_filed {
      expect words_in(firm.pat.send(Server.review.one(trip.id)).threads) == expected
    }
  }
}

fn words_in(threads: [Thread]) -> List<Text> {
  threads
    .flat_map(thread => thread.messages.map(message => Text(message.remark.text)))
    .filter(text => not text.is_blank())
}
