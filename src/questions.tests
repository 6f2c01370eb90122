// A question stays with its meal, whichever of the traveler's trips that's on.
import calls { Edit }
import test_tabs { BrowserTab, css }
import time
import server/scenarios
import ../share/meals { Slot, When, clock_time }
import ./answers
import ./company { Company }
import ./entry { Entry }
import ./main { play }
import ./my_trips
import ./people { invited }
import ./review { Question, reviewed }
import ./submitting { seen_by, send_in, submitted }
import ./trips { total }

with scenarios

fn february(day: Int) -> time.Date { time.Date.of(2026, 2, day) else panic("that's in February") }

fn dinner() -> Slot { Slot { date: february(2), meal: :dinner } }

const dinner_name = "Dinner on Mon, Feb 2"

// In Oslo this comes to $85.50, of which dinner is $45.50. In Riga, it's $40.25 and $20.25.
fn day_in(place: Str, purpose: Str, from: Int = 6, to: Int = 22, day: Int = 2) -> Entry {
  left = When { date: february(day), time: clock_time(from, 0) }
  returned = When { date: february(day), time: clock_time(to, 0) }
  Entry { purpose, left, stops: [company.stop(1, place, left)], returned }
}

fn evening_in(place: Str) -> Entry { day_in(place, "Evening", from: 18, to: 20) }

fn ask(firm: Company, id: Str, text: Str) {
  firm.pat.send(Server.review.send_back(reviewed(firm.pat, id), [
    Question { slot: dinner(), text },
  ]))
}

// Ann has submitted Audit, and Pat has returned it with a question about dinner.
fn returned_audit() -> (Company, Text) {
  firm = company.set_up()
  audit = submitted(firm.ann, day_in(firm.oslo, "Audit"))
  ask(firm, audit, "Wasn't this hosted?")
  (firm, audit)
}

fn enter(firm: Company, entered: Entry) -> Text { firm.ann.send(Server.trips.add(entered)) }

fn change(firm: Company, id: Str, entered: Entry) {
  was = firm.ann.send(Server.my_trips.one(id)).entered
  _ = firm.ann.send(Server.trips.change(id, Edit.of(was, entered)))
}

fn mark_dinner(firm: Company, id: Str, is_provided: Bool = true) {
  firm.ann.send(Server.trips.set_provided(id, [dinner()], is_provided))
}

fn answer(firm: Company, id: Str, text: Str = "I paid for it.") {
  _ = firm.ann.send(Server.answers.write(id, dinner(), Edit.of("", text)))
}

fn withdraw(firm: Company, id: Str) {
  firm.ann.send(Server.submitting.withdraw(seen_by(firm.ann, id)))
}

fn delete(firm: Company, id: Str) {
  firm.ann.send(Server.submitting.delete(seen_by(firm.ann, id)))
}

fn expect_held_up(firm: Company, id: Str) {
  expect send_in(firm.ann, id) fails e and e.message.contains("Answer each question")
}

fn messages(tab: BrowserTab) -> List<Text> { tab.texts(css(".message small, .message p")) }

fn read_by_ann(firm: Company, id: Str) -> List<Text> { messages(firm.ann.open_tab("/trips/{id}")) }
fn read_by_pat(firm: Company, id: Str) -> List<Text> { messages(firm.pat.open_tab("/claims/{id}")) }

const from_audit: List<Text> = ["pat questioned $45.50 (from Audit)", "Wasn't this hosted?"]

test "a trip that's deleted and entered afresh still has its question" with test_tabs {
  play(() => {
    (firm, audit) = returned_audit()
    delete(firm, audit)
    visit = enter(firm, day_in(firm.oslo, "Visit"))
    expect_held_up(firm, visit)
    tab = firm.ann.open_tab("/trips/{visit}")
    expect tab.texts(css(".total")) == ["$85.50"] and messages(tab) == from_audit
    expect tab.is_disabled("Submit for approval") and tab.is_visible("Needs an answer")
    tab.type("Answer about {dinner_name}", "I paid for it.")
    tab.click("Save answer about {dinner_name}")
    tab.click("Submit for approval")

    pats_tab = firm.pat.open_tab("/claims/{visit}")
    expect messages(pats_tab) == from_audit + ["ann claimed $45.50", "I paid for it."]
    pats_tab.click("Accept the claim")
    expect pats_tab.is_visible("Accepted by pat") and pats_tab.texts(css(".total")) == ["$85.50"]
  })
}

test "a second trip with the meal needs an answer, and the first still needs its own"
    with test_tabs {
  play(() => {
    (firm, audit) = returned_audit()
    evening = enter(firm, evening_in(firm.oslo))
    expect total(firm.ann, evening) == 45.50
    expect_held_up(firm, evening)
    answer(firm, evening)
    send_in(firm.ann, evening)

    expect total(firm.ann, audit) == 40
    expect read_by_ann(firm, audit) == [
      "pat questioned $45.50",
      "Wasn't this hosted?",
      "ann claimed $45.50 (from Evening)",
      "I paid for it.",
    ]
    expect_held_up(firm, audit)
    answer(firm, audit, "It's on Evening now.")
    send_in(firm.ann, audit)
  })
}

test "a trip that doesn't pay the meal shows the question, and needs no answer until it does"
    with test_tabs {
  play(() => {
    (firm, audit) = returned_audit()
    delete(firm, audit)
    visit = enter(firm, day_in(firm.oslo, "Visit"))
    mark_dinner(firm, visit)
    send_in(firm.ann, visit)
    expect total(firm.ann, visit) == 40 and read_by_pat(firm, visit) == from_audit
    withdraw(firm, visit)
    mark_dinner(firm, visit, is_provided: false)
    expect total(firm.ann, visit) == 85.50
    expect_held_up(firm, visit)
  })
}

test "a reply stands for another trip, up to the amount that it was for" {
  play(() => {
    (firm, audit) = returned_audit()
    change(firm, audit, day_in(firm.riga, "Audit"))
    answer(firm, audit)
    send_in(firm.ann, audit)
    expect total(firm.ann, audit) == 40.25
    withdraw(firm, audit)
    delete(firm, audit)
    expect_held_up(firm, enter(firm, day_in(firm.oslo, "Visit")))
    expect total(firm.ann, submitted(firm.ann, day_in(firm.riga, "Visit"))) == 40.25
  })
}

test "a meal that was given up needs an answer before another trip pays it" {
  play(() => {
    (firm, audit) = returned_audit()
    mark_dinner(firm, audit)
    send_in(firm.ann, audit)
    expect total(firm.ann, audit) == 40
    withdraw(firm, audit)
    delete(firm, audit)
    visit = enter(firm, day_in(firm.oslo, "Visit"))
    expect total(firm.ann, visit) == 85.50
    expect_held_up(firm, visit)
  })
}

test "a question isn't about another person's dinner, or another day's" {
  play(() => {
    (firm, _) = returned_audit()
    for (traveler, day) in [(invited("bo").0, 2), (copy firm.ann, 3)] {
      id = traveler.send(Server.trips.add(day_in(firm.oslo, "Visit", day: day)))
      expect traveler.send(Server.my_trips.one(id)).threads.is_empty()
      expect traveler.send(Server.answers.write(id, dinner(), Edit.of("", "No."))) fails e
        and e.message.contains("no open question")
      send_in(traveler, id)
      expect total(traveler, id) == 85.50
        and firm.pat.send(Server.review.one(id)).threads.is_empty()
    }
  })
}

test "an answer that's never submitted is shown to nobody, and goes with its trip" with test_tabs {
  play(() => {
    (firm, audit) = returned_audit()
    evening = enter(firm, evening_in(firm.oslo))
    answer(firm, evening)
    expect read_by_pat(firm, audit) == ["pat questioned $45.50", "Wasn't this hosted?"]
    expect firm.pat.send(Server.review.one(evening)) fails e and e.kind is :not_found
    delete(firm, evening)
    afresh = enter(firm, evening_in(firm.oslo))
    expect read_by_ann(firm, afresh) == from_audit
    expect_held_up(firm, afresh)
  })
}
