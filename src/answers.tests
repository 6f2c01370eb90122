import test_tabs { css }
import server/scenarios
import ./entry { Entry }
import ./helpers/approvers { question }
import ./helpers/company { Company }
import ./helpers/samples { feb_at, feb_meal, stop }
import ./helpers/travelers {
  answer, change_to, delete_trip, enter, expect_refused, mark, send_in, submitted, withdraw_claim,
}
import ./main { play }
import ./my_trips
import ./review

with scenarios

test "a traveler answers one question and drops the other meal, and the approver reads both"
    with test_tabs {
  play(() => {
    firm = company.set_up()
    id = submitted(firm.ann, firm.roadshow())
    question(firm.pat, id, [feb_meal(1, :lunch), feb_meal(1, :dinner)])
    tab = firm.ann.open_tab("/")
    tab.click("Answer the questions about Roadshow")
    expect tab.texts(css(".questioned")) == ["$25.00 Oslo", "$45.50 Oslo"]
    tab.click("Dinner on Sun, Feb 1")
    expect tab.texts(css(".answer .status")) == ["Needs an answer", "No longer claimed"]
    expect tab.is_disabled("Submit for approval")
    tab.type("Answer about Lunch on Sun, Feb 1", "The flight had no food.")
    tab.click("Save answer about Lunch on Sun, Feb 1")
    expect firm.pat.send(Server.review.one(id)).threads.all(thread => thread.messages.size == 1)
    tab.click("Submit for approval")

    pats_tab = firm.pat.open_tab("/claims/{id}")
    expect pats_tab.texts(css(".message small")) == [
      "pat questioned $25.00",
      "ann claimed $25.00",
      "pat questioned $45.50",
      "ann left it unclaimed",
    ]
    expect pats_tab.is_visible("The flight had no food.")
    expect pats_tab.texts(css(".history .number")) == ["$150.75", "$105.25"]
  })
}

test "a trip can't be submitted while an answer is typed but not saved" with test_tabs {
  play(() => {
    firm = company.set_up()
    id = submitted(firm.ann, firm.roadshow())
    question(firm.pat, id, [feb_meal(1, :lunch)])
    tab = firm.ann.open_tab("/trips/{id}")
    tab.click("Lunch on Sun, Feb 1")
    tab.type("Answer about Lunch on Sun, Feb 1", "Sorry.")
    expect tab.is_disabled("Submit for approval") and tab.is_visible("Save your answers first.")
    tab.click("Save answer about Lunch on Sun, Feb 1")
    expect not tab.is_disabled("Submit for approval")
  })
}

test "a question that's asked again needs a new answer, or a shorter itinerary" {
  play(() => {
    firm = company.set_up()
    (id, lunch) = (submitted(firm.ann, firm.roadshow()), feb_meal(3, :lunch))
    question(firm.pat, id, [lunch])
    expect_refused(firm.ann, id, "Answer each question")
    expect answer(firm.ann, id, feb_meal(2, :lunch), text: "No.") fails e
      and e.message.contains("no open question")
    answer(firm.ann, id, lunch, text: "No.")
    send_in(firm.ann, id)

    question(firm.pat, id, [lunch])
    expect_refused(firm.ann, id, "Answer each question")
    change_to(firm.ann, id, Entry { ..firm.roadshow(), returned: feb_at(3, 11) })

    send_in(firm.ann, id)
  })
}

test "a question about a meal that wasn't claimed still needs an answer" {
  play(() => {
    firm = company.set_up()
    id = enter(firm.ann, firm.roadshow())
    mark(firm.ann, id, feb_meal(1, :lunch))
    send_in(firm.ann, id)
    question(firm.pat, id, [feb_meal(1, :lunch)])
    expect_refused(firm.ann, id, "Answer each question")
  })
}

test "deleting a returned trip doesn't erase its questions" {
  play(() => {
    firm = company.set_up()
    id = submitted(firm.ann, firm.roadshow())
    question(firm.pat, id, [feb_meal(1, :lunch)])
    delete_trip(firm.ann, id)
    kept = firm.pat.send(Server.review.one(id))
    expect kept.status is :withdrawn and kept.threads.size == 1
  })
}

test "a questioned meal that was dropped needs an answer before it's claimed again" with test_tabs {
  play(() => {
    firm = company.set_up()
    id = submitted(firm.ann, firm.roadshow())
    question(firm.pat, id, [feb_meal(1, :dinner)])
    (tab, dinner) = (firm.ann.open_tab("/trips/{id}"), "Dinner on Sun, Feb 1")
    for label in [dinner, "Submit for approval", "Withdraw to change it", dinner] {
      tab.click(label)
    }

    expect tab.is_disabled("Submit for approval") and tab.is_visible("Needs an answer")
    tab.type("Answer about {dinner}", "I did pay, after all.")
    tab.click("Save answer about {dinner}")
    tab.click("Submit for approval")
    expect firm.pat.open_tab("/claims/{id}").texts(css(".message small"))
      == ["pat questioned $45.50", "ann left it unclaimed", "ann claimed $45.50"]
  })
}

// Submits a second trip that pays the dinner, with an answer if it needs one.
fn submit_supper(firm: Company) -> Text {
  id = enter(firm.ann, firm.to_oslo("Supper", feb_at(1, 18), feb_at(1, 20)))
  for open in firm.ann.send(Server.my_trips.one(id)).questions {
    answer(firm.ann, id, open.answer.slot, text: "I paid.")
  }

  send_in(firm.ann, id)
  id
}

test "moving a questioned meal to another trip doesn't count as giving it up" {
  play(() => {
    firm = company.set_up()
    id = submitted(firm.ann, firm.roadshow())
    question(firm.pat, id, [feb_meal(1, :dinner)])
    _ = submit_supper(firm)
    expect_refused(firm.ann, id, "Answer each question")
  })
}

test "a meal that was given up needs an answer if it later turns up on another trip" {
  play(() => {
    firm = company.set_up()
    (id, dinner) = (submitted(firm.ann, firm.roadshow()), feb_meal(1, :dinner))
    question(firm.pat, id, [dinner])
    mark(firm.ann, id, dinner)
    send_in(firm.ann, id)
    withdraw_claim(firm.ann, id)
    mark(firm.ann, id, dinner, is_provided: false)
    _ = submit_supper(firm)
    expect_refused(firm.ann, id, "Answer each question")
  })
}

// ## Any run of questions and changes

type Comeback = withdrawn | asked_about_dinner | asked_about_lunch
type Dinner = in_riga | in_oslo | provided | at_home | on_second_trip

// The claim comes back, and the traveler changes its dinner and submits it again.
data Round { comeback: Comeback, dinner: Dinner, answers_unasked: Bool }

type Rounds = List<Round> where it.size <= 8

test "an approver never reads that a questioned meal is claimed for less than it is" (
  rounds: Rounds,
) {
  set_time_limit(5m)
  play(() => {
    firm = company.set_up()
    id = submitted(firm.ann, firm.to_oslo("Roadshow", feb_at(1, 6), feb_at(1, 22)))
    for round in rounds {
      has_dinner =
        firm.pat.send(Server.review.one(id)).statement.line(feb_meal(1, :dinner)) is not none
      match round.comeback {
        :withdrawn => withdraw_claim(firm.ann, id)
        :asked_about_dinner if has_dinner => question(firm.pat, id, [feb_meal(1, :dinner)])
        :asked_about_dinner | :asked_about_lunch => question(firm.pat, id, [feb_meal(1, :lunch)])
      }

      second = change_dinner(firm, id, round.dinner)
      shown = firm.ann.send(Server.my_trips.one(id))
      for open in shown.questions.filter(it => round.answers_unasked or not it.is_settled) {
        answer(firm.ann, id, open.answer.slot, text: "It's right.")
      }

      send_in(firm.ann, id)
      check_last_words(firm, id)
      if second is some(other) { withdraw_claim(firm.ann, other) }
    }
  })
}

// Returns the second trip's id, if it submits one.
fn change_dinner(firm: Company, id: Str, dinner: Dinner) -> Text? {
  var entered =
    firm.to_oslo("Roadshow", feb_at(1, 6), feb_at(1, if dinner is :at_home { 18 } else { 22 }))
  if dinner is :in_riga { entered.stops = [stop(1, firm.riga, feb_at(1, 6))] }
  change_to(firm.ann, id, entered)
  mark(firm.ann, id, feb_meal(1, :dinner), is_provided: dinner is :provided)
  if dinner is not :on_second_trip { return none }
  submit_supper(firm)
}

// Each thread ends with the traveler's reply, which has words unless the meal was given up.
fn check_last_words(firm: Company, id: Str) {
  filed = firm.pat.send(Server.review.one(id))
  for thread in filed.threads {
    last = thread.messages.last() else panic("a thread starts with a question")
    expect not last.is_question
    line = filed.statement.line(thread.slot) else continue
    expect line.amount() <= last.remark.amount
    expect line.outcome is :provided or not last.remark.text.is_blank()
  }
}
