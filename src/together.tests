// What happens when people act at once, a reply is lost, or the server stops.
import tasks
import test_tabs { css }
import server/scenarios { kill, start, wait }
import ./corrections
import ./helpers/approvers { approve, paid_this_month, seen_submission }
import ./helpers/clients { invited }
import ./helpers/company
import ./helpers/samples { audit_dinner, date_at, day_in, feb_at, feb_meal, stop }
import ./helpers/scenes { accepted_audit }
import ./helpers/travelers {
  change_to, enter, give_reason, seen_quote, seen_stamp, start_correction, submit_corrected_mark,
  submit_correction, submitted, trip_total, withdraw_claim,
}
import ./main { play }
import ./my_trips
import ./people
import ./review { Question }
import ./submitting

with scenarios

test "of three trips with the same meals that are submitted at once, only one gets in" {
  play(() => {
    firm = company.set_up()
    quotes = [1, 2, 3].map(_ => seen_quote(firm.ann, enter(firm.ann, firm.roadshow())))
    simulate(only: [], () => {
      replies = tasks.map_index(3, i => firm.ann.post_call(Server.submitting.submit(quotes[i])))
      expect replies.map(reply => reply.status()).sorted() == [200, 400, 400]
      expect replies.count(reply => reply.contains("changed_elsewhere")) == 2
    })

    expect firm.ann.send(Server.my_trips.list()).sum(row => row.total) == 150.75
  })
}

test "when a claim is accepted, returned and withdrawn at once, just one of those happens" {
  play(() => {
    firm = company.set_up()
    id = submitted(firm.ann, firm.roadshow())
    asked = Question { slot: feb_meal(1, :lunch), text: "Why?" }
    rivals = [
      (copy firm.pat, Server.review.accept(seen_submission(firm.pat, id)), "accepted"),
      (
        copy firm.admin,
        Server.review.send_back(seen_submission(firm.admin, id), [asked]),
        "returned",
      ),
      (copy firm.ann, Server.submitting.withdraw(seen_stamp(firm.ann, id)), "withdrawn"),
    ]
    first = each(0..3)
    simulate(only: [], () => {
      replies = tasks
        .map_index(3, i => {
          (person, call, outcome) = rivals[(first + i) % 3]
          (person.post_call(call).status(), Text(outcome))
        })
        .sorted()
      ended = firm.ann.send(Server.my_trips.one(id))
      expect replies.map(reply => reply.0) == [200, 400, 400]
      expect ended.status.name == replies[0].1 and ended.events.size == 2
    })
  })
}

test "a second trip that's submitted as the first is questioned doesn't get its meal unanswered" {
  play(() => {
    firm = company.set_up()
    supper = enter(firm.ann, firm.to_oslo("Supper", feb_at(1, 18), feb_at(1, 20)))
    submitting = Server.submitting.submit(seen_quote(firm.ann, supper))
    asked = Question { slot: feb_meal(1, :dinner), text: "Why?" }
    asking = Server.review.send_back(
      seen_submission(firm.pat, submitted(firm.ann, firm.roadshow())),
      [asked],
    )
    rivals = [(copy firm.pat, asking), (copy firm.ann, submitting)]
    simulate(only: [], () => {
      expect tasks.map_index(2, i => rivals[i].0.post_call(rivals[i].1).status()) == [200, 400]
    })
  })
}

test "of a correction and a trip that reach for the same meals at once, only one gets them" {
  play(() => {
    (firm, audit) = accepted_audit()
    start_correction(firm.ann, audit)
    change_to(firm.ann, audit, day_in(firm.oslo, "Audit", day: 3))
    give_reason(firm.ann, audit)
    fair = enter(firm.ann, day_in(firm.oslo, "Fair", day: 3))
    quotes = [seen_quote(firm.ann, audit), seen_quote(firm.ann, fair)]
    first = each(0, 1)
    simulate(only: [], () => {
      replies = tasks.map_index(
        2,
        i => firm.ann.post_call(Server.submitting.submit(quotes[(first + i) % 2])),
      )
      expect replies.map(reply => reply.status()).sorted() == [200, 400]
    })

    expect trip_total(firm.ann, audit) + trip_total(firm.ann, fair) == 85.50
  })
}

test "a correction that's accepted twice and withdrawn at once is paid once, or not at all" {
  play(() => {
    (firm, audit) = accepted_audit()
    submit_corrected_mark(firm.ann, audit, audit_dinner)
    accepting = Server.review.accept(seen_submission(firm.pat, audit))
    rivals = [
      (copy firm.pat, copy accepting),
      (copy firm.admin, accepting),
      (copy firm.ann, Server.submitting.withdraw(seen_stamp(firm.ann, audit))),
    ]
    first = each(0..3)
    simulate(only: [], () => {
      replies = tasks.map_index(
        3,
        i => rivals[(first + i) % 3].0.post_call(rivals[(first + i) % 3].1).status(),
      )
      expect replies.sorted() == [200, 400, 400]
      was_withdrawn = replies[2 - first] == 200
      expect paid_this_month(firm.pat) == if was_withdrawn { [] } else { [-45.50] }
    })
  })
}

test "a late Accept, Correct or Discard doesn't act on a correction that its sender hasn't seen" {
  play(() => {
    (firm, audit) = accepted_audit()
    accepting = Server.review.accept(seen_submission(firm.pat, audit))
    starting = Server.corrections.start(seen_stamp(firm.ann, audit))
    firm.ann.send(starting)
    discarding = Server.corrections.discard(seen_stamp(firm.ann, audit))
    firm.ann.send(discarding)
    expect firm.ann.send(starting) fails e and e.code == "changed_elsewhere"
    submit_corrected_mark(firm.ann, audit, audit_dinner)
    expect firm.pat.send(accepting) fails e and e.code == "changed_elsewhere"
    withdraw_claim(firm.ann, audit)
    expect firm.ann.send(discarding) fails e and e.code == "changed_elsewhere"
  })
}

test "a trip is submitted once, whatever the network does" with test_tabs {
  play(() => {
    firm = company.set_up()
    tab = firm.ann.open_tab("/trips/{enter(firm.ann, firm.roadshow())}")
    tab.set_network(each(:lost_request(1), :lost_reply(1), :repeat(5s)))
    tab.click("Submit for approval")
    wait(45s)
    expect tab.texts(css(".history strong")) == ["Submitted by ann"]
    expect not tab.has_text(css("body"), "Withdraw it first")
  })
}

test "an acceptance is paid once and keeps its meals, through crashes and a restart" {
  set_time_limit(2m)
  play(() => {
    firm = company.set_up()
    accepting =
      Server.review.accept(seen_submission(firm.pat, submitted(firm.ann, firm.roadshow())))
    same_call = firm.pat.with_header("idempotency-key", "first-acceptance")
    _ = simulate(() => same_call.post_call(accepting))
    same_call.send(accepting)
    kill()
    start([])
    expect paid_this_month(firm.pat) == [150.75]
    expect trip_total(firm.ann, enter(firm.ann, firm.roadshow())) == 0
  })
}

test "an approver who is demoted while reading a claim can't accept it" {
  play(() => {
    (firm, (cy, cy_id)) = (company.set_up(), invited("cy", :approver))
    accepting = Server.review.accept(seen_submission(cy, submitted(firm.ann, firm.roadshow())))
    firm.admin.send(Server.people.set_role(cy_id, :traveler))
    expect cy.send(accepting) fails e and e.kind is :forbidden
  })
}

test "the longest trip, with the most stops, can be accepted, corrected and shown" with test_tabs {
  set_time_limit(2m)
  play(() => {
    firm = company.set_up()
    var posting = firm.to_oslo("Posting", feb_at(1, 6), date_at("2027-02-01", 22))
    posting.stops = List.filled_by(100, i => stop(i, firm.oslo, posting.left))
    id = submitted(firm.ann, posting)
    approve(firm.pat, id)
    tab = firm.pat.open_tab("/claims/{id}")
    expect tab.texts(css(".total")) == ["$31,293.00"] and tab.count(css(".day")) == 366

    (posting.left.date.year, posting.returned.date.year) = (2024, 2025)
    posting.left.date.day = 2
    posting.stops = List.filled_by(100, i => stop(i, firm.riga, posting.left))
    submit_correction(firm.ann, id, posting)
    tab.reload()
    expect tab.texts(css(".total, .difference strong")) == ["$14,731.50", "-$16,561.50"]
    expect tab.has_text(css(".changes"), "of 102") and tab.has_text(css(".changes"), "of 2,196")
  })
}
