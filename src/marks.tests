// A meal that one trip shows as provided isn't paid on another, whatever the first one's status.
import test_tabs { css }
import server/scenarios
import ../share/meals { clock_time }
import ../share/status { Status }
import ./helpers/approvers { approve, question }
import ./helpers/clients { joined }
import ./helpers/company { Company }
import ./helpers/samples { audit_dinner, feb_at, feb_meal }
import ./helpers/travelers {
  answer, change_to, delete_trip, discard_correction, enter, give_reason, mark, seen_quote, send_in,
  start_correction, submitted, trip_total, withdraw_claim,
}
import ./main { play }
import ./my_trips
import ./review
import ./submitting

with scenarios

// A draft of Ann's, which has its dinner marked as provided.
fn hosted_audit(firm: Company) -> Text {
  id = enter(firm.ann, firm.audit())
  mark(firm.ann, id, audit_dinner)
  id
}

const marked_on_audit =
  "Dinner on 2026-02-02 is marked as provided on Audit. Mark it here too, or clear the mark there."

test "a dinner that was provided isn't paid elsewhere when its claim is returned over lunch"
    with test_tabs {
  set_time_limit(2m)
  play(() => {
    firm = company.set_up()
    audit = hosted_audit(firm)
    send_in(firm.ann, audit)
    id = enter(firm.ann, firm.evening())
    expect trip_total(firm.ann, audit) == 40 and trip_total(firm.ann, id) == 15
    question(firm.pat, audit, [feb_meal(2, :lunch)])
    expect send_in(firm.ann, id) fails e and e.message == marked_on_audit

    tab = firm.ann.open_tab("/trips/{id}")
    expect tab.texts(css(".total")) == ["$60.50"]
    expect tab.is_visible(marked_on_audit) and tab.is_disabled("Submit for approval")
    tab.click("Dinner on Mon, Feb 2")
    tab.click("Submit for approval")
    expect tab.texts(css(".history .number")) == ["$15.00"]
    answer(firm.ann, audit, feb_meal(2, :lunch))
    send_in(firm.ann, audit)
    expect trip_total(firm.ann, audit) == 40
  })
}

type Remedy = clear_the_mark | delete_the_trip | return_before_dinner

test "a mark on a draft or a withdrawn trip holds up its own traveler, for as long as it's shown" {
  set_time_limit(2m)
  (was_submitted, remedy) = (each(false, true), each(Remedy.all))
  play(() => {
    (firm, bo) = (company.set_up(), joined("bo"))
    (id, audit) = (enter(firm.ann, firm.evening()), hosted_audit(firm))
    if was_submitted {
      send_in(firm.ann, audit)
      withdraw_claim(firm.ann, audit)
    }

    expect send_in(firm.ann, id) fails e and e.message == marked_on_audit
    expect trip_total(bo, submitted(bo, firm.evening())) == 60.50
    match remedy {
      :clear_the_mark => mark(firm.ann, audit, audit_dinner, is_provided: false)
      :delete_the_trip => delete_trip(firm.ann, audit)
      :return_before_dinner =>
        change_to(firm.ann, audit, firm.to_oslo("Audit", feb_at(2, 6), feb_at(2, 18)))
    }

    send_in(firm.ann, id)
    expect trip_total(firm.ann, id) == 60.50
  })
}

test "a later mark leaves a submitted claim alone, and holds up its correction" {
  play(() => {
    firm = company.set_up()
    id = submitted(firm.ann, firm.evening())
    before = firm.pat.send(Server.review.one(id))
    _ = hosted_audit(firm)
    expect firm.pat.send(Server.review.one(id)) == before
    expect firm.ann.send(Server.my_trips.one(id)).obstacle is none
    approve(firm.pat, id)
    expect trip_total(firm.ann, id) == 60.50

    start_correction(firm.ann, id)
    change_to(firm.ann, id, firm.to_oslo("Evening", feb_at(2, 18), feb_at(3, 13)))
    give_reason(firm.ann, id)
    expect trip_total(firm.ann, id) == 85.50
    expect send_in(firm.ann, id) fails e and e.message == marked_on_audit
    mark(firm.ann, id, audit_dinner)
    send_in(firm.ann, id)
    expect trip_total(firm.ann, id) == 40
  })
}

test "a correction's mark counts while it's open, by the hours that the correction has" {
  set_time_limit(2m)
  status = each(Status.draft, Status.returned, Status.withdrawn)
  play(() => {
    firm = company.set_up()
    audit = submitted(firm.ann, firm.to_oslo("Audit", feb_at(2, 6), feb_at(2, 17)))
    approve(firm.pat, audit)
    start_correction(firm.ann, audit)
    change_to(firm.ann, audit, firm.audit())
    mark(firm.ann, audit, audit_dinner)
    give_reason(firm.ann, audit)
    if status is not :draft { send_in(firm.ann, audit) }
    if status is :returned { question(firm.pat, audit, [feb_meal(2, :lunch)]) }
    if status is :withdrawn { withdraw_claim(firm.ann, audit) }
    firm.change_policy(it => { it.hours.dinner = clock_time(23, 0) })  // after Audit's return

    id = enter(firm.ann, firm.evening())
    expect send_in(firm.ann, id) fails e
      and e.message.contains(
        "Dinner on 2026-02-02 is marked as provided on your correction of Audit."
      )
    discard_correction(firm.ann, audit)
    send_in(firm.ann, id)
    expect trip_total(firm.ann, id) == 60.50
  })
}

test "a mark that a new meal hour has taken off its screen holds nothing up" {
  play(() => {
    firm = company.set_up()
    _ = hosted_audit(firm)
    firm.change_policy(it => { it.hours.dinner = clock_time(23, 0) })  // after Audit's return
    expect trip_total(firm.ann, submitted(firm.ann, firm.evening())) == 60.50
  })
}

test "a screen that was opened before the mark was made can't submit its meal" {
  play(() => {
    firm = company.set_up()
    seen = seen_quote(firm.ann, enter(firm.ann, firm.evening()))
    _ = hosted_audit(firm)
    expect firm.ann.send(Server.submitting.submit(seen)) fails e and e.message == marked_on_audit
  })
}
