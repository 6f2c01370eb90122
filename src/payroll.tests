import calls { Seen }
import test_tabs { css }
import server/saved_state { fake_tx }
import server/scenarios { anonymous, checkpoint, move_clock }
import ./helpers/approvers { approve, sheet_rows }
import ./helpers/company { Company }
import ./helpers/samples { feb_at, feb_meal }
import ./helpers/saved_rows {
  day_trip, first_claim, force_correction, force_submit, state_with_oslo,
}
import ./helpers/travelers { submitted }
import ./main { play }
import ./my_trips
import ./records { Trip }
import ./review { Submission }
import ./roles { Role }

with scenarios

// Ann has two accepted claims and one that's waiting, and Pat has one that's accepted.
fn busy_month() -> Company {
  firm = company.set_up()
  approve(firm.pat, submitted(firm.ann, firm.roadshow()))
  approve(firm.admin, submitted(firm.pat, firm.to_oslo("=Board", feb_at(5, 18), feb_at(5, 22))))
  approve(firm.pat, submitted(firm.ann, firm.to_oslo("Visit", feb_at(9, 6), feb_at(9, 14))))
  _ = submitted(firm.ann, firm.to_oslo("Fair", feb_at(13, 9), feb_at(13, 14)))
  firm
}

test "the payroll adds up each person's claims in the month that they were accepted"
    with test_tabs {
  set_time_limit(2m)
  play(() => {
    tab = busy_month().pat.open_tab("/payroll")
    expect tab.is_visible("Payroll for March 2027")
    expect tab.texts(css(".stats dd")) == ["$236.25", "3", "2"]
    expect tab.texts(css("tbody strong, .amount"))
      == ["$190.75", "$150.75", "$40.00", "$45.50", "$45.50"]
    expect tab.attribute("Download CSV", "href") == "/payroll/2027-03/sheet"
    tab.click("February")
    expect tab.is_visible("Payroll for February 2027")
      and tab.texts(css(".stats dd")) == ["$0.00", "0", "0"]
    tab.visit("/payroll?month=2027-04")
    expect tab.is_visible("No claims were accepted in this month.")
  })
}

test "the sheet has the same claims, runs no formula, and is only for approvers" {
  play(() => {
    firm = busy_month()
    (anns, pats) = (firm.ann.send(Server.my_trips.list()), firm.pat.send(Server.my_trips.list()))
    expect firm.pat.get("/payroll/2027-03/sheet").body.contains(
      "Traveler,Email,Trip,Accepted on,Accepted by,Amount,Currency,Left on,Returned on,Reference,Version\r\n"
    )
    expect sheet_rows(firm.pat, "2027-03") == [
      "ann,ann@example.com,Roadshow,2027-03-01,pat,150.75,USD,2026-02-01,2026-02-03,{anns[0].id},1",
      "pat,pat@example.com,'=Board,2027-03-01,Admin,45.50,USD,2026-02-05,2026-02-05,{pats[0].id},1",
      "ann,ann@example.com,Visit,2027-03-01,pat,40.00,USD,2026-02-09,2026-02-09,{anns[1].id},1",
    ]
    expect firm.ann.get("/payroll/2027-03/sheet").status() == 403
    expect anonymous().get("/payroll/2027-03/sheet").status() == 401
    expect firm.ann.send(Server.payroll.for_month(none)) fails e and e.kind is :forbidden
  })
}

fn moment(text: Str) -> Moment { time.parse(text) else panic("that's a time") }
fn month_named(text: Str) -> YearMonth { YearMonth.parse(text) else panic("that's a month") }

// A scene's requests take time to arrive, so this calls the mutation itself to get an exact moment.
fn accept_at(edit db: State, now: Moment) {
  var tx = fake_tx("pat", now, Role.approver.rank())
  steps = first_claim(db).history().size
  review.accept(edit db, edit tx, Seen.of(Submission { id: "1", steps }))
}

fn with_acceptance(now: Moment, zone: Str) -> State {
  var db = state_with_oslo()
  db.policy.zone = zone
  force_submit(edit db, "1", day_trip(1))
  accept_at(edit db, now)
  db
}

test "a claim accepted at a month's last moment, or the next one's first, is on one payroll" {
  (ending, next) = each(
    ("2027-02", "2027-03"),
    ("2027-03", "2027-04"),
    ("2027-04", "2027-05"),
    ("2027-12", "2028-01"),
    ("2028-02", "2028-03"),
  )

  midnight = moment("{next}-01T00:00:00Z")
  (now, expected) = each((midnight - 0.001ms, ending), (midnight, next))
  db = with_acceptance(now, each("UTC", "Pacific/Kiritimati", "Pacific/Pago_Pago"))
  pat = access.writer(fake_tx("pat", now, Role.approver.rank()))
  months = month_named("2027-01").through(month_named("2028-04"))
    + [month_named("0000-01"), month_named("9999-12")]
  paid =
    months.flat_map(month => payments_in(db, pat, month).map(payment => (month, payment.total)))
  expect paid == [(month_named(expected), 70.50)]
}

// Adds a version for a day trip, which is accepted at that moment.
fn accept_correction(edit db: State, trip: Trip, now: Moment) {
  force_correction(edit db, trip)
  accept_at(edit db, now)
}

test "each version is a row for its difference, even in one moment or after the clock goes back" {
  (march, april) = (moment("2027-03-31T09:00:00Z"), moment("2027-04-01T09:00:00Z"))
  var db = with_acceptance(march, "UTC")
  accept_correction(edit db, Trip { ..day_trip(2), provided: [feb_meal(2, :dinner)] }, april)
  accept_correction(edit db, Trip { ..day_trip(3), provided: [feb_meal(3, :dinner)] }, april)
  accept_correction(edit db, Trip { ..day_trip(4), provided: [feb_meal(4, :lunch)] }, march - 1h)
  pat = access.writer(fake_tx("pat", april, Role.approver.rank()))
  rows = ["2027-03", "2027-04", "2027-05"].map(month => {
    payments_in(db, pat, month_named(month)).map(paid => (paid.version, paid.left.day, paid.total))
  })

  expect rows[0] == [(4, 4, 20.50), (1, 1, 70.50)]
  expect rows[1] == [(2, 2, -45.50), (3, 3, 0)] and rows[2].is_empty()
}

fn set_clock(text: Str) {
  move_clock(Duration.from_ms(moment(text).ms() - checkpoint().at))
}

test "a month closes at midnight UTC, wherever the office is or moves to" {
  (home, later) =
    each(("Pacific/Kiritimati", "Pacific/Pago_Pago"), ("Pacific/Pago_Pago", "Pacific/Kiritimati"))
  play(() => {
    set_clock("2027-03-31T23:00:00Z")
    (firm, march) = (company.set_up(), month_named("2027-03"))
    firm.change_policy(it => { it.zone = home })
    roadshow = submitted(firm.ann, firm.roadshow())
    visit = submitted(firm.ann, firm.to_oslo("Visit", feb_at(9, 6), feb_at(9, 14)))

    set_clock("2027-03-31T23:59:58Z")
    approve(firm.pat, roadshow)
    closing = firm.pat.send(Server.payroll.for_month(none))
    expect closing.month == march and not closing.is_closed

    set_clock("2027-04-01T00:00:00Z")
    approve(firm.pat, visit)
    firm.change_policy(it => { it.zone = later })
    (closed, opened) = (
      firm.pat.send(Server.payroll.for_month(march)),
      firm.pat.send(Server.payroll.for_month(none)),
    )
    expect closed.is_closed and closed.payments == closing.payments
    expect opened.month == month_named("2027-04") and not opened.is_closed
    expect closed.payments.map(paid => paid.total) == [150.75]
    expect opened.payments.map(paid => paid.total) == [40]
    expect sheet_rows(firm.pat, "2027-03") == [
      "ann,ann@example.com,Roadshow,2027-03-31,pat,150.75,USD,2026-02-01,2026-02-03,{roadshow},1",
    ]
    expect sheet_rows(firm.pat, "2027-04")
      == ["ann,ann@example.com,Visit,2027-04-01,pat,40.00,USD,2026-02-09,2026-02-09,{visit},1"]
  })
}
