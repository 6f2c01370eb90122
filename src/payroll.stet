// What's to be paid for the claims that were accepted in a month. Months go by UTC, so that a
// change of the office's time zone can't move a claim into a second month's payroll.
import csv
import error
import fields
import time { YearMonth }
import server/backend { Now, User }
import server/http { Request, SignedIn }
import server/private_rows
import server/sheets
import ../share/rates { Amount }
import ./access { Viewer }
import ./account
import ./records { Claim }
import ./roles { Role }
import ./state { database, State }

pub data Payment {
  key id: Text,
  traveler: Text,
  email: Text,
  purpose: Text,
  accepted_on: time.Date,
  approver: Text,
  total: Amount,
}

pub Payment is fields.Fields

// A month `is_closed` once no more claims can be accepted in it.
pub data Payroll { month: YearMonth, is_closed: Bool, payments: List<Payment> }

// With no month, this gives the present one.
export query for_month(user: User, db: State, now: Now, wanted: YearMonth?) -> Payroll {
  claim succeeds == (user.role >= Role.approver.rank())
  claim if succeeds {
    result.month == (wanted else time.date(now).year_month())
      and is_payroll(result.payments, db, result.month)
  }

  present = time.date(now).year_month()
  month = wanted else present
  Payroll {
    month,
    is_closed: month < present,
    payments: payments_in(db, access.viewer(user), month),
  }
}

fn payments_in(db: State, who: Viewer, month: YearMonth) -> List<Payment> {
  claim succeeds == (who.rank >= Role.approver.rank())
  claim if succeeds { is_payroll(result, db, month) }

  access.check_is_approver(who)
  accepted_in(db, month).into_list().map(id => payment_for(db, who, id))
}

fn accepted_in(db: State, month: YearMonth) -> Set<Text> {
  claim every id: Text { result.has(id) == was_accepted_in(db, id, month) }

  (start, end) = bounds(month)
  Set.of(accepted_between(db, start, end))
}

fn accepted_between(db: State, start: Moment, end: Moment) -> List<Text> {
  claim every id in result {
    any at: Moment { is_indexed_at(db, id, at) and start <= at and at < end }
  }

  claim every id: Text {
    every at: Moment {
      if is_indexed_at(db, id, at) and start <= at and at < end { result.has(id) }
    }
  }

  // The index has each accepted claim under the moment of its acceptance, and nothing else.
  claim every id: Text {
    every at: Moment { is_indexed_at(db, id, at) == (accepted_at(db, id) == at) }
  }

  claim every id: Text {
    if accepted_at(db, id) is some(at) { is_indexed_at(db, id, at) }
  }

  db.claims.all_by(it => it.accepted).from(start).before(end).keys()
}

// Gives the month's first moment, and the next month's.
fn bounds(month: YearMonth) -> (Moment, Moment) {
  claim every at: Moment { (result.0 <= at and at < result.1) == is_in(at, month) }

  (month.first_day().start_of_day(), month.last_day().start_of_day() + 24h)
}

fn payment_for(db: State, who: Viewer, id: Str) -> Payment {
  claim succeeds == (who.rank >= Role.approver.rank() and db.claims.row(id) is not none)
  claim if succeeds { result.id == id and pays_its_claim(db, result) }

  filed = access.claim_to_read(db, who, id)
  Payment {
    id,
    traveler: account.name_of(db, filed.traveler_id),
    email: filed.record.email,
    purpose: filed.record.statement.itinerary.purpose,
    accepted_on: time.date(filed.record.latest.at),
    approver: account.name_of(db, filed.record.latest.by_id),
    total: filed.record.statement.total(),
  }
}

pub fn download(caller: SignedIn<Text>, request: Request, month: YearMonth) -> http.Response {
  database.read(request, db => {
    payments = payments_in(db, access.downloader(caller), month) catch _ {
      fail error.forbidden("Only approvers can download the payroll.")
    }

    var sheet = csv.Writer.for_people(',', [:words, :words, :words, :general, :words])
    sheet.write_row([
      "Traveler", "Email", "Trip", "Accepted on", "Accepted by", "Amount", "Currency",
    ])
    for paid in payments {
      cells: List<Text> = [
        paid.traveler,
        paid.email,
        paid.purpose,
        "{paid.accepted_on}",
        paid.approver,
        "{paid.total}",
        db.policy.currency,
      ]
      sheet.write_row(cells)
    }

    sheets.download("allowances-{month}.csv", sheet)
  })
}

// ## The rules, as the claims state them

// It has each claim that was accepted in the month, once, and no other.
spec fn is_payroll(payments: [Payment], db: State, month: YearMonth) -> Bool {
  has_just_those = every id: Text {
    was_accepted_in(db, id, month) == any paid in payments { paid.id == id }
  }

  has_just_those and every j, paid in payments {
    pays_its_claim(db, paid) and every i in 0..j { payments[i].id != paid.id }
  }
}

spec fn pays_its_claim(db: State, paid: Payment) -> Bool {
  saved_claim(db, paid.id) is some(filed)
    and paid.email == filed.email
    and paid.total == filed.statement.total()
}

spec fn was_accepted_in(db: State, id: Str, month: YearMonth) -> Bool {
  opaque
  accepted_at(db, id) is some(at) and is_in(at, month)
}

spec fn accepted_at(db: State, id: Str) -> Moment? {
  opaque
  filed = try saved_claim(db, id)
  if filed.status() is :accepted { filed.latest.at } else { none }
}

spec fn is_indexed_at(db: State, id: Text, at: Moment) -> Bool {
  db.claims.rows_with(it => it.accepted, at).has(id)
}

// A moment that's outside the calendar's years, 0 to 9999, is in no month.
spec fn is_in(at: Moment, month: YearMonth) -> Bool {
  opaque
  time.min_millis * 1000 <= at.micros() < (time.max_millis + 1) * 1000
    and time.date(at).year_month() == month
}

spec fn saved_claim(db: State, id: Str) -> Claim? {
  stored = try db.claims.row(id)
  try stored.read(private_rows.read_as(stored.owner))
}
