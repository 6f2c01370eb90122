// What's to be paid for the claims that were accepted in a month. Months go by UTC, so that a
// change of the office's time zone can't move a claim into a second month's payroll.
import csv
import error
import fields
import time { YearMonth }
import server/backend { Now, User }
import server/http { Request, SignedIn }
import server/sheets
import ../share/rates { Amount }
import ./access { Viewer }
import ./account
import ./state { database, State }

pub data Payment {
  key id: Text,
  traveler: Text,
  email: Text,
  purpose: Text,
  accepted_on: time.Date,
  approver: Text,
  total: Amount,
}

pub Payment is fields.Fields

// A month `is_closed` once no more claims can be accepted in it.
pub data Payroll { month: YearMonth, is_closed: Bool, payments: List<Payment> }

// With no month, this gives the present one.
export query for_month(user: User, db: State, now: Now, wanted: YearMonth?) -> Payroll {
  present = time.date(now).year_month()
  month = wanted else present
  Payroll {
    month,
    is_closed: month < present,
    payments: payments_in(db, access.viewer(user), month),
  }
}

fn payments_in(db: State, who: Viewer, month: YearMonth) -> List<Payment> {
  access.check_is_approver(who)
  (start, end) = (month.first_day().start_of_day(), month.last_day().start_of_day() + 24h)
  db.claims.all_by(it => it.accepted).from(start).before(end).keys().map(id => {
    filed = access.claim_to_read(db, who, id)
    Payment {
      id,
      traveler: account.name_of(db, filed.traveler_id),
      email: filed.record.email,
      purpose: filed.record.statement.itinerary.purpose,
      accepted_on: time.date(filed.record.latest.at),
      approver: account.name_of(db, filed.record.latest.by_id),
      total: filed.record.statement.total(),
    }
  })
}

pub fn download(caller: SignedIn<Text>, request: Request, month: YearMonth) -> http.Response {
  database.read(request, db => {
    payments = payments_in(db, access.downloader(caller), month) catch _ {
      fail error.forbidden("Only approvers can download the payroll.")
    }

    var sheet = csv.Writer.for_people(',', [:words, :words, :words, :general, :words])
    sheet.write_row([
      "Traveler", "Email", "Trip", "Accepted on", "Accepted by", "Amount", "Currency",
    ])
    for paid in payments {
      cells: List<Text> = [
        paid.traveler,
        paid.email,
        paid.purpose,
        "{paid.accepted_on}",
        paid.approver,
        "{paid.total}",
        db.policy.currency,
      ]
      sheet.write_row(cells)
    }

    sheets.download("allowances-{month}.csv", sheet)
  })
}
