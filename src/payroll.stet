// What's to be paid for the claims and corrections that were accepted in a month. Months go by UTC,
// so that a change of the office's time zone can't move a claim into a second month's payroll.
import csv
import error
import fields
import time { YearMonth }
import server/backend { Now, User }
import server/http { Request, SignedIn }
import server/sheets
import ../share/rates { Amount }
import ../share/statement { Line }
import ./access { Viewer }
import ./account
import ./records { Accepted }
import ./roles { Role }
import ./rules/history_rules
import ./rules/terms { saved_versions }
import ./state { database, State }

// `id` is the trip's, and is its reference. `total` is this version's, less the previous one's.
pub data Payment {
  id: Text,
  version: Int,
  traveler: Text,
  email: Text,
  purpose: Text,
  left: time.Date,
  returned: time.Date,
  accepted_on: time.Date,
  approver: Text,
  total: Amount,
}

pub Payment is fields.Fields

// A month `is_closed` once no more claims can be accepted in it.
pub data Payroll { month: YearMonth, is_closed: Bool, payments: List<Payment> }

// With no month, this gives the present one.
export query for_month(user: User, db: State, now: Now, wanted: YearMonth?) -> Payroll {
  claim succeeds == (user.role >= Role.approver.rank())
  claim if succeeds {
    result.month == (wanted else time.date(now).year_month())
      and is_payroll(result.payments, db, result.month)
  }

  present = time.date(now).year_month()
  month = wanted else present
  Payroll {
    month,
    is_closed: month < present,
    payments: payments_in(db, access.viewer(user), month),
  }
}

// Gives them in the order that they were accepted.
fn payments_in(db: State, who: Viewer, month: YearMonth) -> List<Payment> {
  claim succeeds == (who.rank >= Role.approver.rank())
  claim if succeeds { is_payroll(result, db, month) }

  access.check_is_approver(who)
  due = accepted_in(db, who, month).into_list().sorted()
  prove every row in due { is_due(db, row, month) and db.claims.row(row.1) is not none }
  prove every j in 0..due.size {
    every i in 0..j { due[i] != due[j] }
  }

  prove every id: Text {
    every version: Int {
      if saved_version(db, id, version) is some(kept) {
        due.has((kept.step.at, id, version)) == was_accepted_in(db, id, version, month)
      }
    }
  }

  due.map(((_, id, version)) => payment_for(db, who, id, version))
}

// Gives each version's time of acceptance, its claim's id and its number.
fn accepted_in(db: State, who: Viewer, month: YearMonth) -> Set<(Moment, Text, Int)> {
  claim succeeds or who.rank < Role.approver.rank()
  claim if succeeds {
    every row: (Moment, Text, Int) { result.has(row) == is_due(db, row, month) }
  }

  var found = Set<(Moment, Text, Int)>()
  ids = claims_accepted_in(db, month)
  for done, id in ids {
    invariant every row: (Moment, Text, Int) {
      found.has(row) == (is_due(db, row, month) and ids[..done].has(row.1))
    }

    add_versions(edit found, id, versions_of(db, who, id), month)
  }

  found
}

// The index has each claim under the month of each of its versions.
fn claims_accepted_in(db: State, month: YearMonth) -> List<Text> {
  claim every id in result { db.claims.row(id) is not none }
  claim every id: Text {
    every kept in saved_versions(db, id) {
      if state.month_key(kept.step.at) == (month.year, month.month) { result.has(id) }
    }
  }

  db.claims.all_with_key(it => it.accepted_in, (month.year, month.month)).keys()
}

fn versions_of(db: State, who: Viewer, id: Str) -> List<Accepted> {
  claim succeeds == (who.rank >= Role.approver.rank() and db.claims.row(id) is not none)
  claim if succeeds { identical(result, saved_versions(db, id)) }

  access.claim_to_read(db, who, id).record.versions()
}

fn add_versions(
  edit found: Set<(Moment, Text, Int)>,
  id: Str,
  versions: [Accepted],
  month: YearMonth,
) {
  claim every row: (Moment, Text, Int) {
    found.has(row)
      == ((old found).has(row)
        or (row.1 == id
          and versions.get(row.2 - 1)?.step.at == row.0
          and time.date(row.0).year_month() == month))
  }

  for i, kept in versions {
    if time.date(kept.step.at).year_month() == month { found.add((kept.step.at, id, i + 1)) }
  }
}

fn payment_for(db: State, who: Viewer, id: Str, version: Int) -> Payment {
  claim succeeds == (who.rank >= Role.approver.rank() and db.claims.row(id) is not none)
  claim if succeeds {
    result.id == id and result.version == version and pays_its_version(db, result)
  }

  filed = access.claim_to_read(db, who, id)
  versions = filed.record.versions()
  kept = versions[version - 1]
  paid_before: Amount = if version == 1 { 0 } else { versions[version - 2].statement.total() }
  Payment {
    id,
    version,
    traveler: account.name_of(db, filed.traveler_id),
    email: kept.email,
    purpose: kept.statement.itinerary.purpose,
    left: kept.statement.itinerary.left.date,
    returned: kept.statement.itinerary.returned.date,
    accepted_on: time.date(kept.step.at),
    approver: account.name_of(db, kept.step.by_id),
    total: kept.statement.total() - paid_before,
  }
}

pub fn download(caller: SignedIn<Text>, request: Request, month: YearMonth) -> http.Response {
  database.read(request, db => {
    payments = payments_in(db, access.downloader(caller), month) catch _ {
      fail error.forbidden("Only approvers can download the payroll.")
    }

    var sheet = csv.Writer.for_people(',', [
      :words, :words, :words, :general, :words, :general, :general, :general, :general, :words,
    ])
    sheet.write_row([
      "Traveler", "Email", "Trip", "Accepted on", "Accepted by", "Amount", "Currency",
      "Left on", "Returned on", "Reference", "Version",
    ])
    for paid in payments {
      cells: List<Text> = [
        paid.traveler,
        paid.email,
        paid.purpose,
        "{paid.accepted_on}",
        paid.approver,
        "{paid.total}",
        db.policy.currency,
        "{paid.left}",
        "{paid.returned}",
        paid.id,
        "{paid.version}",
      ]
      sheet.write_row(cells)
    }

    sheets.download("allowances-{month}.csv", sheet)
  })
}

// ## The rules, as the claims state them

// It has each version that was accepted in the month, once, and no other.
spec fn is_payroll(payments: [Payment], db: State, month: YearMonth) -> Bool {
  has_just_those = every id: Text {
    every version: Int {
      was_accepted_in(db, id, version, month)
        == any paid in payments { paid.id == id and paid.version == version }
    }
  }

  has_just_those and every j, paid in payments {
    pays_its_version(db, paid) and every i in 0..j {
      payments[i].id != paid.id or payments[i].version != paid.version
    }
  }
}

spec fn pays_its_version(db: State, paid: Payment) -> Bool {
  opaque
  saved_version(db, paid.id, paid.version) is some(kept)
    and paid.email == kept.email
    and paid.purpose == kept.statement.itinerary.purpose
    and paid.left == kept.statement.itinerary.left.date
    and paid.returned == kept.statement.itinerary.returned.date
    and paid.total.units == row_cents(db, paid.id, paid.version)
}

spec fn row_cents(db: State, id: Str, version: Int) -> Int {
  cents(db, id, version) - cents(db, id, version - 1)
}

// There's no version 0, so that comes to nothing.
spec fn cents(db: State, id: Str, version: Int) -> Int {
  opaque
  if saved_version(db, id, version) is some(kept) { paid_in(kept.statement.lines) } else { 0 }
}

spec fn paid_in(lines: [Line]) -> Int {
  lines.filter(line => line.outcome is :paid).sum(line => line.rate.units)
}

spec fn was_accepted_in(db: State, id: Str, version: Int, month: YearMonth) -> Bool {
  saved_version(db, id, version) is some(kept) and time.date(kept.step.at).year_month() == month
}

spec fn is_due(db: State, row: (Moment, Text, Int), month: YearMonth) -> Bool {
  saved_version(db, row.1, row.2)?.step.at == row.0 and time.date(row.0).year_month() == month
}

spec fn saved_version(db: State, id: Str, version: Int) -> Accepted? {
  try saved_versions(db, id).get(version - 1)
}

// ## What mustn't go wrong
// By `is_payroll`, each version is a row of just one month, for `row_cents`.

// A trip's rows, over all months, add up to its latest version's total.
pub proof fn rows_add_up(db: State, id: Text) {
  spec versions = saved_versions(db, id)
  claim if versions.last() is some(latest) {
    range_list(0, versions.size).sum(i => row_cents(db, id, i + 1))
      == paid_in(latest.statement.lines)
  }

  first_rows_add_up(db, id, versions.size)
}

proof fn first_rows_add_up(db: State, id: Text, count: Int) {
  require count >= 0
  claim range_list(0, count).sum(i => row_cents(db, id, i + 1)) == cents(db, id, count)

  if count > 0 { first_rows_add_up(db, id, count - 1) }
}

// No change to a claim that passes `State.rules` takes a row from its month, or alters its amount.
pub proof fn rows_never_change(
  before: State,
  after: State,
  id: Text,
  version: Int,
  month: YearMonth,
) {
  require history_rules.keeps_versions(before.claims.row(id), after.claims.row(id))
  claim if was_accepted_in(before, id, version, month) {
    was_accepted_in(after, id, version, month)
      and row_cents(after, id, version) == row_cents(before, id, version)
  }
}
