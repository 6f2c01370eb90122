// What each traveler is to be paid for a month's accepted claims.
import icons { Icon }
import locale
import time { YearMonth }
import extra/data_table
import ../../src/office
import ../../src/payroll { Payment }
import ./shell { Shell }
import ./trip_link { TripLink }
import ./wording { money }

view PayrollScreen(month: YearMonth? = none) at "/payroll" in Shell {
  live due = await Server.payroll.for_month(month)
  live settings = await Server.office.current_policy()

  <title>"Payroll"</title>
  <header>
    <hgroup>
      <h1>"Payroll for {locale.date(@due.month.first_day(), :month_and_year)}"</h1>
      <p>
        "Each claim or correction is in the month that it was accepted, by UTC. "
        if @due.is_closed {
          "This month is closed."
        } else {
          "This month isn't over, so more may come."
        }
      </p>
    </hgroup>
    <div class="row">
      if @due.month.plus_months(-1) is some(earlier) {
        <a class="button ghost" href="/payroll?month={earlier}">
          <Icon name={icons.chevron_left}/>{locale.month_name(earlier.month)}
        </a>
      }
      if @due.is_closed and @due.month.plus_months(1) is some(later) {
        <a class="button ghost" href="/payroll?month={later}">
          {locale.month_name(later.month)}<Icon name={icons.chevron_right}/>
        </a>
      }
      <a class="button primary" href="/payroll/{@due.month}/sheet" download>
        <Icon name={icons.download}/>"Download CSV"
      </a>
    </div>
  </header>
  <dl class="stats">
    <div>
      <dt>"To pay"</dt><dd>{money(@due.payments.sum(paid => paid.total), @settings.currency)}</dd>
    </div>
    <div><dt>"Claims"</dt><dd>"{@due.payments.size}"</dd></div>
    <div><dt>"Travelers"</dt><dd>"{Set.of(@due.payments.map(paid => paid.email)).size}"</dd></div>
  </dl>
  <Payments payments={@due.payments} currency={@settings.currency}/>
}

// These are grouped by email address, since two people may share a name.
view Payments(payments: List<Payment>, currency: Str) {
  live columns = [
    data_table.column("purpose", "Trip", cell_class: "wrap"),
    data_table.column("traveler", "Traveler"),
    data_table.column("email", "Email", hidden: true),
    data_table.column("accepted_on", "Accepted on"),
    data_table.column("approver", "Accepted by"),
    data_table.column("total", "Amount"),
  ]
  live table =
    data_table.table(payments, paid => "{paid.id}/{paid.version}", @columns, is_paged: false)

  <data_table.GroupedTable
    table={@table}
    label="Payments"
    group_by="email"
    empty="No claims were accepted in this month."
    style.max-height="70vh"
  >
    view cell(paid, field) {
      match field {
        "purpose" => <div class="two-lines">
          <TripLink class="row-link" section={:claims} id={paid.id} version={paid.version}>
            {paid.purpose}
          </TripLink>
          " "
          <small>
            {wording.date_range(paid.left, paid.returned)}
            if paid.version > 1 { ", corrected (version {paid.version})" }
          </small>
        </div>
        "accepted_on" => "{locale.date(paid.accepted_on)}"
        "total" => <span class="amount">{money(paid.total, currency)}</span>
        else => "{@table.cell_text(paid, field)}"
      }
    }
    view subtotal(group, _field) {
      <strong>{money(@table.rows_at(group.positions).sum(paid => paid.total), currency)}</strong>
    }
  </data_table.GroupedTable>
}
