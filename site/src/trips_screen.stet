// The first screen, which lists a traveler's own trips.
import icons { Icon }
import extra/data_table
import ../../src/account
import ../../src/destinations
import ../../src/my_trips { TripRow }
import ../../src/office
import ./shell { Shell }
import ./wording { StatusBadge, money }

view TripsScreen() at "/" in Shell {
  live rows = await Server.my_trips.list()
  live settings = await Server.office.current_policy()
  live me = await Server.account.me()

  <title>"My trips"</title>
  <header>
    <h1>"My trips"</h1>
    <a class="button primary" href="/trips/new"><Icon name={icons.plus}/>"New trip"</a>
  </header>
  if @me.is_admin { <SetUpHint/> }
  if @rows.is_empty() {
    <div class="empty">
      <Icon name={icons.luggage}/>
      <h2>"No trips yet"</h2>
      <p>
        "Say when you left, where you stayed and when you got back. There are no receipts to add up."
      </p>
    </div>
  } else {
    for row in @rows if (row.correction else row.status) is :returned {
      <div class="alert warning row">
        <span>
          if row.correction is not none { "Your correction of " }
          <strong>{row.purpose}</strong>
          " was returned with questions."
        </span>
        <a class="end" href="/trips/{row.id}" aria-label="Answer the questions about {row.purpose}">
          "Answer the questions"
        </a>
      </div>
    }
    <Totals rows={@rows} currency={@settings.currency}/>
    <TripTable rows={@rows} currency={@settings.currency}/>
  }
}

view SetUpHint() {
  live places = Server.destinations.list()

  if @places is some(found) and found.is_empty() {
    <div class="alert primary row">
      <span>"Nobody can enter a trip until there's a destination."</span>
      <a class="end" href="/rates">"Set up the rates"</a>
    </div>
  }
}

view Totals(rows: [TripRow], currency: Str) {
  <dl class="stats">
    <Total
      label="Still to submit"
      rows={rows.filter(row => not row.status.is_standing())}
      currency={currency}
    />
    <Total
      label="Waiting for approval"
      rows={rows.filter(row => row.status is :waiting)}
      currency={currency}
    />
    <Total
      label="Accepted so far"
      rows={rows.filter(row => row.status is :accepted)}
      currency={currency}
    />
  </dl>
}

view Total(label: Str, rows: [TripRow], currency: Str) {
  <div>
    <dt>{label}</dt>
    <dd>{money(rows.sum(row => row.total), currency)}</dd>
    <dd>{rows.size.with_noun("trip", "trips")}</dd>
  </div>
}

view TripTable(rows: List<TripRow>, currency: Str) {
  live columns = [
    data_table.column("purpose", "Trip", cell_class: "wrap", also_shows: ["route"]),
    data_table.column("left", "Dates"),
    data_table.column("status", "Status"),
    data_table.column("total", "Allowance"),
  ]
  live table = data_table.table(rows, row => row.id, @columns, default_sort: "-left")

  <data_table.DataTable table={@table} label="My trips">
    view cell(row, field) {
      match field {
        "purpose" => <div class="two-lines">
          <a class="row-link" href="/trips/{row.id}">{row.purpose}</a>" "<small>{row.route}</small>
        </div>
        "left" => "{wording.date_range(row.left, row.returned)}"
        "status" => <div class="two-lines">
          <StatusBadge current={row.status}/>
          if row.correction is some(current) { " " <small>"Correction: {current.title}"</small> }
        </div>
        else => <strong>{money(row.total, currency)}</strong>
      }
    }
  </data_table.DataTable>
}
