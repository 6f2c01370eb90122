// Everyone's claims, with a tab for each status.
import avatar { Avatar }
import locale
import extra/data_table { Query }
import widgets/tabs
import ../../share/status { Status }
import ../../src/office
import ../../src/queue { ClaimRow }
import ./shell { Shell }
import ./trip_link { TripLink }
import ./wording { money }

const statuses: List<Status> = [:waiting, :returned, :accepted, :withdrawn]

view ClaimsScreen(
  edit show: Status = :waiting,
  edit search: Text = "",
  edit sort: Text = "",
  edit page: Int = 1,
  edit page_size: Int = 25,
) at "/claims" in Shell {
  live found = await Server.queue.list(@show, Query {
    search: @search,
    sort: @sort,
    page: @page,
    page_size: @page_size,
  })

  live settings = await Server.office.current_policy()
  live query = Query { search: @search, sort: @sort, page: @page, page_size: @page_size }
  live columns = [
    data_table.column("purpose", "Trip", cell_class: "wrap"),
    data_table.column("traveler", "Traveler"),
    data_table.column("left", "Dates"),
    data_table.column("since", if @show is :waiting { "Submitted" } else { @show.title }),
    data_table.column("total", "Allowance"),
  ]
  live table = data_table.table(
    @found.rows,
    row => row.id,
    @columns,
    @query,
    default_sort: @show.usual_order(),
    server_total: @found.total,
    is_loading: @found.query != @query,
    on.query: (@search, @sort, @page, @page_size) =
      (value.search, value.sort, value.page, value.page_size),
  )

  <title>"Claims"</title>
  <h1>"Claims"</h1>
  <tabs.Tabs
    id="statuses"
    aria-label="Status"
    items={statuses}
    selected={@show}
    on.select={(@show, @page) = (value, 1)}
  >
    view label(tab) { {tab.title} }
  </tabs.Tabs>
  <tabs.Panel id="statuses">
    <data_table.DataTable table={@table} label="Claims" empty="There are no {@show.name} claims.">
      view cell(row, field) {
        <Cell row={row} field={field} currency={@settings.currency}/>
      }
    </data_table.DataTable>
  </tabs.Panel>
}

view Cell(row: ClaimRow, field: Str, currency: Str) {
  match field {
    "purpose" => <div class="two-lines">
      <TripLink class="row-link" section={:claims} id={row.id} version={row.version}>
        {row.purpose}
      </TripLink>
      " "<small>{row.route}</small>
      if row.difference is some(difference) {
        " "<span class="badge">"Correction, difference {money(difference, currency)}"</span>
      }
    </div>
    "traveler" => <span class="person">
      <Avatar name={row.traveler} class="wide-only"/>
      <span>{row.traveler}</span>
      if row.is_own { <span class="badge">"You"</span> }
    </span>
    "left" => "{wording.date_range(row.left, row.returned)}"
    "since" => "{locale.moment_date(row.since)}"
    else => <strong>{money(row.total, currency)}</strong>
  }
}
