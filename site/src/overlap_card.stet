// The traveler's other trips that overlap the one on the screen.
import extra/data_table
import ../../src/overlaps { Overlap }
import ./trip_link { Section, TripLink }
import ./wording { StatusBadge, in_full, money }

pub view OverlapCard(rows: List<Overlap>, section: Section, currency: Str) {
  live columns = [
    data_table.column("purpose", "Trip", sortable: false, cell_class: "wrap"),
    data_table.column("departure", "Left", sortable: false, has_data: false),
    data_table.column("return", "Returned", sortable: false, has_data: false),
    data_table.column("status", "Status", sortable: false),
    data_table.column("total", "Allowance", sortable: false),
  ]
  live table = data_table.table(rows, row => "{row.id} {row.is_correction}", @columns)

  if not rows.is_empty() {
    <section class="card stack overlaps" aria-label="Overlapping trips">
      <h2>"Overlapping trips"</h2>
      <data_table.Table table={@table} label="Overlapping trips" class="in-pane">
        view cell(row, field) {
          match field {
            "purpose" => <Name row={row} section={section}/>
            "departure" => "{in_full(row.left)}"
            "return" => "{in_full(row.returned)}"
            "status" => <StatusBadge current={row.status}/>
            else => <strong>{money(row.total, currency)}</strong>
          }
        }
      </data_table.Table>
      if @table.page_count > 1 {
        <data_table.Footer table={@table} label="Overlapping trips"/>
      }
    </section>
  }
}

view Name(row: Overlap, section: Section) {
  <div class="two-lines">
    <TripLink class="row-link" section={section} id={row.id} version={row.version}>
      {row.purpose}
    </TripLink>
    if row.is_correction { " " <span class="badge">"Correction"</span> }
  </div>
}
