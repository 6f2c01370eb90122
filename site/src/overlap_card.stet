// The traveler's other trips that overlap the one on the screen.
import extra/data_table
import ../../src/overlaps { Overlap }
import ./wording { StatusBadge, in_full, money }

// `section` is the first part of the screen's address.
pub view OverlapCard(rows: List<Overlap>, section: Str, currency: Str) {
  live columns = [
    data_table.column("purpose", "Trip", sortable: false, cell_class: "wrap"),
    data_table.column("departure", "Left", sortable: false, has_data: false),
    data_table.column("return", "Returned", sortable: false, has_data: false),
    data_table.column("status", "Status", sortable: false),
    data_table.column("total", "Allowance", sortable: false),
  ]
  live table = data_table.table(rows, row => "{row.id} {row.is_correction}", @columns)

  if not rows.is_empty() {
    <section class="card stack overlaps" aria-label="Overlapping trips">
      <h2>"Overlapping trips"</h2>
      <data_table.Table table={@table} label="Overlapping trips" class="in-pane">
        view cell(row, field) {
          match field {
            "purpose" => <Name row={row} section={section}/>
            "departure" => "{in_full(row.left)}"
            "return" => "{in_full(row.returned)}"
            "status" => <StatusBadge current={row.status}/>
            else => <strong>{money(row.total, currency)}</strong>
          }
        }
      </data_table.Table>
      if @table.page_count > 1 {
        <data_table.Footer table={@table} label="Overlapping trips"/>
      }
    </section>
  }
}

// With no version, a link would open the trip's correction, if it has one.
view Name(row: Overlap, section: Str) {
  <div class="two-lines">
    if row.version is some(number) {
      <a class="row-link" href="/{section}/{row.id}?version={number}">{row.purpose}</a>
    } else {
      <a class="row-link" href="/{section}/{row.id}">{row.purpose}</a>
    }
    if row.is_correction { " " <span class="badge">"Correction"</span> }
  </div>
}
