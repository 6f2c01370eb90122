// What a meal is worth at each destination.
import fields
import locale
import extra/data_table
import ../../share/rates { Amount }
import ../../src/destinations { Listed }
import ./shell { Shell }

data RateRow {
  id: Text,
  name: Text,
  breakfast: Amount,
  lunch: Amount,
  dinner: Amount,
  full_day: Amount,
}

RateRow is fields.Fields

fn row_for(listed: Listed) -> RateRow {
  current = listed.destination.rates
  RateRow {
    id: listed.id,
    name: listed.destination.name,
    breakfast: current.breakfast,
    lunch: current.lunch,
    dinner: current.dinner,
    full_day: current.full_day(),
  }
}

view RatesScreen() at "/" in Shell {
  live places = await Server.destinations.list()
  live rows = @places.map(row_for)
  live columns = [
    data_table.column("name", "Destination"),
    data_table.column("breakfast", "Breakfast"),
    data_table.column("lunch", "Lunch"),
    data_table.column("dinner", "Dinner"),
    data_table.column("full_day", "Full day"),
  ]
  live table = data_table.table(@rows, row => row.id, @columns, default_sort: "name")

  <title>"Rates"</title>
  <h1>"Rates"</h1>
  <data_table.DataTable table={@table} label="Rates" empty="There are no destinations yet.">
    view cell(row, field) {
      match field {
        "name" => "{row.name}"
        "breakfast" => "{locale.money(row.breakfast, "USD")}"
        "lunch" => "{locale.money(row.lunch, "USD")}"
        "dinner" => "{locale.money(row.dinner, "USD")}"
        else => <strong>{locale.money(row.full_day, "USD")}</strong>
      }
    }
  </data_table.DataTable>
}
