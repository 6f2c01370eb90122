// What a meal is worth at each destination.
import fields
import locale
import extra/data_table
import ../../share/meals { Meal, MealHours }
import ../../src/account
import ../../src/office
import ../../share/rates { Amount }
import ../../src/destinations { Listed }
import ./policy_form { PolicyForm }
import ./shell { Shell }
import ./wording { MealIcon, money }

data RateRow {
  id: Text,
  name: Text,
  breakfast: Amount,
  lunch: Amount,
  dinner: Amount,
  full_day: Amount,
}

RateRow is fields.Fields

fn row_for(listed: Listed) -> RateRow {
  current = listed.destination.rates
  RateRow {
    id: listed.id,
    name: listed.destination.name,
    breakfast: current.breakfast,
    lunch: current.lunch,
    dinner: current.dinner,
    full_day: current.full_day(),
  }
}

view RatesScreen() at "/" in Shell {
  live places = await Server.destinations.list()
  live settings = await Server.office.current_policy()
  live me = await Server.account.me()
  var is_setting_policy = false
  live rows = @places.map(row_for)
  live columns = [
    data_table.column("name", "Destination"),
    data_table.column("breakfast", "Breakfast"),
    data_table.column("lunch", "Lunch"),
    data_table.column("dinner", "Dinner"),
    data_table.column("full_day", "Full day"),
  ]
  live table = data_table.table(@rows, row => row.id, @columns, default_sort: "name")

  <title>"Rates"</title>
  <header>
    <hgroup>
      <h1>"Rates"</h1>
      <p>
        "A meal is paid if you were away at its hour, at the rate of the place you last reached."
      </p>
    </hgroup>
    if @me.is_admin {
      <button on.click={@is_setting_policy = true}>"Hours and settings"</button>
    }
  </header>
  if @is_setting_policy {
    <PolicyForm saved={@settings} on.close={@is_setting_policy = false}/>
  }
  <Hours hours={@settings.hours}/>
  <data_table.DataTable table={@table} label="Rates" empty="There are no destinations yet.">
    view cell(row, field) {
      match field {
        "name" => "{row.name}"
        "breakfast" => "{money(row.breakfast, @settings.currency)}"
        "lunch" => "{money(row.lunch, @settings.currency)}"
        "dinner" => "{money(row.dinner, @settings.currency)}"
        else => <strong>{money(row.full_day, @settings.currency)}</strong>
      }
    }
  </data_table.DataTable>
}

view Hours(hours: MealHours) {
  <dl class="stats">
    for meal in Meal.all {
      <div>
        <dt><MealIcon meal={meal}/>"{meal.title} falls at"</dt>
        <dd>{locale.time(hours.for_meal(meal))}</dd>
      </div>
    }
  </dl>
}
