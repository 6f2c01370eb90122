// What a meal is worth at each destination.
import fields
import icons { Icon }
import locale
import time
import extra/data_table
import ../../share/meals { Meal, MealHours }
import ../../share/rates { Amount }
import ../../src/account
import ../../src/destinations { Listed }
import ../../src/office
import ./policy_form { PolicyForm }
import ./shell { Shell }
import ./wording { MealIcon, money }

data RateRow {
  id: Text,
  name: Text,
  breakfast: Amount,
  lunch: Amount,
  dinner: Amount,
  full_day: Amount,
  is_retired: Bool,
  next_change: time.Date?,
}

RateRow is fields.Fields

fn row_for(listed: Listed, today: time.Date) -> RateRow {
  current = listed.destination.rates_on(today)
  RateRow {
    id: listed.id,
    name: listed.destination.name,
    breakfast: current.breakfast,
    lunch: current.lunch,
    dinner: current.dinner,
    full_day: current.full_day(),
    is_retired: listed.destination.is_retired,
    next_change: listed.destination.next_change(today),
  }
}

view RatesScreen() at "/rates" in Shell {
  live places = await Server.destinations.list()
  live settings = await Server.office.current_policy()
  live me = await Server.account.me()
  live today = await Server.office.today()
  var is_setting_policy = false
  live rows = @places.map(listed => row_for(listed, @today))
  live columns = [
    data_table.column("name", "Destination"),
    data_table.column("breakfast", "Breakfast"),
    data_table.column("lunch", "Lunch"),
    data_table.column("dinner", "Dinner"),
    data_table.column("full_day", "Full day"),
  ]
  live table = data_table.table(@rows, row => row.id, @columns, default_sort: "name")

  <title>"Rates"</title>
  <header>
    <hgroup>
      <h1>"Rates"</h1>
      <p>
        "A meal is paid if you were away at its hour, at the rate of the place you last reached."
      </p>
    </hgroup>
    if @me.is_admin {
      <button on.click={@is_setting_policy = true}>"Hours and settings"</button>
      <a class="button primary" href="/rates/new"><Icon name={icons.plus}/>"Add a destination"</a>
    }
  </header>
  if @is_setting_policy {
    <PolicyForm saved={@settings} on.close={@is_setting_policy = false}/>
  }
  <Hours hours={@settings.hours}/>
  <data_table.DataTable table={@table} label="Rates" empty="There are no destinations yet.">
    view cell(row, field) {
      match field {
        "name" => <NameCell row={row} may_edit={@me.is_admin}/>
        "breakfast" => "{money(row.breakfast, @settings.currency)}"
        "lunch" => "{money(row.lunch, @settings.currency)}"
        "dinner" => "{money(row.dinner, @settings.currency)}"
        else => <strong>{money(row.full_day, @settings.currency)}</strong>
      }
    }
  </data_table.DataTable>
}

view Hours(hours: MealHours) {
  <dl class="stats">
    for meal in Meal.all {
      <div>
        <dt><MealIcon meal={meal}/>"{meal.title} falls at"</dt>
        <dd>{locale.time(hours.for_meal(meal))}</dd>
      </div>
    }
  </dl>
}

view NameCell(row: RateRow, may_edit: Bool) {
  <span class="row">
    if may_edit {
      <a class="row-link" href="/rates/{row.id}">{row.name}</a>
    } else {
      <span>{row.name}</span>
    }
    if row.is_retired {
      <span class="badge">"Retired"</span>
    } else if row.next_change is some(day) {
      <span class="badge primary">"New rates from {locale.date(day)}"</span>
    }
  </span>
}
