// A trip laid out meal by meal, with a row of three tiles for each day.
import icons { Icon }
import locale
import ../../share/meals { Meal }
import ../../share/statement { Line }
import ./shown_statement { ShownStatement }
import ./wording { MealIcon, slot_name }

// `tile` draws a meal that the traveler was away for, and `under_heading` adds to a column's
// heading.
pub view MealGrid(shown: ShownStatement, tile: view(Line), under_heading: view(Meal)) {
  <div class="meal-grid" role="table" aria-label="Meals">
    <div class="headings" role="row">
      <div class="date" role="columnheader"><span class="sr-only">"Day"</span></div>
      for meal in Meal.all {
        <div class={meal.name} role="columnheader">
          <strong><MealIcon meal={meal}/>{meal.title}</strong>
          <small>{locale.time(shown.laid_out.hours.for_meal(meal))}</small>
          under_heading(meal)
        </div>
      }
      <div class="day-total" role="columnheader"><span class="sr-only">"Day's total"</span></div>
    </div>
    for date in shown.laid_out.itinerary.days() key date.day_number() {
      lines = shown.laid_out.lines.filter(line => line.slot.date == date)
      <div class="day" role="row">
        <div class="date" role="rowheader">
          <small>{locale.date(date, :short_weekday)}</small>
          <strong>{locale.date(date, :month_and_day)}</strong>
        </div>
        for meal in Meal.all {
          <div class={meal.name} role="cell">
            if lines.first_where(it => it.slot.meal == meal) is some(line) {
              tile(line)
            } else {
              <div class="tile at-home"><small>"Not away"</small></div>
            }
          </div>
        }
        <div class="day-total" role="cell">{shown.money(lines.sum(line => line.amount()))}</div>
      </div>
    }
  </div>
  if shown.laid_out.lines.any(line => line.outcome is :on_other_trip) {
    <p class="alert">
      if shown.as_of is :now {
        "Another claim already covers some of these meals, so they aren't paid here. Check the dates of both trips."
      } else {
        "Some of these meals were on another claim when this was submitted, so they aren't paid here."
      }
    </p>
  }
}

// A meal `is_questioned` while a question is open, and `has_thread` if one has ever been asked.
pub view MealTile(
  line: Line,
  shown: ShownStatement,
  is_questioned: Bool = false,
  has_thread: Bool = false,
  ...button,
) {
  live id: HtmlName = "meal-{line.slot.position()}"

  <button
    type="button"
    class="plain tile {line.outcome.name}"
    class.questioned={is_questioned}
    aria-label={slot_name(line.slot)}
    aria-describedby={@id}
    ...
  >
    <span id={@id}>
      <strong>{shown.outcome(line)}</strong>
      " "
      <small>{shown.laid_out.place_name(line.destination_id)}</small>
      if is_questioned or has_thread {
        <span class="flag" role="img" aria-label="Questioned">
          <Icon name={icons.message_circle}/>
        </span>
      }
    </span>
  </button>
}
