// What a correction changes, compared with the version before it.
import fields
import locale
import extra/data_table
import ../../share/meals { Slot, When }
import ../../share/statement { Line, Statement }
import ../../src/history { Amendment }
import ./shown_statement { ShownStatement }
import ./wording { in_full }

// For an approver who may ask about the meals, `selected` has those that they've chosen so far.
pub view WhatChanged(
  amendment: Amendment,
  shown: ShownStatement,
  selected: List<Slot>? = none,
  on.toggle: Slot,
) {
  live legs = itinerary_changes(amendment.was, shown.laid_out)
  live meals = meal_changes(amendment.was, shown)

  <section class="card stack changes" aria-label="What changed">
    <h2>"What changed"</h2>
    if not amendment.reason.is_blank() {
      <p class="reason"><strong>"Reason: "</strong>{amendment.reason}</p>
    }
    if @legs.is_empty() and @meals.is_empty() { <p class="muted">"Nothing has changed yet."</p> }
    if not @legs.is_empty() {
      <ChangeTable rows={@legs} heading="Itinerary"/>
    }
    if not @meals.is_empty() {
      <ChangeTable rows={@meals} heading="Meal" selected={selected} on.toggle={on.toggle(value)}/>
    }
  </section>
}

// Each side has what it says, and then where that was, if anywhere.
data Change { name: Text, was: (Text, Text), now: (Text, Text), slot: Slot? = none }

Change is fields.Fields

view ChangeTable(rows: List<Change>, heading: Str, selected: List<Slot>? = none, on.toggle: Slot) {
  live columns = [
    data_table.column("name", heading, sortable: false, cell_class: "wrap"),
    data_table.column("old", "Was", sortable: false, cell_class: "wrap", has_data: false),
    data_table.column("new", "Now", sortable: false, cell_class: "wrap", has_data: false),
  ]
  live table = data_table.table(rows, row => row.name, @columns)

  <data_table.Table table={@table} label="{heading} changes">
    view cell(row, field) {
      if field == "name" {
        <div class="two-lines">
          <span>{row.name}</span>
          if row.slot is some(slot) and selected is some(chosen) {
            <button
              type="button"
              class="link small"
              aria-label="Ask about {wording.slot_name(slot)}"
              aria-pressed={chosen.has(slot)}
              on.click={on.toggle(slot)}
            >
              if chosen.has(slot) { "Selected to ask about" } else { "Ask about it" }
            </button>
          }
        </div>
      } else {
        (said, place) = if field == "old" { row.was } else { row.now }
        <div class="two-lines">
          <span>{said}</span>
          if not place.is_empty() { " " <small>{place}</small> }
        </div>
      }
    }
  </data_table.Table>
  if @table.page_count > 1 {
    <data_table.Footer table={@table} label="{heading} changes"/>
  }
}

fn itinerary_changes(before: Statement, after: Statement) -> List<Change> {
  (was, now) = (before.itinerary, after.itinerary)
  var changes = List<Change>()
  if was.purpose != now.purpose {
    changes.push(Change { name: "Trip", was: (was.purpose, ""), now: (now.purpose, "") })
  }

  if was.left != now.left { changes.push(time_change("Left", was.left, now.left)) }
  for i in 0..max(was.stops.size, now.stops.size) {
    (a, b) = (was.stops.get(i), now.stops.get(i))
    if a?.destination_id != b?.destination_id or a?.arrived != b?.arrived {
      changes.push(Change { name: "Stop {i + 1}", was: stop_in(before, i), now: stop_in(after, i) })
    }
  }

  if was.returned != now.returned {
    changes.push(time_change("Returned", was.returned, now.returned))
  }

  changes
}

fn time_change(name: Str, was: When, now: When) -> Change {
  Change { name, was: (in_full(was), ""), now: (in_full(now), "") }
}

fn stop_in(laid_out: Statement, index: Int) -> (Text, Text) {
  stop = laid_out.itinerary.stops.get(index) else return ("No stop", "")
  (in_full(stop.arrived), laid_out.place_name(stop.destination_id))
}

fn meal_changes(accepted: Statement, after: ShownStatement) -> List<Change> {
  before = ShownStatement { laid_out: accepted, as_of: :submission, currency: after.currency }
  (was, now) = (by_slot(accepted), by_slot(after.laid_out))
  Set.of(was.keys() + now.keys())
    .into_list()
    .filter(slot => was.get(slot) != now.get(slot))
    .sorted_by(slot => slot.position())
    .map(slot => Change {
      name: "{slot.meal.title} on {locale.date(slot.date)}",
      was: meal_in(before, was.get(slot)),
      now: meal_in(after, now.get(slot)),
      slot,
    })
}

fn by_slot(laid_out: Statement) -> Map<Slot, Line> {
  Map.of(laid_out.lines, line => (line.slot, copy line))
}

fn meal_in(shown: ShownStatement, listed: Line?) -> (Text, Text) {
  line = listed else return ("Not away", "")
  (shown.outcome(line), shown.laid_out.place_name(line.destination_id))
}
