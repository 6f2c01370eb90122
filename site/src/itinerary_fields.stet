// The fields of an itinerary, from leaving home to getting back.
import editing { Draft }
import icons { Icon }
import widgets/combobox { Option }
import ../../share/meals { When }
import ../../src/destinations { Listed }
import ../../src/entry { Entry }
import ./layout { Field }
import ./shortlist { CountLeftOut }

pub view ItineraryFields(edit trip: Draft<Entry>, places: [Listed]) {
  // Most people reach their first stop on the day that they leave.
  fn suggest_first_date() {
    day = @trip.left.date.value() else return
    if @trip.stops.size > 0 and @trip.stops[0].arrived.date.text().is_empty() {
      @trip.stops[0].arrived.date.set(day)
    }
  }

  <Field label="What was the trip for?" value={edit @trip.purpose} required/>
  <ol class="route">
    <li class="home" on.focusout={suggest_first_date()}>
      <div class="leg"><WhenFields verb="Left" moment={edit @trip.left}/></div>
    </li>
    for i, _stop in @trip.stops {
      <li>
        <div class="leg">
          <WhenFields verb="Arrived" suffix=", stop {i + 1}" moment={edit @trip.stops[i].arrived}/>
          <PlaceField
            label="Stop {i + 1}"
            chosen={edit @trip.stops[i].destination_id}
            places={places}
          />
          if @trip.stops.size > 1 {
            <button
              type="button"
              class="ghost icon"
              aria-label="Remove stop {i + 1}"
              on.click={_ = @trip.stops.remove(i)}
            >
              <Icon name={icons.x}/>
            </button>
          }
        </div>
        <button
          type="button"
          class="ghost small"
          aria-label="Add a stop after stop {i + 1}"
          on.click={@trip.stops.insert(i + 1, new_stop())}
        >
          <Icon name={icons.plus}/>"Add a stop"
        </button>
      </li>
    }
    <li class="home">
      <div class="leg"><WhenFields verb="Returned" moment={edit @trip.returned}/></div>
    </li>
  </ol>
  <small class="muted">
    "List each place where you stayed the night, or on a day trip, the place that you went to. If you flew west and landed at an earlier hour than you left, give the hour that you left."
  </small>
}

fn new_stop() -> Draft<entry.StopEntry> {
  var stop = Draft<entry.StopEntry>.blank()
  stop.id.set(Random.below(1 << 50))
  stop
}

view WhenFields(verb: Str, edit moment: Draft<When>, suffix: Str = "") {
  <Field
    label="{verb} on"
    aria-label="{verb} on{suffix}"
    type="date"
    value={edit @moment.date}
    required
  />
  <Field label="At" aria-label="{verb} at{suffix}" type="time" value={edit @moment.time} required/>
}

view PlaceField(label: Str, edit chosen: Draft<Text?>, places: [Listed]) {
  var search = ""
  live in_use = places.filter(listed => not listed.destination.is_retired).map(option_for)
  live offered = shortlist.find(@in_use, option => option.label, @search, 100)

  <div class="place">
    <label>
      {label}
      <CountLeftOut count={@offered.left_out}>
        <combobox.SelectField
          aria-label={label}
          placeholder="Find a destination"
          value={edit @chosen}
          options={@offered.shown}
          saved={places
            .find_where(listed => listed.id == @chosen.text())
            .map(at => option_for(places[at]))}
          mode={:auto_highlight}
          on.search={@search = value}
          required
        />
      </CountLeftOut>
    </label>
  </div>
}

fn option_for(listed: Listed) -> Option {
  Option { value: listed.id, label: listed.destination.name }
}
