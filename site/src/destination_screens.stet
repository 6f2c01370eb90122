// The screens on which an administrator adds a destination, and changes one.
import drafts
import editing { Draft }
import icons { Icon }
import router
import ../../share/rates { Destination, Rates }
import ../../src/account
import ../../src/destinations
import ../../src/office
import ./layout { Field }
import ./shell { Shell }

view NewDestination() at "/rates/new" in Shell {
  live settings = await Server.office.current_policy()
  live me = await Server.account.me()
  var draft = Draft<Destination>.blank()

  <title>"New destination"</title>
  <h1>"New destination"</h1>
  if not @me.is_admin {
    <p class="empty">"Only an administrator can add a destination."</p>
    return
  }
  <form
    class="card long-form"
    edits={edit @draft}
    key={1}
    on.submit={
      _ = await Server.destinations.add(form)
      router.push("/rates")
    }
  >
    <drafts.Autosave name="destination"/>
    <DestinationFields place={edit @draft} currency={@settings.currency}/>
    <Buttons
      on.click={
        form.reset()
        router.push("/rates")
      }
    />
  </form>
}

view EditDestination(id: Text) at "/rates/{id}" in Shell {
  live saved = await Server.destinations.one(id)
  live settings = await Server.office.current_policy()
  var draft = Draft.of(@saved)

  <title>{@saved.name}</title>
  <h1>{@saved.name}</h1>
  <form
    class="card long-form"
    edits={edit @draft}
    key={id}
    on.submit={
      await Server.destinations.change(id, form)
      router.push("/rates")
    }
  >
    <drafts.Autosave name="destination"/>
    <DestinationFields place={edit @draft} currency={@settings.currency}/>
    <label>
      <input type="checkbox" role="switch" checked={edit @draft.is_retired}/>
      "Stop offering it for new trips"
    </label>
    <Buttons
      on.click={
        form.reset()
        router.push("/rates")
      }
    />
  </form>
}

view DestinationFields(edit place: Draft<Destination>, currency: Str) {
  <Field label="Name" value={edit @place.name} required/>
  <h2>
    if @place.changes.is_empty() { "Rates in {currency}" } else { "Earliest rates, in {currency}" }
  </h2>
  <div class="fields"><RateFields amounts={edit @place.rates}/></div>
  <hgroup>
    <h2>"Later rates"</h2>
    <p>
      "A meal gets the rate in force on its date. Submitted claims keep the rates that they had."
    </p>
  </hgroup>
  for i, _change in @place.changes {
    suffix: Text = ", change {i + 1}"
    <div class="form-row">
      <div class="fields wrapping">
        <Field
          label="From"
          aria-label="From{suffix}"
          type="date"
          value={edit @place.changes[i].starts}
          required
        />
        <RateFields amounts={edit @place.changes[i].rates} suffix={suffix}/>
      </div>
      <button
        type="button"
        class="ghost icon"
        aria-label="Remove change {i + 1}"
        on.click={_ = @place.changes.remove(i)}
      >
        <Icon name={icons.x}/>
      </button>
    </div>
  }
  <div>
    <button type="button" on.click={@place.changes.add().id.set(Random.below(1 << 50))}>
      <Icon name={icons.calendar_plus}/>"Change the rates from a date"
    </button>
  </div>
}

view RateFields(edit amounts: Draft<Rates>, suffix: Str = "") {
  <Field
    label="Breakfast"
    aria-label="Breakfast{suffix}"
    inputmode="decimal"
    value={edit @amounts.breakfast}
    required
  />
  <Field
    label="Lunch"
    aria-label="Lunch{suffix}"
    inputmode="decimal"
    value={edit @amounts.lunch}
    required
  />
  <Field
    label="Dinner"
    aria-label="Dinner{suffix}"
    inputmode="decimal"
    value={edit @amounts.dinner}
    required
  />
}

// The attributes go to Cancel, since only a form's own view can reset it.
view Buttons(...button) {
  <footer>
    <button type="button" ...>"Cancel"</button>
    <button class="primary">"Save"</button>
  </footer>
}
