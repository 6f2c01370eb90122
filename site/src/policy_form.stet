// The dialog in which an administrator sets the meal hours, the currency and the time zone.
import editing { Draft }
import widgets/combobox
import widgets/dialog
import ../../share/policy { Policy }
import ../../src/office
import ./layout { Field }
import ./shortlist { CountLeftOut }

pub view PolicyForm(saved: Policy, on.close) {
  var draft = Draft.of(saved)

  <dialog.AlertDialog aria-label="Meal hours and settings" on.close={on.close()}>
    <form
      edits={edit @draft}
      key={1}
      on.submit={
        await Server.office.set_policy(form)
        on.close()
      }
    >
      <hgroup>
        <h2>"Meal hours and settings"</h2>
        <p>"Claims that have been submitted keep the hours that they had."</p>
      </hgroup>
      <div class="fields wrapping">
        <Field label="Breakfast at" type="time" value={edit @draft.hours.breakfast} required/>
        <Field label="Lunch at" type="time" value={edit @draft.hours.lunch} required/>
        <Field label="Dinner at" type="time" value={edit @draft.hours.dinner} required/>
      </div>
      <label>
        "Currency"
        <input aria-label="Currency" value={edit @draft.currency} required/>
        <small>"Every rate is in this. It's fixed once the first claim is submitted."</small>
      </label>
      <ZoneField chosen={edit @draft.zone}/>
      <footer>
        <button type="button" on.click={on.close()}>"Cancel"</button>
        <button class="primary">"Save"</button>
      </footer>
    </form>
  </dialog.AlertDialog>
}

view ZoneField(edit chosen: Draft<Text>) {
  live names = Server.office.zone_names()
  live typed = @chosen.text()
  live matches = shortlist.find(@names else [], name => name, @typed.replace(" ", "_"), 30)

  <label>
    "Office time zone"
    <CountLeftOut count={@matches.left_out}>
      <combobox.Combobox
        aria-label="Office time zone"
        form-part={edit @chosen}
        text={@typed}
        options={@matches.shown}
        on.input={@chosen.set(value)}
        on.pick={@chosen.set(value)}
      >
        view row(name) { {name} }
      </combobox.Combobox>
    </CountLeftOut>
    <small>"A trip can be submitted once its return has passed on this clock."</small>
  </label>
}
