// The screens on which a traveler enters a trip, and changes its itinerary.
import drafts
import editing { Draft }
import router
import ../../src/destinations
import ../../src/entry { Entry }
import ../../src/my_trips
import ../../src/trips
import ./itinerary_fields { ItineraryFields }
import ./shell { Shell }

view NewTrip() at "/trips/new" in Shell {
  live places = await Server.destinations.list()
  var draft = Draft<Entry>.blank().preset((edit new) => new.stops.add().id.set(1))

  <title>"New trip"</title>
  <Heading title="New trip"/>
  if @places.all(listed => listed.destination.is_retired) {
    <p class="empty">
      "There's nowhere to go yet. An administrator has to add a destination first."
    </p>
  } else {
    <form
      class="card long-form"
      edits={edit @draft}
      key={1}
      on.submit={
        id = await Server.trips.add(form)
        router.push("/trips/{id}")
      }
    >
      <drafts.Autosave name="itinerary"/>
      <ItineraryFields trip={edit @draft} places={@places}/>
      <footer>
        <button
          type="button"
          on.click={
            form.reset()
            router.push("/")
          }
        >
          "Cancel"
        </button>
        <button class="primary">"Lay out the meals"</button>
      </footer>
    </form>
  }
}

view EditTrip(id: Text) at "/trips/{id}/edit" in Shell {
  live saved = await Server.my_trips.one(id)
  live places = await Server.destinations.list()
  var draft = Draft.of(@saved.entered)

  <title>"Change the itinerary"</title>
  <Heading title="Change the itinerary"/>
  if @saved.status.is_standing() {
    <p class="alert warning long-form">"This trip has been submitted, so it's locked."</p>
  }
  <form
    class="card long-form"
    edits={edit @draft}
    key={id}
    on.submit={
      await Server.trips.change(id, form)
      router.push("/trips/{id}")
    }
  >
    <drafts.Autosave name="itinerary"/>
    <ItineraryFields trip={edit @draft} places={@places}/>
    if @saved.statement.lines.any(line => line.outcome is :provided) {
      <p class="muted">
        "Provided meals go by date. If you move the trip to other days, mark them again."
      </p>
    }
    <footer>
      <button
        type="button"
        on.click={
          form.reset()
          router.push("/trips/{id}")
        }
      >
        "Cancel"
      </button>
      <button class="primary">"Save"</button>
    </footer>
  </form>
}

view Heading(title: Str) {
  <hgroup>
    <h1>{title}</h1>
    <p>"Give each time as the clock showed it where you were."</p>
  </hgroup>
}
