// A traveler's changes to their own trips.
import calls { Edit }
import server/backend { Tx }
import server/private_rows { Private }
import ../share/meals { Slot }
import ./access
import ./entry { Entry }
import ./quotas
import ./records { Trip }
import ./state { State }

export mutation add(edit db: State, edit tx: Tx, entered: Entry) -> Text {
  id = tx.new_id()
  db.trips.insert(id, Private(tx.user_id, Trip { itinerary: entered.checked(db) }))
  if quotas.count_unaccepted(db, tx.user_id) > quotas.max_unaccepted {
    fail calls.invalid(
      "You already have {quotas.max_unaccepted} trips that haven't been accepted. Delete a draft, or wait for an approver."
    )
  }

  id
}

export mutation change(edit db: State, edit tx: Tx, id: Text, edited: Edit<Entry>) -> Entry {
  var trip = access.editable_trip(db, access.writer(tx), id)
  route = edited.over(Entry(trip.itinerary)).checked(db, trip.itinerary.stops)
  trip.provided.retain(slot => route.has_day(slot.date))
  trip.itinerary = route
  save(edit db, tx, id, trip)
  Entry(route)
}

// This takes the new value and not a toggle, so a screen that's out of date still says what it
// means.
export mutation set_provided(
  edit db: State,
  edit tx: Tx,
  id: Text,
  slots: List<Slot>,
  is_provided: Bool,
) {
  var trip = access.editable_trip(db, access.writer(tx), id)
  if not slots.all(slot => trip.itinerary.has_day(slot.date)) {
    fail calls.invalid("That meal isn't on this trip. Its dates may have changed.")
  }

  chosen = Set.of(slots)
  trip.provided.retain(slot => not chosen.has(slot))
  if is_provided {
    for slot in chosen { trip.provided.push(slot) }
  }

  save(edit db, tx, id, trip)
}

pub fn save(edit db: State, tx: Tx, id: Str, trip: Trip) {
  db.trips.put(id, Private(tx.user_id, Trip { ..trip, revision: trip.revision + 1 }))
}
