// What a traveler does in a scene, from a screen that's up to date.
import calls { Edit, Seen }
import server/scenarios { TestClient }
import ../../share/meals { Slot }
import ../../share/rates { Amount }
import ../answers
import ../corrections
import ../entry { Entry }
import ../my_trips
import ../stamps { Quote, Stamp }
import ../submitting
import ../trips

// ## What their screen has

pub fn trip_total(traveler: TestClient, id: Str) -> Amount {
  traveler.send(Server.my_trips.one(id)).statement.total()
}

// What Withdraw, Delete, Correct and Discard send.
pub fn seen_stamp(traveler: TestClient, id: Str) -> Seen<Stamp> {
  Seen.of(traveler.send(Server.my_trips.one(id)).quote.version)
}

// What Submit sends.
pub fn seen_quote(traveler: TestClient, id: Str) -> Seen<Quote> {
  Seen.of(traveler.send(Server.my_trips.one(id)).quote)
}

// ## Editing

// Saves a draft, and returns its id.
pub fn enter(traveler: TestClient, entered: Entry) -> Text {
  traveler.send(Server.trips.add(entered))
}

pub fn change_to(traveler: TestClient, id: Str, entered: Entry) {
  was = traveler.send(Server.my_trips.one(id)).entered
  _ = traveler.send(Server.trips.change(id, Edit.of(was, entered)))
}

pub fn mark(traveler: TestClient, id: Str, slot: Slot, is_provided: Bool = true) {
  traveler.send(Server.trips.set_provided(id, [slot], is_provided))
}

// This is the first answer about the meal since the trip was last submitted.
pub fn answer(traveler: TestClient, id: Str, slot: Slot, text: Str = "I paid for it.") {
  _ = traveler.send(Server.answers.write(id, slot, Edit.of("", text)))
}

pub fn delete_trip(traveler: TestClient, id: Str) {
  traveler.send(Server.submitting.delete(seen_stamp(traveler, id)))
}

// ## Submitting

pub fn send_in(traveler: TestClient, id: Str) {
  traveler.send(Server.submitting.submit(seen_quote(traveler, id)))
}

// Enters a trip, submits it, and returns its id.
pub fn submitted(traveler: TestClient, entered: Entry) -> Text {
  id = enter(traveler, entered)
  send_in(traveler, id)
  id
}

// Submitting the trip is refused, with a message that has these words.
pub fn expect_refused(traveler: TestClient, id: Str, words: Str) {
  expect send_in(traveler, id) fails e and e.message.contains(words)
}

pub fn withdraw_claim(traveler: TestClient, id: Str) {
  traveler.send(Server.submitting.withdraw(seen_stamp(traveler, id)))
}

// ## Correcting

pub fn start_correction(traveler: TestClient, id: Str) {
  traveler.send(Server.corrections.start(seen_stamp(traveler, id)))
}

pub fn give_reason(traveler: TestClient, id: Str, reason: Str = "My mistake.") {
  _ = traveler.send(Server.corrections.explain(id, Edit.of("", reason)))
}

pub fn discard_correction(traveler: TestClient, id: Str) {
  traveler.send(Server.corrections.discard(seen_stamp(traveler, id)))
}

// Starts and submits a correction that has this itinerary.
pub fn submit_correction(traveler: TestClient, id: Str, entered: Entry) {
  start_correction(traveler, id)
  change_to(traveler, id, entered)
  give_reason(traveler, id)
  send_in(traveler, id)
}

// Starts and submits a correction that only marks this meal, or clears its mark.
pub fn submit_corrected_mark(traveler: TestClient, id: Str, slot: Slot, is_provided: Bool = true) {
  start_correction(traveler, id)
  mark(traveler, id, slot, is_provided: is_provided)
  give_reason(traveler, id)
  send_in(traveler, id)
}
