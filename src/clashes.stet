// Finds a meal that one of a traveler's trips pays while another marks it as provided. "Here" is
// the trip that they want to submit.
import ../share/meals { Slot }
import ../share/statement { Line, Statement }
import ./access { Viewer }
import ./pricing
import ./records { Claim, Trip }
import ./rules/terms { has_mark_on, pays_provided_meal }
import ./state { State }

// What the other trip says about the meal.
pub type Elsewhere =
  | paid_by_accepted_claim
  | paid_by_waiting_claim
  | marked_on_trip
  | marked_on_correction

// `other_trip` is that trip's name.
pub data Clash { slot: Slot, other_trip: Text, elsewhere: Elsewhere }

pub fn Clash.advice(self) -> Text {
  marked: Text = "{@slot.meal.title} on {@slot.date} is marked as provided"
  match @elsewhere {
    :paid_by_accepted_claim => "{marked}, but your claim for {@other_trip} pays it. Correct {@other_trip} and wait for that to be accepted, or clear the mark here."
    :paid_by_waiting_claim => "{marked}, but your claim for {@other_trip} pays it. Withdraw that one and mark it there too, or clear the mark here."
    :marked_on_trip => "{marked} on {@other_trip}. Mark it here too, or clear the mark there."
    :marked_on_correction =>
      "{marked} on your correction of {@other_trip}. Mark it here too, or clear the mark there."
  }
}

pub fn marked_here_paid_elsewhere(db: State, who: Viewer, id: Str, laid_out: Statement) -> Clash? {
  claim (result is not none) == any other_id: Text {
    other_id != id and pays_provided_meal(db.claims.row(other_id), who.id, laid_out)
  }

  for other_id in db.claims.all_with_key(it => it.traveler, who.id).keys() {
    if other_id == id { continue }
    filed = access.own_claim(db, who, other_id) else continue
    if filed.accepted() is some(accepted)
        and laid_out.provided_but_paid_by(accepted) is some(slot) {
      other_trip = accepted.itinerary.purpose
      return Clash { slot, other_trip, elsewhere: :paid_by_accepted_claim }
    }

    if filed.status() is :waiting and laid_out.provided_but_paid_by(filed.statement) is some(slot) {
      other_trip = filed.statement.itinerary.purpose
      return Clash { slot, other_trip, elsewhere: :paid_by_waiting_claim }
    }
  }

  none
}

// This looks at the trips that can be edited, since a meal that any other marks is already taken.
pub fn paid_here_marked_elsewhere(db: State, who: Viewer, id: Str, lines: [Line]) -> Clash? {
  claim (result is not none)
    == any other_id: Text { other_id != id and has_mark_on(db, other_id, who.id, lines) }

  paid = Set.of(lines.filter(line => line.outcome is :paid).map(line => line.slot))
  prove every slot: Slot { paid.has(slot) == terms.pays(lines, slot) }
  ids = access.trip_ids(db, who)
  for done, other_id in ids {
    invariant every i in 0..done { ids[i] == id or not has_mark_on(db, ids[i], who.id, lines) }

    if other_id == id { continue }
    stored = db.trips.get(other_id) else continue
    other = access.own(who, stored) else panic("the index has only their own trips")
    if not other.provided.any(slot => paid.has(slot)) { continue }
    if mark_among(db, other, access.own_claim(db, who, other_id), paid) is some(clash) {
      prove has_mark_on(db, other_id, who.id, lines)
      return clash
    }
  }

  none
}

fn mark_among(db: State, trip: Trip, filed: Claim?, meals: Set<Slot>) -> Clash? {
  if trip.status(filed).is_standing() { return none }
  hours = pricing.hours_for(db, filed?.accepted())
  slot = try trip.provided.first_where(
    it => meals.has(it) and trip.itinerary.is_away_at(it.falls_at(hours))
  )
  is_correction = trip.open_correction(filed) is not none
  Clash {
    slot,
    other_trip: trip.itinerary.purpose,
    elsewhere: if is_correction { :marked_on_correction } else { :marked_on_trip },
  }
}
