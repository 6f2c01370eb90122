// A trip laid out meal by meal.
import json { Json }
import ./itinerary { Itinerary }
import ./meals { MealHours, Slot }
import ./rates { Amount, Rate }

pub type Outcome = paid | provided | on_other_trip

// A meal that the traveler was away for. `rate` is what it's worth, whether or not it's paid.
pub data Line { slot: Slot, destination_id: Text, rate: Rate, outcome: Outcome }

pub fn Line.amount(self) -> Amount {
  if @outcome is :paid { @rate } else { 0 }
}

// Whether these lines pay for the meal, or say that it was provided.
pub spec fn accounts_for(lines: [Line], slot: Slot) -> Bool {
  opaque
  any line in lines { line.slot == slot and line.outcome is :paid | :provided }
}

// This has all that's needed to show a trip, so a copy of it outlasts any change to the rates, the
// hours or a destination's name.
pub data Statement {
  itinerary: Itinerary,
  place_names: Map<Text, Text>,  // by destination id
  hours: MealHours,
  lines: List<Line>,
}

pub Statement is Json

pub fn Statement.total(self) -> Amount {
  // A total is the sum of the paid meals' rates, to the cent.
  claim result.units == @lines.filter(line => line.outcome is :paid).sum(line => line.rate.units)

  @lines.sum(line => line.amount())
}

pub fn Statement.line(self, slot: Slot) -> Line? { @lines.first_where(line => line.slot == slot) }

pub fn Statement.place_name(self, destination_id: Str) -> Text {
  @place_names.get(destination_id) else panic("a statement names each of its stops")
}

pub fn Statement.pays_a_meal_of(self, other: Statement) -> Bool {
  claim result == any a in @lines {
    any b in other.lines {
      a.slot == b.slot and a.outcome is :paid and b.outcome is :paid
    }
  }

  paid = Set.of(@lines.filter(line => line.outcome is :paid).map(line => line.slot))
  other.lines.any(line => line.outcome is :paid and paid.has(line.slot))
}

// The first meal that this says was provided, and the other pays.
pub fn Statement.provided_but_paid_by(self, other: Statement) -> Slot? {
  claim (result is not none) == any a in @lines {
    any b in other.lines {
      a.slot == b.slot and a.outcome is :provided and b.outcome is :paid
    }
  }

  provided = Set.of(@lines.filter(line => line.outcome is :provided).map(line => line.slot))
  other.lines.first_where(line => line.outcome is :paid and provided.has(line.slot))?.slot
}

pub fn Statement.route(self) -> Text {
  @itinerary.stops.map(stop => @place_name(stop.destination_id)).join(" → ")
}
