// Works out what a trip earns. Nothing here reads the store, the clock or who is asking.
import time
import ../share/itinerary { Itinerary }
import ../share/meals { MealHours, Slot }
import ../share/rates { Destination, Rate }
import ../share/statement { Line, Outcome, Statement }
import ./rules/meal_rules { rate_of, was_away }

// All that an allowance depends on. A correction has `kept_rates`, by meal and destination id.
pub data Facts {
  itinerary: Itinerary,
  places: Map<Text, Destination>,  // each stop's destination, by id
  hours: MealHours,
  provided: List<Slot>,
  on_other_trips: Set<Slot>,
  kept_rates: Map<(Slot, Text), Rate> = Map(),
}

pub fn statement_for(facts: Facts) -> Statement {
  claim result.itinerary == facts.itinerary and result.hours == facts.hours
  claim meal_rules.is_complete(result.lines, facts.itinerary, facts.hours)
  claim meal_rules.follows_marks(result.lines, facts.provided)
  claim every line in result.lines { has_right_rate(facts, line) }
  claim every line in result.lines {
    was_away(facts.itinerary, facts.hours, line.slot)
      and (line.outcome is :paid) == is_due(facts, line.slot)
  }

  claim every id, place in facts.places { result.place_names.get(id) == place.name }

  var place_names = Map<Text, Text>()
  for id, place in facts.places { place_names[id] = place.name }
  Statement { itinerary: facts.itinerary, place_names, hours: facts.hours, lines: lay_out(facts) }
}

// Gives a line for each meal that the traveler was away for, in order.
pub fn lay_out(facts: Facts) -> List<Line> {
  // A meal is paid only if the traveler was away, it wasn't provided, and no other trip has it.
  claim every line in result {
    was_away(facts.itinerary, facts.hours, line.slot)
      and (line.outcome is :paid) == is_due(facts, line.slot)
  }

  claim every line in result { (line.outcome is :provided) == facts.provided.has(line.slot) }

  // Nobody is short of a meal, or has one twice.
  claim every slot: Slot {
    if was_away(facts.itinerary, facts.hours, slot) {
      any line in result { line.slot == slot }
    }
  }

  claim every i, a in result {
    every j, b in result { i == j or a.slot != b.slot }
  }

  // The rate is that of the place last reached, for that meal on that date, unless one is kept.
  claim every line in result { has_right_rate(facts, line) }

  slots_away(facts).map(slot => line_for(facts, slot))
}

fn slots_away(facts: Facts) -> List<Slot> {
  claim every slot: Slot {
    result.has(slot) == was_away(facts.itinerary, facts.hours, slot)
  }

  claim are_distinct(result)

  slots_on(facts.itinerary.days()).filter(slot => is_away(facts, slot))
}

pub fn slots_on(days: [time.Date]) -> List<Slot> {
  proved require are_distinct(days)
  claim every slot: Slot { result.has(slot) == days.has(slot.date) }
  claim are_distinct(result)

  var slots = List<Slot>()
  for date in days {
    slots.push(Slot { date, meal: :breakfast })
    slots.push(Slot { date, meal: :lunch })
    slots.push(Slot { date, meal: :dinner })
  }

  slots
}

fn is_away(facts: Facts, slot: Slot) -> Bool {
  claim result == was_away(facts.itinerary, facts.hours, slot)

  facts.itinerary.is_away_at(slot.falls_at(facts.hours))
}

fn line_for(facts: Facts, slot: Slot) -> Line {
  claim result.slot == slot and has_right_rate(facts, result)

  destination_id = facts.itinerary.stop_at(slot.falls_at(facts.hours)).destination_id
  place = facts.places.get(destination_id) else panic("the facts have each stop's destination")
  rate =
    facts.kept_rates.get((slot, destination_id)) else place.rates_on(slot.date).for_meal(slot.meal)
  Line {
    slot,
    destination_id,
    rate,
    outcome: outcome_for(facts.on_other_trips.has(slot), facts.provided.has(slot)),
  }
}

// A mark always shows, or another claim could pay a meal that the traveler has said was free.
table outcome_for(is_on_other_trip: Bool, is_provided: Bool) -> Outcome {
  _     | true  => :provided
  true  | false => :on_other_trip
  false | false => :paid
}

// ## The rules, as the claims state them
// The rest are in rules/meal_rules.stet.

spec fn is_due(facts: Facts, slot: Slot) -> Bool {
  not facts.provided.has(slot) and not facts.on_other_trips.has(slot)
}

spec fn has_right_rate(facts: Facts, line: Line) -> Bool {
  meal_rules.is_at_right_place(facts.itinerary, facts.hours, line)
    and facts.places.get(line.destination_id) is some(place)
    and line.rate
      == (facts.kept_rates.get((line.slot, line.destination_id)) else rate_of(place, line.slot))
}

spec fn are_distinct<T: Equal>(items: [T]) -> Bool {
  every i, a in items {
    every j, b in items { i == j or a != b }
  }
}
