// The dates, destinations and itineraries that tests are written in. Trips are in February 2026,
// which began on a Sunday. That's well before a scene starts, so they can be submitted.
import random
import time
import ../../share/meals { Meal, Slot, When, clock_time }
import ../../share/rates { Destination, Rates }
import ../entry { Entry, StopEntry }

pub fn feb(day: Int) -> time.Date { time.Date.of(2026, 2, day) else panic("that's in February") }

pub fn feb_at(day: Int, hour: Int, minute: Int = 0) -> When {
  When { date: feb(day), time: clock_time(hour, minute) }
}

pub fn feb_meal(day: Int, meal: Meal) -> Slot { Slot { date: feb(day), meal } }

// Most tests of marks and questions are about this meal, which is $45.50 of Audit's $85.50.
pub const audit_dinner = feb_meal(2, :dinner)

// For the few tests that need another month, as in `date_at("2027-02-28", 8)`.
pub fn date_at(date: Str, hour: Int) -> When {
  When { date: time.Date.parse(date) else panic("that's a date"), time: clock_time(hour, 0) }
}

// No two rates are alike, so an amount shows which place and which meal it's for.
pub fn oslo() -> Destination {
  Destination { name: "Oslo", rates: Rates { breakfast: 15, lunch: 25, dinner: 45.50 } }
}

pub fn riga() -> Destination {
  Destination { name: "Riga", rates: Rates { breakfast: 8, lunch: 12, dinner: 20.25 } }
}

pub fn stop(id: Int, destination_id: Str, arrived: When) -> StopEntry {
  StopEntry { id, destination_id, arrived }
}

// A trip with one stop, which is reached on leaving.
pub fn trip_to(place: Str, purpose: Str, left: When, returned: When) -> Entry {
  Entry { purpose, left, stops: [stop(1, place, left)], returned }
}

// At its usual hours, this has all three meals. That's $85.50 in Oslo, and $40.25 in Riga.
pub fn day_in(place: Str, purpose: Str, day: Int = 2, from: Int = 6, to: Int = 22) -> Entry {
  trip_to(place, purpose, feb_at(day, from), feb_at(day, to))
}

pub fn pick<T: Copy>(edit dice: random.Rng, choices: [T]) -> T { choices[dice.below(choices.size)] }
