// When a traveler left, where they stayed, and when they returned.
import json { Json }
import time
import ./meals { When }

// These bound the work that one trip can ask of the server.
pub const max_days = 366
pub const max_stops = 100

pub type Purpose = Text
  where not it.is_blank() and it.char_count() <= 100,
    "Say what the trip was for, in up to 100 characters."

// `id` only tells the rows of the itinerary's form apart.
pub data Stop { id: Int, destination_id: Text, arrived: When }

pub data Itinerary { purpose: Purpose, left: When, stops: List<Stop>, returned: When }
  where 1 <= stops.size <= max_stops

pub Itinerary is Json

pub fn Itinerary.days(self) -> List<time.Date> { @left.date.through(@returned.date) }

pub fn Itinerary.has_day(self, day: time.Date) -> Bool {
  @left.date <= day and day <= @returned.date
}

pub fn Itinerary.is_away_at(self, at: When) -> Bool {
  @left.position() <= at.position() < @returned.position()
}

// A stop that's removed and entered again gets a new id, which isn't a change.
pub fn Itinerary.is_same_as(self, other: Itinerary) -> Bool {
  claim result
    == (@purpose == other.purpose
      and @left == other.left
      and @returned == other.returned
      and @stops.size == other.stops.size
      and every i, stop in @stops {
        stop.destination_id == other.stops[i].destination_id
          and stop.arrived == other.stops[i].arrived
      })

  (@purpose, @left, @returned) == (other.purpose, other.left, other.returned)
    and @stops.map(stop => Stop { ..stop, id: 0 })
      == other.stops.map(stop => Stop { ..stop, id: 0 })
}

// The stop last reached. On the way out, that's taken to be the first.
pub fn Itinerary.stop_at(self, at: When) -> Stop {
  @stops.last_where(stop => stop.arrived.position() <= at.position()) else @stops[0]
}
