// Destinations, and what a meal is worth in each.
import json { Json }
import time
import ./meals { Meal }

// Every amount is in the organization's one currency.
pub type Amount = Decimal(2)

pub type Rate = Amount where 0 <= it <= 10_000_000, "Enter an amount from 0 to 10,000,000."

pub data Rates { breakfast: Rate, lunch: Rate, dinner: Rate }

pub fn Rates.for_meal(self, meal: Meal) -> Rate {
  match meal {
    :breakfast => @breakfast
    :lunch => @lunch
    :dinner => @dinner
  }
}

pub fn Rates.full_day(self) -> Amount { @breakfast + @lunch + @dinner }

pub type PlaceName = Text
  where not it.is_blank() and it.char_count() <= 60, "Enter a name of up to 60 characters."

pub data RateChange { key id: Int, starts: time.Date, rates: Rates }

// `rates` hold until the earliest of `changes`, which may be in any order. A destination that's
// retired can't be added to a trip, but still prices those that have it.
pub data Destination {
  name: PlaceName,
  rates: Rates,
  changes: List<RateChange> = [],
  is_retired: Bool = false,
}

// Everyone may see all of a destination, and an administrator may set all of it.
pub Destination is Json

pub fn Destination.rates_on(self, day: time.Date) -> Rates {
  // The rates are those of the latest change that has started, or the first ones if none has.
  claim if every change in @changes { day < change.starts } {
    result == @rates
  } else {
    any latest in @changes {
      result == latest.rates
        and latest.starts <= day
        and every other in @changes { other.starts <= latest.starts or day < other.starts }
    }
  }

  @changes.filter(change => change.starts <= day).max_by(change => change.starts)?.rates else @rates
}

pub fn Destination.next_change(self, today: time.Date) -> time.Date? {
  @changes.map(change => change.starts).filter(starts => starts > today).min()
}
