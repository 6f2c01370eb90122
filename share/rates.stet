// Destinations, and what a meal is worth in each.
import json { Json }
import ./meals { Meal }

// Every amount is in the organization's one currency.
pub type Amount = Decimal(2)

pub type Rate = Amount where 0 <= it <= 10_000_000, "Enter an amount from 0 to 10,000,000."

pub data Rates { breakfast: Rate, lunch: Rate, dinner: Rate }

pub fn Rates.for_meal(self, meal: Meal) -> Rate {
  match meal {
    :breakfast => @breakfast
    :lunch => @lunch
    :dinner => @dinner
  }
}

pub fn Rates.full_day(self) -> Amount { @breakfast + @lunch + @dinner }

pub type PlaceName = Text
  where not it.is_blank() and it.char_count() <= 60, "Enter a name of up to 60 characters."

pub data Destination { name: PlaceName, rates: Rates }

// Everyone may see all of a destination, and an administrator may set all of it.
pub Destination is Json
