// The settings that hold for the whole organization.
import json { Json }
import ./meals { MealHours }

pub type Currency = Text
  where it.size == 3 and it.bytes.all(letter => letter is 'A'..='Z'),
    "Enter three capital letters, such as USD or EUR."

// `zone` is the time zone of the office's clock, which says what day it is, and whether a trip is
// over.
pub data Policy { hours: MealHours, currency: Currency, zone: Text }

pub Policy is Json

pub const first_policy = Policy { hours: meals.usual_hours, currency: "USD", zone: "UTC" }
