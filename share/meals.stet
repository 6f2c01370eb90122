// The three meals of a day, and the hours at which they fall.
import json { Json }
import time

pub table Meal | title: Str {
  breakfast    | "Breakfast"
  lunch        | "Lunch"
  dinner       | "Dinner"
}

// A screen shows no seconds, so they mustn't decide whether a meal is paid.
pub type ClockTime = time.TimeOfDay where it.second == 0 and it.ms == 0, "Leave out the seconds."

pub data MealHours { breakfast: ClockTime, lunch: ClockTime, dinner: ClockTime }
  where breakfast < lunch and lunch < dinner,
    "Breakfast has to come before lunch, and lunch before dinner."

pub fn MealHours.for_meal(self, meal: Meal) -> ClockTime {
  match meal {
    :breakfast => @breakfast
    :lunch => @lunch
    :dinner => @dinner
  }
}

pub fn clock_time(hour: time.Hour, minute: time.MinuteOrSecond) -> ClockTime {
  time.TimeOfDay { hour, minute, second: 0, ms: 0 }
}

pub const usual_hours = MealHours {
  breakfast: clock_time(7, 0),
  lunch: clock_time(12, 30),
  dinner: clock_time(19, 0),
}

// A date and a time, as the clock showed them wherever the traveler was.
pub data When { date: time.Date, time: ClockTime }

// A number that's greater for a later date or time.
pub fn When.position(self) -> Int { @date.day_number() * 1440 + @time.hour * 60 + @time.minute }

// One particular meal, such as lunch on March 2. A person has each of these once.
pub data Slot { date: time.Date, meal: Meal }

pub Slot is Json

pub fn Slot.falls_at(self, hours: MealHours) -> When {
  When { date: @date, time: hours.for_meal(@meal) }
}

// A number that's greater for a later meal.
pub fn Slot.position(self) -> Int { @date.day_number() * 3 + Int(@meal) }
