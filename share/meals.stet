// The three meals of a day, and the hours at which they fall.
import time

pub table Meal | title: Str {
  breakfast    | "Breakfast"
  lunch        | "Lunch"
  dinner       | "Dinner"
}

// A screen shows no seconds, so they mustn't decide whether a meal is paid.
pub type ClockTime = time.TimeOfDay where it.second == 0 and it.ms == 0, "Leave out the seconds."

pub data MealHours { breakfast: ClockTime, lunch: ClockTime, dinner: ClockTime }
  where breakfast < lunch and lunch < dinner,
    "Breakfast has to come before lunch, and lunch before dinner."

pub fn MealHours.for_meal(self, meal: Meal) -> ClockTime {
  match meal {
    :breakfast => @breakfast
    :lunch => @lunch
    :dinner => @dinner
  }
}

pub fn clock_time(hour: time.Hour, minute: time.MinuteOrSecond) -> ClockTime {
  time.TimeOfDay { hour, minute, second: 0, ms: 0 }
}

pub const usual_hours = MealHours {
  breakfast: clock_time(7, 0),
  lunch: clock_time(12, 30),
  dinner: clock_time(19, 0),
}
