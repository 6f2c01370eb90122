// A date field takes "27" for the year 27, which a reader would then take for 2027.
import calls
import time

pub fn is_short(date: time.Date) -> Bool { date.year < 1000 }

pub fn check_is_full(date: time.Date, field: Str) {
  if is_short(date) {
    fail calls.invalid("Enter all four digits of the year.", field: field)
  }
}
