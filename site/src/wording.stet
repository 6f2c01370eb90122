// How amounts, dates and meals are shown.
import icons { Icon }
import locale
import time
import ../../share/meals { Meal, Slot, When }
import ../../share/rates { Amount }
import ../../share/status { Status }

// This keeps both decimals in any currency, so that the amounts on a screen add up to its total.
pub fn money(amount: Amount, currency: Str) -> Text { locale.money(amount, currency, decimals: 2) }

pub view MealIcon(meal: Meal) {
  match meal {
    :breakfast => <Icon name={icons.coffee}/>
    :lunch => <Icon name={icons.sandwich}/>
    :dinner => <Icon name={icons.soup}/>
  }
}

pub fn day_name(date: time.Date) -> Text {
  "{locale.date(date, :short_weekday)}, {locale.date(date, :month_and_day)}"
}

pub fn slot_name(slot: Slot) -> Text { "{slot.meal.title} on {day_name(slot.date)}" }

pub fn date_and_time(moment: When) -> Text { "{day_name(moment.date)}, {locale.time(moment.time)}" }

// This has the year, since that may be all that tells two dates apart.
pub fn in_full(at: When) -> Text { "{locale.date(at.date)}, {locale.time(at.time)}" }

pub fn date_range(first: time.Date, last: time.Date) -> Text {
  if first == last { return locale.date(last) }
  start = if first.year == last.year {
    locale.date(first, :month_and_day)
  } else {
    locale.date(first)
  }

  "{start} – {locale.date(last)}"
}

table tone(current: Status) -> Literal {
  :draft or :withdrawn => ""
  :waiting             => "primary"
  :returned            => "warning"
  :accepted            => "success"
}

pub view StatusBadge(current: Status) { <span class="badge {tone(current)}">{current.title}</span> }
