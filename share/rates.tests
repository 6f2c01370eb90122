fn flat(rate: Rate) -> Rates { Rates { breakfast: rate, lunch: rate, dinner: rate } }
fn march(day: Int) -> time.Date { time.Date.of(2027, 3, day) else panic("that's in March") }

test "a change starts on its date, in whatever order the changes were entered" {
  changes: List<RateChange> = [
    RateChange { id: 1, starts: march(20), rates: flat(30) },
    RateChange { id: 2, starts: march(10), rates: flat(20) },
  ]
  oslo = Destination {
    name: "Oslo",
    rates: flat(10),
    changes: each(copy changes, changes.reversed()),
  }

  expect [9, 10, 19, 20, 31].map(day => oslo.rates_on(march(day)).lunch) == [10, 20, 20, 30, 30]
}
