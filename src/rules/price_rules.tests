// These break each rule on purpose, and check which rule objects.
import server/private_rows { Private }
import ../../share/itinerary { Stop }
import ../../share/rates { Destination, Rate, RateChange, Rates }
import ../../share/statement { Line, Statement }
import ../helpers/samples { feb, feb_at, feb_meal, riga }
import ../helpers/saved_rows {
  day_trip, force_submit, move_to, objection, objection_from, objection_to_correction,
  spoil_statement, state_with_oslo, two_day_trip,
}
import ../records { Trip }

const rule_on_copies = "a claim has its own trip's itinerary and marks, and the saved meal hours"

// Ann submits her returned claim again, with this edit.
fn objection_to_statement(spoil: fn(edit Statement)) -> Text? {
  objection(:returned, "ann", :traveler, db => {
    move_to(edit db, :waiting, "ann")
    spoil_statement(edit db, spoil)
  })
}

test "a claim can't have a meal that was provided, or that the traveler was home for" {
  var home_early = day_trip(1)
  home_early.itinerary.returned = feb_at(1, 18)
  trip = each(home_early, Trip { ..day_trip(1), provided: [feb_meal(1, :lunch)] })
  expect objection(:withdrawn, "ann", :traveler, db => {
    force_submit(edit db, "2", day_trip(1))
    db.trips.put("2", Private("ann", trip))
  }) == rule_on_copies
}

test "a claim has its own trip's itinerary and marks, and the saved meal hours" {
  expect objection_to_statement(_ => {}) is none
  expect objection_to_statement(shown => { shown.itinerary.left = feb_at(1, 7, 30) })
    == rule_on_copies
  expect objection_to_statement(shown => { shown.hours.lunch = feb_at(1, 13).time })
    == rule_on_copies
  expect objection_to_statement(shown => { shown.lines[0].outcome = :provided }) == rule_on_copies
}

test "nobody claims for someone else's trip" {
  var before = state_with_oslo()
  before.trips.insert("1", Private("bo", day_trip(1)))
  expect objection_from(before, "ann", :admin, db => {
    force_submit(edit db, "1", day_trip(1))
    db.trips.put("1", Private("bo", day_trip(1)))
  }) == rule_on_copies
}

test "a claim can't hide a mark by putting its meal down to another trip" {
  expect objection(:waiting, "ann", :traveler, db => {
    force_submit(edit db, "2", day_trip(1), [feb_meal(1, :lunch), feb_meal(1, :dinner)])
    db.trips.put("2", Private("ann", Trip { ..day_trip(1), provided: [feb_meal(1, :lunch)] }))
  }) == rule_on_copies
}

test "a claim can't list a meal twice, leave one out, or list one from outside its trip" {
  rule = "a claim lists each meal of its trip once"
  which = each(0, 1)
  expect objection_to_statement(shown => shown.lines.push(shown.lines[which])) == rule
  expect objection_to_statement(shown => { _ = shown.lines.remove(which) }) == rule
  expect objection_to_statement(shown => { shown.lines[which] = shown.lines[1 - which] }) == rule
  at_home = Line {
    slot: feb_meal(1, :breakfast),
    destination_id: "oslo",
    rate: 15,
    outcome: :on_other_trip,
  }

  expect objection_to_statement(shown => shown.lines.push(at_home)) == rule
  expect objection_to_statement(shown => shown.lines.push(Line { ..at_home, outcome: :paid }))
    == rule
}

test "a claim can't be for a year that was typed short" {
  var trip = day_trip(1)
  (trip.itinerary.left.date.year, trip.itinerary.returned.date.year) = (27, 27)
  expect objection(:accepted, "ann", :traveler, db => force_submit(edit db, "2", trip))
    == "a claim's trip starts in a four-digit year"
}

const rule_on_rates = "a meal has the saved rate of the place last reached"

test "a claim can't have a rate or a place's name other than the saved one" {
  rate: Rate = each(24.99, 25.01, 45.50)
  expect objection_to_statement(shown => { shown.lines[0].rate = rate }) == rule_on_rates
  expect objection_to_statement(shown => { shown.place_names["oslo"] = "Riga" }) == rule_on_rates
}

test "a meal can't have the rate of a place that was left, or one from another date" {
  var before = state_with_oslo(), trip = day_trip(1)
  changes: List<RateChange> = [
    RateChange { id: 1, starts: feb(2), rates: Rates { ..riga().rates, dinner: 40 } },
    RateChange { id: 2, starts: feb(1), rates: Rates { ..riga().rates, dinner: 30 } },
  ]
  before.destinations.insert("riga", Destination { ..riga(), changes })
  trip.itinerary.stops = [
    trip.itinerary.stops[0],
    Stop { id: 2, destination_id: "riga", arrived: feb_at(1, 19) },
  ]
  dinner: (Str, Rate) = each(("riga", 30), ("oslo", 45.50), ("riga", 20.25), ("riga", 40))
  broken = objection_from(before, "ann", :traveler, db => {
    force_submit(edit db, "1", trip)
    spoil_statement(edit db, shown => {
      shown.lines[1].destination_id = dinner.0
      shown.lines[1].rate = dinner.1
    })
  })

  expect if dinner.1 == 30 { broken is none } else { broken == rule_on_rates }
}

test "a correction keeps its hours, and the rate of each meal that stays at its destination" {
  expect objection_to_correction(two_day_trip(), shown => {
    expect shown.lines.map(line => line.rate) == [25, 45.50, 15, 30]
  }) is none

  expect objection_to_correction(two_day_trip(), shown => { shown.lines[0].rate = 30 })
    == rule_on_rates
  expect objection_to_correction(two_day_trip(), shown => { shown.lines[3].rate = 25 })
    == rule_on_rates
  expect objection_to_correction(two_day_trip(), shown => {
    shown.hours.lunch = feb_at(1, 13).time
  }) == rule_on_copies

  var moved = day_trip(1)
  moved.itinerary.stops[0].destination_id = "riga"
  expect objection_to_correction(moved, _ => {}) is none
  expect objection_to_correction(moved, shown => { shown.lines[0].rate = 25 }) == rule_on_rates
}
