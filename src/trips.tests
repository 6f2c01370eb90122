import server/scenarios
import ./helpers/company { Company }
import ./helpers/samples { audit_dinner, day_in, feb_at, feb_meal, stop }
import ./helpers/travelers { change_to, enter, mark, trip_total }
import ./main { play }
import ./my_trips

with scenarios

test "a provided meal is taken off once, however often it's marked, and can be put back" {
  play(() => {
    firm = company.set_up()
    id = enter(firm.ann, firm.roadshow())
    expect trip_total(firm.ann, id) == 150.75
    for _ in 0..2 {
      firm.ann.send(
        Server.trips.set_provided(id, [feb_meal(1, :dinner), feb_meal(3, :lunch)], true)
      )
    }

    expect trip_total(firm.ann, id) == 93.25
    mark(firm.ann, id, feb_meal(3, :lunch), is_provided: false)
    expect trip_total(firm.ann, id) == 105.25
    expect mark(firm.ann, id, feb_meal(4, :lunch)) fails e
      and e.message.contains("isn't on this trip")
  })
}

test "a meal stays provided when the itinerary changes around it" {
  play(() => {
    firm = company.set_up()
    id = enter(firm.ann, firm.roadshow())
    mark(firm.ann, id, feb_meal(1, :dinner))
    change_to(firm.ann, id, firm.to_oslo("Roadshow", feb_at(1, 6), feb_at(1, 22)))
    expect trip_total(firm.ann, id) == 40
  })
}

test "a mark is dropped when its day leaves the trip" {
  play(() => {
    firm = company.set_up()
    id = enter(firm.ann, firm.roadshow())
    mark(firm.ann, id, feb_meal(3, :lunch))
    shorter = firm.to_oslo("Roadshow", feb_at(1, 6), feb_at(1, 22))
    change_to(firm.ann, id, shorter)
    change_to(firm.ann, id, firm.roadshow())
    expect trip_total(firm.ann, id) == 150.75
  })
}

fn refusal(firm: Company, spoil: fn(edit Entry)) -> Text {
  var entered = firm.roadshow()
  spoil(edit entered)
  _ = enter(firm.ann, entered) catch e { return e.message }
  "accepted"
}

test "an itinerary that can't be right is refused, with the reason" {
  play(() => {
    firm = company.set_up()
    expect refusal(firm, trip => { trip.returned = trip.left })
      == "Your return has to be after you left."
    expect refusal(firm, trip => { trip.stops.clear() }) == "Add the place that you went to."
    expect refusal(firm, trip => { trip.stops[0].destination_id = "atlantis" })
      == "Choose a destination."
    expect refusal(firm, trip => { trip.stops[0].destination_id = none }) == "Choose a destination."
    expect refusal(firm, trip => { trip.stops[0].arrived = feb_at(1, 7, 59) })
      == "Stop 1 is before you left."
    expect refusal(firm, trip => { trip.stops[1].arrived = feb_at(1, 13) })
      == "Stop 2 is before you reached stop 1."
    expect refusal(firm, trip => { trip.stops[1].arrived = feb_at(3, 13, 1) })
      == "Stop 2 is after you returned."
    for days in [365, 366] {
      answer = refusal(firm, trip => {
        trip.returned.date = trip.left.date.plus_days(days) else panic("that's a date")
      })

      expect answer.contains("up to 366 days") == (days == 366)
    }

    expect refusal(firm, trip => {
      trip.stops = List.filled_by(101, i => stop(i, firm.oslo, feb_at(2, 9)))
    }) == "A trip can have up to 100 stops."
  })
}

test "a trip's year has to be written in full" {
  year = each(0, 27, 202, 999, 1000)
  play(() => {
    answer = refusal(company.set_up(), trip => {
      (trip.left.date.year, trip.returned.date.year) = (year, year)
      for edit reached in trip.stops { reached.arrived.date.year = year }
    })

    expect answer == if year < 1000 { "Enter all four digits of the year." } else { "accepted" }
  })
}

test "a retired destination stays on the trips that have it, and can't be added to another" {
  play(() => {
    firm = company.set_up()
    id = enter(firm.ann, firm.roadshow())
    firm.change_destination(firm.riga, place => { place.is_retired = true })
    change_to(firm.ann, id, Entry { ..firm.roadshow(), purpose: "Review" })

    expect refusal(firm, _ => {}) == "Riga is no longer offered. Choose another."
  })
}

test "not even an approver or an administrator can see or change someone else's trip" {
  play(() => {
    firm = company.set_up()
    id = enter(firm.ann, firm.roadshow())
    shorter = Edit.of(firm.roadshow(), Entry { ..firm.roadshow(), returned: feb_at(3, 6) })
    for other in [copy firm.pat, copy firm.admin] {
      expect other.send(Server.my_trips.one(id)) fails e and e.kind is :not_found
      expect other.send(Server.trips.change(id, shorter)) fails e and e.kind is :not_found
      expect mark(other, id, feb_meal(1, :lunch)) fails e and e.kind is :not_found
    }
  })
}

test "a mark outlasts a return that's moved to before its meal, and back" {
  play(() => {
    firm = company.set_up()
    id = enter(firm.ann, firm.audit())
    mark(firm.ann, id, audit_dinner)
    expect trip_total(firm.ann, id) == 40
    for hour in [18, 22] {
      change_to(firm.ann, id, day_in(firm.oslo, "Audit", to: hour))
      expect trip_total(firm.ann, id) == 40
    }

    expect firm.ann.send(Server.my_trips.one(id)).statement.line(audit_dinner)?.outcome == :provided
  })
}
