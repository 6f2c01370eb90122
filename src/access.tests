import time { YearMonth }
import server/access_test { Customer }
import server/scenarios { TestClient, anonymous }
import server/two_worlds
import ../share/meals { Slot }
import ../share/rates { Destination, RateChange }
import ../share/status { Status }
import ./answers
import ./corrections
import ./destinations
import ./entry { Entry }
import ./helpers/approvers { approve, question }
import ./helpers/clients { invited, joined, signed_in }
import ./helpers/company
import ./helpers/samples { day_in, feb, feb_meal, oslo }
import ./helpers/travelers {
  answer, change_to, delete_trip, discard_correction, enter, give_reason, mark, seen_stamp,
  start_correction, submitted, withdraw_claim,
}
import ./main { play }
import ./my_trips
import ./payroll
import ./people
import ./review
import ./trips

// This fails if a user can see or change what's another's, or use what's only for staff. It finds
// each export by itself, and what's meant for everyone is listed here.
test "each route keeps users apart" with scenarios {
  set_time_limit(5m)
  access_test.run(play, set_up_users, [
    :shared("/_calls/account/join"),
    :shared("/_calls/reset/*"),
    :shared("/_calls/destinations/list"),
    :shared_input("/_calls/trips/*", "destination_id"),
  ])
}

// The test above lets a `:shared` route send anything. This one plays a scene twice, changing only
// a secret, and fails if any route then sends an outsider something different.
test "only staff can tell what a member's email address is" with scenarios {
  set_time_limit(5m)
  two_worlds.run(play, worlds => {
    (admin, (bo, _)) = (signed_in("admin"), invited("bo"))
    _ = worlds.secretly_either(
      owner: admin,
      outsiders: [bo, anonymous()],
      () => admin.post_call(Server.people.invite("Ann", "ann@example.com", :traveler)),
      () => admin.post_call(Server.people.invite("Ann", "amy@example.com", :traveler)),
    )
    add_trips("bo", bo, admin)
  })
}

test "not even an administrator can tell what's in a trip that hasn't been submitted"
    with scenarios {
  set_time_limit(5m)
  two_worlds.run(play, worlds => {
    (admin, ann) = (signed_in("admin"), joined("ann"))
    place = add_place("ann", admin)
    _ = worlds.secretly_either(
      owner: ann,
      outsiders: [admin],
      () => ann.post_call(Server.trips.add(day_in(place, "Interview", day: 20))),
      () => ann.post_call(Server.trips.add(day_in(place, "Fair", day: 21))),
    )
    use_each_export(admin, place)
  })
}

// Submits a day trip, which has to be on February 20, and has it returned or withdrawn.
fn taken_back(status: Status, traveler: TestClient, admin: TestClient, entered: Entry) -> Text {
  id = submitted(traveler, entered)
  if status is :returned {
    question(admin, id, [feb_meal(20, :lunch), feb_meal(20, :dinner)])
  } else {
    withdraw_claim(traveler, id)
  }

  id
}

test "nobody can tell how a returned or withdrawn trip has been changed, or answered"
    with scenarios {
  set_time_limit(10m)
  two_worlds.run(play, worlds => {
    (admin, ann) = (signed_in("admin"), joined("ann"))
    place = add_place("ann", admin)
    entered = day_in(place, "Visit", day: 20)
    (withdrawn, returned) =
      (taken_back(:withdrawn, ann, admin, entered), taken_back(:returned, ann, admin, entered))
    _ = worlds.secretly_either(
      owner: ann,
      outsiders: [admin],
      () => {
        revise(
          ann,
          [withdrawn, returned],
          calls.Edit.of(entered, day_in(place, "Interview", day: 20)),
          feb_meal(20, :lunch),
        )
        ann.post_call(
          Server.answers.write(returned, feb_meal(20, :lunch), calls.Edit.of("", "It was."))
        )
      },
      () => {
        revise(
          ann,
          [withdrawn, returned],
          calls.Edit.of(entered, day_in(place, "Fair", day: 21)),
          feb_meal(21, :dinner),
        )
        ann.post_call(
          Server.answers.write(returned, feb_meal(20, :dinner), calls.Edit.of("", "I paid."))
        )
      },
    )
    use_each_export(admin, place)
  })
}

test "nobody can tell that a correction has been started, or what's in it" with scenarios {
  set_time_limit(10m)
  two_worlds.run(play, worlds => {
    (admin, ann) = (signed_in("admin"), joined("ann"))
    place = add_place("ann", admin)
    id = submitted(ann, day_in(place, "Visit", day: 20))
    approve(admin, id)
    start_correction(ann, id)
    _ = worlds.secretly_either(
      owner: ann,
      outsiders: [admin],
      () => ann.post_call(Server.corrections.discard(seen_stamp(ann, id))),
      () => {
        change_to(ann, id, day_in(place, "Interview", day: 21))
        ann.post_call(Server.corrections.explain(id, calls.Edit.of("", "It was an interview.")))
      },
    )
    use_each_export(admin, place)
  })
}

fn revise(traveler: TestClient, ids: [Str], change: calls.Edit<Entry>, provided: Slot) {
  for id in ids {
    _ = traveler.send(Server.trips.change(id, change))
    mark(traveler, id, provided)
  }
}

// Deleting adds a step to the claim, which is the one way in for such text besides submitting.
test "deleting a returned trip doesn't show its changes or its answers" with scenarios {
  play(() => {
    firm = company.set_up()
    entered = day_in(firm.oslo, "Visit", day: 20)
    id = taken_back(:returned, firm.ann, firm.admin, entered)
    was = firm.pat.send(Server.review.one(id))
    revise(
      firm.ann,
      [id],
      calls.Edit.of(entered, day_in(firm.riga, "Interview", day: 20)),
      feb_meal(20, :lunch),
    )
    answer(firm.ann, id, feb_meal(20, :dinner), text: "I paid.")
    delete_trip(firm.ann, id)
    kept = firm.pat.send(Server.review.one(id))
    expect kept.statement == was.statement and kept.threads == was.threads
    expect kept.events.map(event => event.total) == [85.50, 85.50, 85.50]
  })
}

// The outsiders make up their own calls from these.
fn use_each_export(admin: TestClient, place: Str) {
  add_trips("bruno", invited("bruno").0, admin)
  entered = day_in(place, "Board", day: 20)
  _ = admin.send(Server.trips.change(enter(admin, entered), calls.Edit.of(entered, entered)))
}

const only_for_approvers = "/_calls/review/* /_calls/queue/* /_calls/payroll/* /payroll/*"

const only_for_admins = """
  /_calls/people/* /_calls/destinations/* /_calls/office/*
  except /_calls/destinations/list /_calls/office/current_policy /_calls/office/today
  """

// This is called for each of two users, on one server. If the test can't make an export work, it
// prints a line to add here, and a release waits for that.
fn set_up_users(name: Str) -> Customer {
  (user, signed_out, admin) = (joined(name), joined("old-{name}"), signed_in("admin"))
  expect signed_out.post("/_calls/sign_out", "").status() == 204
  ((approver, _), (leaver, leaver_id)) =
    (invited("approver-{name}", :approver), invited("left-{name}", :admin))
  add_trips(name, user, admin)
  _ = approver.send(Server.payroll.for_month(YearMonth { year: 2027, month: 3 }))
  expect approver.get("/payroll/2027-03/sheet").status() == 200
  Customer {
    people: [user],
    staff: [copy admin, copy approver],  // They may see every user's data.
    staff_only: [only_for_admins, only_for_approvers],
    refused: [(signed_out, "/_calls/account/me"), (approver, only_for_admins)],
    leavers: [(leaver, admin.new_call(Server.people.set_disabled(leaver_id, true)))],
  }
}

// Every user sees this, so it's told apart by the length of its user's name, and not by that name.
fn add_place(name: Str, admin: TestClient) -> Text {
  amounts = oslo().rates
  changes = [1, 2].map(day => RateChange { id: day, starts: feb(day), rates: amounts })
  place = Destination { name: "Port {name.size}", rates: amounts, changes }
  id = admin.send(Server.destinations.add(place))
  _ = admin.send(Server.destinations.change(id, calls.Edit.of(place, place)))
  id
}

fn add_trips(name: Str, user: TestClient, admin: TestClient) {
  place = add_place(name, admin)
  entered = day_in(place, "Draft of {name}", day: 1)
  id = enter(user, entered)
  _ = user.send(Server.trips.change(id, calls.Edit.of(entered, entered)))
  mark(user, id, feb_meal(1, :lunch))

  dropped = submitted(user, day_in(place, "Mistake of {name}", day: 2))
  withdraw_claim(user, dropped)
  delete_trip(user, dropped)
  _ = submitted(user, day_in(place, "Claim of {name}", day: 3))
  approve(admin, submitted(user, day_in(place, "Accepted for {name}", day: 4)))
  corrected = submitted(user, day_in(place, "Corrected by {name}", day: 6))
  approve(admin, corrected)
  start_correction(user, corrected)
  discard_correction(user, corrected)
  start_correction(user, corrected)
  mark(user, corrected, feb_meal(6, :lunch))
  give_reason(user, corrected, "Hosted, says {name}")
  _ = (user.send(Server.my_trips.one(corrected, 1)), admin.send(Server.review.one(corrected, 1)))
  questioned = submitted(user, day_in(place, "Returned to {name}", day: 5))
  question(admin, questioned, [feb_meal(5, :lunch), feb_meal(5, :dinner)])
  answer(user, questioned, feb_meal(5, :lunch), text: "No, says {name}")
}
