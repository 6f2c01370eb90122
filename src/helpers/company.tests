// The company in which most scenes are set, and the trips that they keep coming back to. A scene
// starts on Monday, March 1, 2027.
import calls { Edit }
import server/scenarios { TestClient }
import ../../share/meals { When }
import ../../share/policy { Policy }
import ../../share/rates { Destination }
import ../destinations
import ../entry { Entry }
import ../office
import ./clients { invited, joined, signed_in }
import ./samples { day_in, feb_at, stop, trip_to }

// Ann is a traveler and Pat is an approver. `oslo` and `riga` are destinations' ids.
pub data Company { admin: TestClient, ann: TestClient, pat: TestClient, oslo: Text, riga: Text }

pub fn set_up() -> Company {
  admin = signed_in("admin")
  oslo = admin.send(Server.destinations.add(samples.oslo()))
  riga = admin.send(Server.destinations.add(samples.riga()))
  Company { admin, ann: joined("ann"), pat: invited("pat", :approver).0, oslo, riga }
}

// ## Trips

pub fn Company.to_oslo(self, purpose: Str, left: When, returned: When) -> Entry {
  trip_to(@oslo, purpose, left, returned)
}

// All three meals of February 2 in Oslo, for $85.50.
pub fn Company.audit(self) -> Entry { day_in(@oslo, "Audit") }

// Audit's dinner and the next day's breakfast. That's $60.50, or $15.00 without the dinner.
pub fn Company.evening(self) -> Entry { @to_oslo("Evening", feb_at(2, 18), feb_at(3, 8)) }

// Oslo and then Riga, for $150.75: 25 + 45.50 on February 1, 15 + 25 + 20.25 on the 2nd, and 8 + 12
// on the 3rd.
pub fn Company.roadshow(self) -> Entry {
  Entry {
    purpose: "Roadshow",
    left: feb_at(1, 8),
    stops: [stop(1, @oslo, feb_at(1, 14)), stop(2, @riga, feb_at(2, 16))],
    returned: feb_at(3, 13),
  }
}

// ## What the administrator changes

pub fn Company.change_policy(self, make_edit: fn(edit Policy)) {
  was = @admin.send(Server.office.current_policy())
  var wanted = copy was
  make_edit(edit wanted)
  _ = @admin.send(Server.office.set_policy(Edit.of(was, wanted)))
}

pub fn Company.change_destination(self, id: Str, make_edit: fn(edit Destination)) {
  was = @admin.send(Server.destinations.one(id))
  var wanted = copy was
  make_edit(edit wanted)
  _ = @admin.send(Server.destinations.change(id, Edit.of(was, wanted)))
}

// This adds $10 to Roadshow, which has two lunches in Oslo.
pub fn Company.raise_lunch(self) {
  @change_destination(@oslo, place => { place.rates.lunch = 30 })
}
