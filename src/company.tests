// The company in which most scenes are set. A scene starts on Monday, March 1, 2027.
import server/scenarios { TestClient }
import ../share/meals { When }
import ./account { joined, signed_in }
import ./destinations
import ./entry { Entry, StopEntry }
import ./helpers/samples { feb_at, stop, trip_to }
import ./people { invited }

// Ann is a traveler and Pat is an approver. `oslo` and `riga` are destinations' ids.
pub data Company { admin: TestClient, ann: TestClient, pat: TestClient, oslo: Text, riga: Text }

pub fn set_up() -> Company {
  admin = signed_in("admin")
  oslo = admin.send(Server.destinations.add(samples.oslo()))
  riga = admin.send(Server.destinations.add(samples.riga()))
  Company { admin, ann: joined("ann"), pat: invited("pat", :approver).0, oslo, riga }
}

// This comes to $150.75: 25 + 45.50 on February 1, 15 + 25 + 20.25 on the 2nd, and 8 + 12 on the
// 3rd.
pub fn Company.audit(self) -> Entry {
  Entry {
    purpose: "Audit",
    left: feb_at(1, 8),
    stops: [stop(1, @oslo, feb_at(1, 14)), stop(2, @riga, feb_at(2, 16))],
    returned: feb_at(3, 13),
  }
}

pub fn Company.to_oslo(self, purpose: Str, left: When, returned: When) -> Entry {
  trip_to(@oslo, purpose, left, returned)
}
