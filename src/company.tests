// The company in which most scenes are set. A scene starts on Monday, March 1, 2027.
import random
import server/scenarios { TestClient }
import ../share/meals { When }
import ./account { joined, signed_in }
import ./allowance { at }
import ./destinations
import ./entry { Entry, StopEntry }
import ./people { invited }

// Ann is a traveler and Pat is an approver. `oslo` and `riga` are destinations' ids.
pub data Company { admin: TestClient, ann: TestClient, pat: TestClient, oslo: Text, riga: Text }

pub fn set_up() -> Company {
  admin = signed_in("admin")
  oslo = admin.send(Server.destinations.add(allowance.oslo()))
  riga = admin.send(Server.destinations.add(allowance.riga()))
  Company { admin, ann: joined("ann"), pat: invited("pat", :approver).0, oslo, riga }
}

pub fn stop(id: Int, destination_id: Str, arrived: When) -> StopEntry {
  StopEntry { id, destination_id, arrived }
}

// This comes to $150.75: 25 + 45.50 on February 1, 15 + 25 + 20.25 on the 2nd, and 8 + 12 on the
// 3rd.
pub fn Company.audit(self) -> Entry {
  Entry {
    purpose: "Audit",
    left: at(1, 8),
    stops: [stop(1, @oslo, at(1, 14)), stop(2, @riga, at(2, 16))],
    returned: at(3, 13),
  }
}

pub fn Company.to_oslo(self, purpose: Str, left: When, returned: When) -> Entry {
  Entry { purpose, left, stops: [stop(1, @oslo, left)], returned }
}

pub fn pick<T: Copy>(edit dice: random.Rng, choices: [T]) -> T { choices[dice.below(choices.size)] }
