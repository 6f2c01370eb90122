// The destinations and their rates. Everyone reads them, and only administrators, who are this
// app's `Staff`, change them.
import calls { Edit }
import time
import unicode
import server/backend { Staff, Tx, User }
import ../share/rates { Destination }
import ./state { State }
import ./years

pub data Listed { key id: Text, destination: Destination }

export query list(_user: User, db: State) -> List<Listed> {
  db.destinations
    .all_by(it => it.name)
    .map(row => Listed { id: row.key(), destination: row.value() })
}

export query one(_admin: Staff, db: State, id: Text) -> Destination { find(db, id) }

// allow(mass-assignment): An administrator sets all of a destination.
export mutation add(_admin: Staff, edit db: State, edit tx: Tx, destination: Destination) -> Text {
  id = tx.new_id()
  check_name_is_free(db, id, destination.name)
  check_dates(destination)
  db.destinations.insert(id, destination)
  id
}

// allow(mass-assignment): An administrator sets all of a destination.
export mutation change(
  _admin: Staff,
  edit db: State,
  id: Text,
  edited: Edit<Destination>,
) -> Destination {
  destination = edited.over(find(db, id))
  check_name_is_free(db, id, destination.name)
  check_dates(destination)
  db.destinations.put(id, destination)
  destination
}

fn find(db: State, id: Str) -> Destination {
  db.destinations.get(id) else fail calls.not_found("There's no such destination.")
}

fn check_dates(destination: Destination) {
  var seen = Set<time.Date>()
  for i, later in destination.changes {
    years.check_is_full(later.starts, "changes[{i}].starts")
    if not seen.add(later.starts) {
      fail calls.invalid("Another change starts on that date.", field: "changes[{i}].starts")
    }
  }
}

fn check_name_is_free(db: State, id: Str, name: Str) {
  (other_id, other) = db.destinations.find(it => it.name, unicode.name_key(name)) else return
  if other_id != id {
    fail calls.invalid("{other.name} is already a destination.", field: "name")
  }
}
