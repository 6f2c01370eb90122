// The destinations and their rates. Everyone reads them, and only administrators, who are this
// app's `Staff`, change them.
import calls
import unicode
import server/backend { Staff, Tx, User }
import ../share/rates { Destination }
import ./state { State }

pub data Listed { key id: Text, destination: Destination }

export query list(_user: User, db: State) -> List<Listed> {
  db.destinations
    .all_by(it => it.name)
    .map(row => Listed { id: row.key(), destination: row.value() })
}

// allow(mass-assignment): An administrator sets all of a destination.
export mutation add(_admin: Staff, edit db: State, edit tx: Tx, destination: Destination) -> Text {
  id = tx.new_id()
  check_name_is_free(db, id, destination.name)
  db.destinations.insert(id, destination)
  id
}

fn check_name_is_free(db: State, id: Str, name: Str) {
  (other_id, other) = db.destinations.find(it => it.name, unicode.name_key(name)) else return
  if other_id != id {
    fail calls.invalid("{other.name} is already a destination.", field: "name")
  }
}
