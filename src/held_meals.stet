// Finds which of a traveler's claims hold each meal, and which meals have been let go. A claim
// holds the meals that its waiting submission or its accepted version pays or calls provided.
import ../share/meals { Slot }
import ../share/statement { Statement, accounts_for }
import ./access { Viewer }
import ./allowance
import ./records { Claim, Trip }
import ./rules/terms { has_meal }
import ./state { State }

// The meals that the traveler's waiting claims and accepted versions account for. That includes
// those that were provided, or a second trip could claim a meal that the first says was free.
pub fn meals_taken(db: State, who: Viewer, apart_from: Str = "") -> Set<Slot> {
  claim every slot: Slot {
    result.has(slot) == any claim_id: Text {
      claim_id != apart_from and has_meal(db.claims.row(claim_id), who.id, slot)
    }
  }

  var taken = Set<Slot>()
  ids = db.claims.all_with_key(it => it.traveler, who.id).keys()
  for done, id in ids {
    invariant every slot: Slot {
      taken.has(slot) == any i in 0..done {
        ids[i] != apart_from and has_meal(db.claims.row(ids[i]), who.id, slot)
      }
    }

    if id == apart_from { continue }
    filed = access.own_claim(db, who, id) else continue
    add_held(edit taken, filed)
  }

  taken
}

// The meals that `shown`, which is from the claim `filed`, left to another trip that no longer has
// them. One that a waiting correction of that claim has taken up isn't among them.
pub fn meals_let_go(db: State, who: Viewer, id: Str, filed: Claim, shown: Statement) -> List<Slot> {
  claim every slot: Slot {
    result.has(slot)
      == (any line in shown.lines { line.slot == slot and line.outcome is :on_other_trip }
        and not (filed.status() is :waiting and accounts_for(filed.statement.lines, slot))
        and not any other_id: Text {
          other_id != id and has_meal(db.claims.row(other_id), who.id, slot)
        })
  }

  left = shown.lines.filter(line => line.outcome is :on_other_trip).map(line => line.slot)
  if left.is_empty() { return [] }
  var taken = meals_taken(db, who, apart_from: id)
  if filed.status() is :waiting { add_meals(edit taken, filed.statement) }
  left.filter(slot => not taken.has(slot))
}

// The ids of the trips that account for each meal. To price many trips, this reads the claims once,
// where `meals_taken` would read them again for each correction.
pub fn meal_holders(db: State, who: Viewer) -> Map<Slot, List<Text>> {
  claim every slot: Slot {
    every id: Text {
      (result.get(slot) else []).has(id) == has_meal(db.claims.row(id), who.id, slot)
    }
  }

  var holders = Map<Slot, List<Text>>()
  ids = db.claims.all_with_key(it => it.traveler, who.id).keys()
  for done, id in ids {
    invariant every slot: Slot {
      every holder: Text {
        (holders.get(slot) else []).has(holder)
          == (ids[..done].has(holder) and has_meal(db.claims.row(holder), who.id, slot))
      }
    }

    filed = access.own_claim(db, who, id) else continue
    var held = Set<Slot>()
    add_held(edit held, filed)
    add_holder(edit holders, id, held)
  }

  holders
}

fn add_holder(edit holders: Map<Slot, List<Text>>, id: Text, held: Set<Slot>) {
  claim every slot: Slot {
    every holder: Text {
      (holders.get(slot) else []).has(holder)
        == (((old holders).get(slot) else []).has(holder) or (holder == id and held.has(slot)))
    }
  }

  for meal in held {
    invariant every slot: Slot {
      every holder: Text {
        (holders.get(slot) else []).has(holder)
          == (((old holders).get(slot) else []).has(holder)
            or (holder == id and held.has(slot) and not _rest.has(slot)))
      }
    }

    holders.get_or_insert(meal, []).push(id)
  }
}

// The meals on this trip's days that another trip accounts for.
pub fn taken_from(id: Str, trip: Trip, holders: Map<Slot, List<Text>>) -> Set<Slot> {
  Set.of(allowance.slots_on(trip.itinerary.days()).filter(slot => {
    holders.get(slot) is some(ids) and ids.any(holder => holder != id)
  }))
}

fn add_held(edit taken: Set<Slot>, filed: Claim) {
  if filed.accepted() is some(accepted) { add_meals(edit taken, accepted) }
  if filed.status() is :waiting { add_meals(edit taken, filed.statement) }
}

fn add_meals(edit taken: Set<Slot>, laid_out: Statement) {
  claim every slot: Slot {
    taken.has(slot) == ((old taken).has(slot) or accounts_for(laid_out.lines, slot))
  }

  for line in laid_out.lines {
    if line.outcome is not :on_other_trip { taken.add(line.slot) }
  }
}
