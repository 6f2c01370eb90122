// The rules on how a submitted claim has to fit with its traveler's other trips. Each walks over
// those itself, so that it shares no mistake with the code that it checks.
import server/private_rows { Private }
import ../../share/meals { MealHours, Slot }
import ../../share/statement { Line, Statement, accounts_for }
import ../records { Claim, Trip }
import ../state { State }
import ./meal_rules
import ./paid_once { pays_only_free_meals, shares_no_meal }
import ./rows { every_submission, inside }
import ./terms {
  any_standing, fits_other_claims, has_mark_on, has_meal, hours_if_editable, is_elsewhere, pays,
  pays_provided_meal, pays_same_meal,
}

pub fn pays_no_meal_twice(before: State, after: State) -> Bool {
  every_submission(before, after, (id, owner, filed) => {
    not repeats_a_meal(after, id, owner, filed.statement)
  })
}

fn repeats_a_meal(db: State, id: Str, owner: Text, laid_out: Statement) -> Bool {
  claim result == any other_id: Text {
    other_id != id and pays_same_meal(db.claims.row(other_id), owner, laid_out)
  }

  claim result or pays_only_free_meals(db, id, owner, laid_out.lines)

  ids = db.claims.all_with_key(it => it.traveler, owner).keys()
  for done, row in ids {
    invariant every i in 0..done {
      ids[i] == id or not pays_same_meal(db.claims.row(ids[i]), owner, laid_out)
    }

    invariant every i in 0..done {
      ids[i] == id or shares_no_meal(db.claims.row(ids[i]), owner, laid_out.lines)
    }

    found = db.claims.get(row) else continue
    if row != id and any_standing(inside(found), held => laid_out.pays_a_meal_of(held)) {
      return true
    }
  }

  false
}

pub fn provided_meals_are_unpaid(before: State, after: State) -> Bool {
  every_submission(before, after, (id, owner, filed) => {
    not is_paid_elsewhere(after, id, owner, filed.statement)
  })
}

fn is_paid_elsewhere(db: State, id: Str, owner: Text, laid_out: Statement) -> Bool {
  claim result == any other_id: Text {
    other_id != id and pays_provided_meal(db.claims.row(other_id), owner, laid_out)
  }

  for row in db.claims.all_with_key(it => it.traveler, owner).keys() {
    found = db.claims.get(row) else continue
    if row != id
        and any_standing(inside(found), held => laid_out.provided_but_paid_by(held) is not none) {
      return true
    }
  }

  false
}

// A meal belongs to the standing claim that has it first, whether that pays it or says that it was
// provided. No other meal is put down to another trip. Any number of claims may call it provided.
pub fn leaves_out_meals_taken(before: State, after: State) -> Bool {
  every_submission(before, after, (id, owner, filed) => {
    leaves_out_others(after, id, owner, filed.statement.lines)
  })
}

fn leaves_out_others(db: State, id: Str, owner: Text, lines: [Line]) -> Bool {
  claim result == fits_other_claims(db, id, owner, lines)

  taken = meals_elsewhere(db, id, owner)
  lines.all(line => {
    line.outcome is :provided or (line.outcome is :on_other_trip) == taken.has(line.slot)
  })
}

// This doesn't call `held_meals.meals_taken`, or a mistake there would change the rule too.
fn meals_elsewhere(db: State, id: Str, owner: Text) -> Set<Slot> {
  claim every slot: Slot { result.has(slot) == is_elsewhere(db, id, owner, slot) }

  var taken = Set<Slot>()
  ids = db.claims.all_with_key(it => it.traveler, owner).keys()
  for done, row in ids {
    invariant every slot: Slot {
      taken.has(slot) == any i in 0..done {
        ids[i] != id and has_meal(db.claims.row(ids[i]), owner, slot)
      }
    }

    found = db.claims.get(row) else continue
    if row == id { continue }
    other = inside(found)
    if other.status().is_standing() { add_meals(edit taken, other.statement.lines) }
    if other.status() is not :accepted and other.prior.last() is some(kept) {
      add_meals(edit taken, kept.statement.lines)
    }
  }

  taken
}

fn add_meals(edit taken: Set<Slot>, lines: [Line]) {
  claim every slot: Slot {
    taken.has(slot) == ((old taken).has(slot) or accounts_for(lines, slot))
  }

  for line in lines {
    if line.outcome is :paid | :provided { taken.add(line.slot) }
  }
}

// A mark on a trip that the traveler can still edit holds no meal, so the rule above passes over
// it.
pub fn pays_no_marked_meal(before: State, after: State) -> Bool {
  every_submission(before, after, (id, owner, filed) => {
    not is_marked_elsewhere(after, id, owner, filed.statement.lines)
  })
}

fn is_marked_elsewhere(db: State, id: Str, owner: Text, lines: [Line]) -> Bool {
  claim result == any other_id: Text { other_id != id and has_mark_on(db, other_id, owner, lines) }

  paid = Set.of(lines.filter(line => line.outcome is :paid).map(line => line.slot))
  prove every slot: Slot { paid.has(slot) == pays(lines, slot) }
  ids = db.trips.all_with_key(it => it.traveler, owner).keys()
  for done, row in ids {
    invariant every i in 0..done { ids[i] == id or not has_mark_on(db, ids[i], owner, lines) }

    found = db.trips.get(row) else continue
    if row != id and marks_one_of(inside(found), db.claims.get(row), db.policy.hours, paid) {
      return true
    }
  }

  false
}

fn marks_one_of(
  trip: Trip,
  its_claim: Private<Claim>?,
  saved_hours: MealHours,
  meals: Set<Slot>,
) -> Bool {
  hours = hours_if_editable(trip, its_claim, saved_hours) else return false
  trip.provided.any(slot => meals.has(slot) and meal_rules.was_away(trip.itinerary, hours, slot))
}
