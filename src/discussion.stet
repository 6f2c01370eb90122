// Gathers what's been said about a trip's meals. A question belongs to a person's meal, so that
// takes all of their claims, including those of deleted trips.
import ../share/meals { Slot }
import ../share/statement { Statement }
import ./access { Viewer }
import ./claim_rules { has_said, was_said }
import ./records { Claim, Said }
import ./state { State }

// Gives the oldest first. It covers the meals that the trip lists, and any that its claim has a
// message about. For an accepted claim, it stops at the acceptance.
pub fn about(
  db: State,
  who: Viewer,
  traveler_id: Text,
  filed: Claim?,
  laid_out: Statement,
) -> List<Said> {
  claim if succeeds {
    every one in result { was_said(db, traveler_id, one) }
  }

  claim if succeeds and filed?.status() != :accepted {
    every one: Said {
      if was_said(db, traveler_id, one)
          and laid_out.lines.any(line => line.slot == one.remark.slot) {
        result.has(one)
      }
    }
  }

  claim if succeeds {
    every i in 0..result.size {
      every j in 0..i { result[j].order <= result[i].order }
    }
  }

  var meals = Set.of(laid_out.lines.map(line => line.slot))
  for step in filed?.history() else [] {
    for remark in step.remarks { meals.add(remark.slot) }
  }

  var said = on_any_claim(db, who, traveler_id, meals)
  if filed is some(found) and found.status() is :accepted {
    acceptance = found.order_of(found.earlier.size)
    said.retain(it => it.order <= acceptance)
  }

  said.sorted_by(it => it.order)
}

// Gives them a claim at a time, and not in the order that they were said.
pub fn on_any_claim(db: State, who: Viewer, traveler_id: Text, meals: Set<Slot>) -> List<Said> {
  claim if succeeds {
    every one: Said {
      result.has(one) == (meals.has(one.remark.slot) and was_said(db, traveler_id, one))
    }
  }

  var said = List<Said>()
  ids = db.claims.all_with_key(it => it.traveler, traveler_id).keys()
  for done, id in ids {
    invariant every one: Said {
      said.has(one)
        == (meals.has(one.remark.slot)
          and any i in 0..done { has_said(db.claims.row(ids[i]), ids[i], traveler_id, one) })
    }

    stored = db.claims.get(id) else continue
    said.append(access.as_traveler_or_approver(who, stored).said(id, meals))
  }

  said
}
