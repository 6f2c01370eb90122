// Gathers what's been said about a trip's meals. A question belongs to a person's meal, so that
// takes all of their claims, including those of deleted trips.
import ../share/meals { Slot }
import ../share/statement { Statement }
import ./access { Viewer }
import ./records { Claim, Said }
import ./rules/terms { has_said, was_said }
import ./state { State }

// Gives the oldest first. It covers the meals that the trip lists, those of any version that it
// `corrects`, and any that its claim has a message about.
pub fn about(
  db: State,
  who: Viewer,
  traveler_id: Text,
  filed: Claim?,
  laid_out: Statement,
  corrects: Statement?,
) -> List<Said> {
  claim if succeeds {
    every one in result { was_said(db, traveler_id, one) }
  }

  claim if succeeds {
    every one: Said {
      if was_said(db, traveler_id, one)
          and laid_out.lines.any(line => line.slot == one.remark.slot) {
        result.has(one)
      }
    }
  }

  claim if succeeds {
    every i in 0..result.size {
      every j in 0..i { result[j].order <= result[i].order }
    }
  }

  listed = laid_out.lines.map(line => line.slot)
  listed_before = (corrects?.lines else []).map(line => line.slot)
  discussed = (filed?.history() else []).flat_map(step => step.remarks.map(remark => remark.slot))
  meals = Set.of(listed + listed_before + discussed)
  on_any_claim(db, who, traveler_id, meals).sorted_by(it => it.order)
}

// The same for a claim as it was submitted. For an accepted one, it stops at the acceptance.
pub fn about_claim(db: State, who: Viewer, traveler_id: Text, filed: Claim) -> List<Said> {
  claim if succeeds {
    every one in result { was_said(db, traveler_id, one) }
  }

  claim if succeeds and filed.status() is not :accepted {
    every one: Said {
      if was_said(db, traveler_id, one)
          and filed.statement.lines.any(line => line.slot == one.remark.slot) {
        result.has(one)
      }
    }
  }

  claim if succeeds {
    every i in 0..result.size {
      every j in 0..i { result[j].order <= result[i].order }
    }
  }

  said = about(db, who, traveler_id, filed, filed.statement, filed.corrects())
  if filed.status() is not :accepted { return said }
  acceptance = filed.order_of(filed.earlier.size)
  said.filter(it => it.order <= acceptance)
}

// Gives them a claim at a time, and not in the order that they were said.
pub fn on_any_claim(db: State, who: Viewer, traveler_id: Text, meals: Set<Slot>) -> List<Said> {
  claim if succeeds {
    every one: Said {
      result.has(one) == (meals.has(one.remark.slot) and was_said(db, traveler_id, one))
    }
  }

  var said = List<Said>()
  ids = db.claims.all_with_key(it => it.traveler, traveler_id).keys()
  for done, id in ids {
    invariant every one: Said {
      said.has(one)
        == (meals.has(one.remark.slot)
          and any i in 0..done { has_said(db.claims.row(ids[i]), ids[i], traveler_id, one) })
    }

    stored = db.claims.get(id) else continue
    said.append(access.as_traveler_or_approver(who, stored).said(id, meals))
  }

  said
}
