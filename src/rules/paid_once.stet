// Proves that the rules on each change are enough to keep any meal from being paid twice. None of
// this runs.
import server/private_rows { Private }
import ../../share/meals { Slot }
import ../../share/statement { Line }
import ../records { Claim }
import ../state { State }
import ./history_rules { is_for_own_claim, is_proper_decision, keeps_submission, keeps_versions }
import ./rows { inside }
import ./terms { pays, versions_in }

// However a correction ends, nobody's latest accepted versions come to pay a meal twice. A
// claim only gains a meal by being submitted, and then no other claim has that meal.
pub proof fn no_meal_is_ever_paid_twice(
  before: State,
  after: State,
  user_id: Text,
  is_approver: Bool,
) {
  require every id: Text {
    passes_rules(before.claims.row(id), after, id, user_id, is_approver)
  }

  require holds_no_meal_twice(before)
  claim holds_no_meal_twice(after)
}

pub proof fn a_new_server_holds_no_meal_twice() { claim holds_no_meal_twice(State {}) }

spec fn holds_no_meal_twice(db: State) -> Bool {
  every a: Text {
    every b: Text {
      every owner: Text {
        every slot: Slot {
          a == b
            or not (is_or_may_be_paid(db.claims.row(a), owner, slot)
              and is_or_may_be_paid(db.claims.row(b), owner, slot))
        }
      }
    }
  }
}

// Whether the row is this person's, and its latest accepted version or a waiting one pays the meal.
spec fn is_or_may_be_paid(row: Private<Claim>?, owner: Str, slot: Slot) -> Bool {
  opaque
  stored = row else return false
  filed = inside(stored)
  stored.owner == owner
    and ((versions_in(filed).last() is some(latest) and pays(latest.statement.lines, slot))
      or (filed.status() is :waiting and pays(filed.statement.lines, slot)))
}

// The row is unchanged, or passes the tests that five of `State.rules` make of each changed row.
spec fn passes_rules(
  old_row: Private<Claim>?,
  after: State,
  id: Text,
  user_id: Str,
  is_approver: Bool,
) -> Bool {
  opaque
  new_row = after.claims.row(id)
  identical(old_row, new_row)
    or (is_for_own_claim(old_row, new_row, user_id)
      and is_proper_decision(old_row, new_row, user_id, is_approver)
      and keeps_submission(old_row, new_row)
      and keeps_versions(old_row, new_row)
      and repeats_no_meal(after, id, new_row))
}

// This is what `pays_no_meal_twice` tests, by the claim on `repeats_a_meal`.
spec fn repeats_no_meal(after: State, id: Str, new_row: Private<Claim>?) -> Bool {
  stored = new_row else return true
  inside(stored).status() is not :waiting
    or pays_only_free_meals(after, id, stored.owner, inside(stored).statement.lines)
}

internal spec fn pays_only_free_meals(db: State, id: Str, owner: Str, lines: [Line]) -> Bool {
  every other_id: Text {
    other_id == id or shares_no_meal(db.claims.row(other_id), owner, lines)
  }
}

internal spec fn shares_no_meal(row: Private<Claim>?, owner: Str, lines: [Line]) -> Bool {
  opaque
  every slot: Slot {
    not (pays(lines, slot) and is_or_may_be_paid(row, owner, slot))
  }
}
