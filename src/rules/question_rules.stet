// The rule on questioned meals.
import ../../share/meals { Slot }
import ../../share/statement { Line }
import ../records { Claim, Said }
import ../state { State }
import ./rows { every_submission, inside }
import ./terms { covers, has_every_answer, has_said, replies_to, was_said }

// A meal that has been questioned on any of a person's claims is only paid with an answer, which
// is either in this submission or has come since the last question.
pub fn pays_only_answered_meals(before: State, after: State) -> Bool {
  every_submission(before, after, (_, owner, filed) => has_answers(before, owner, filed))
}

fn has_answers(db: State, owner: Text, filed: Claim) -> Bool {
  claim result == has_every_answer(db, owner, filed.statement.lines, filed.latest.remarks)

  meals = Set.of(filed.statement.lines.map(line => line.slot))
  threads = records.by_meal(said_so_far(db, owner, meals))
  filed.statement.lines.all(line => {
    thread = threads.get(line.slot) else return true
    line.amount() == 0
      or filed.latest.remarks.any(answer => covers(answer, line))
      or was_answered(thread, line)
  })
}

// This doesn't call `discussion.about`, or a mistake there would change the rule too.
fn said_so_far(db: State, owner: Text, meals: Set<Slot>) -> List<Said> {
  claim every one: Said {
    result.has(one) == (meals.has(one.remark.slot) and was_said(db, owner, one))
  }

  var said = List<Said>()
  ids = db.claims.all_with_key(it => it.traveler, owner).keys()
  for done, id in ids {
    invariant every one: Said {
      said.has(one)
        == (meals.has(one.remark.slot)
          and any i in 0..done { has_said(db.claims.row(ids[i]), ids[i], owner, one) })
    }

    found = db.claims.get(id) else continue
    said.append(inside(found).said(id, meals))
  }

  said
}

fn was_answered(thread: [Said], line: Line) -> Bool {
  claim result == every asked in thread {
    not asked.is_question or any reply in thread { replies_to(reply, asked, line) }
  }

  last = thread.filter(it => it.is_question).max_by(it => it.order) else return true
  thread.any(reply => replies_to(reply, last, line))
}
