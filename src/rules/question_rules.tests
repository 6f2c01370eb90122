// These break each rule on purpose, and check which rule objects.
import server/private_rows { Private }
import ../../share/rates { Amount }
import ../../share/remarks { Remark }
import ../../share/status { Status }
import ../helpers/samples { feb_meal }
import ../helpers/saved_rows {
  claim_with, day_trip, force_submit, objection_from, rewrite, state_with_oslo, step,
}
import ../records { Step, Trip }

const rule_on_answers = "a questioned meal is only paid once it's been answered"

fn about_dinner(status: Status, number: Int, amount: Amount = 45.50, text: Str = "Words") -> Step {
  Step {
    ..step(status, "someone"),
    number,
    remarks: [Remark { slot: feb_meal(1, :dinner), amount, text }],
  }
}

// Starts from a withdrawn claim for each step. Ann then submits another trip, with these answers.
fn objection_after(
  steps: [Step],
  answers: [Remark] = [],
  trip: Trip = day_trip(1),
  owner: Str = "ann",
) -> Text? {
  var before = state_with_oslo()
  for i, said in steps {
    filed = claim_with(before, [said, step(:withdrawn, owner)])
    before.claims.put("earlier {i}", Private(owner, filed))
  }

  objection_from(before, "ann", :traveler, db => {
    force_submit(edit db, "1", trip)
    rewrite(edit db, filed => { filed.latest.remarks = answers })
  })
}

test "a claim that pays a questioned meal answers it in words, for at least that much" {
  (asked, answer) = (about_dinner(:returned, 1), about_dinner(:waiting, 2).remarks[0])
  expect objection_after([asked], answers: [answer]) is none
  expect objection_after([asked]) == rule_on_answers
  poor = each(
    Remark { ..answer, text: " " },
    Remark { ..answer, amount: 45.49 },
    Remark { ..answer, slot: feb_meal(1, :lunch) },
  )

  expect objection_after([asked], answers: [poor]) == rule_on_answers
}

test "an answer on another claim will do, if it's as good and came after the last question" {
  asked = about_dinner(:returned, 2)
  expect objection_after([about_dinner(:waiting, 3), asked]) is none
  poor = each(
    about_dinner(:waiting, 1),
    about_dinner(:waiting, 3, amount: 45.49),
    about_dinner(:waiting, 3, text: ""),
  )

  expect objection_after([about_dinner(:returned, 0), asked, poor]) == rule_on_answers
}

test "no answer is needed for a meal that isn't paid, or for someone else's" {
  (asked, hosted) =
    (about_dinner(:returned, 1), Trip { ..day_trip(1), provided: [feb_meal(1, :dinner)] })
  expect objection_after([asked], trip: hosted) is none
  expect objection_after([asked], trip: day_trip(2)) is none
  expect objection_after([asked], owner: "bo") is none
}
