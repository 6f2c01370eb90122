// Earlier releases saved steps without a number, which a scene can't do.
import server/private_rows { Private }
import server/saved_state
import ../share/remarks { Remark }
import ../share/status { Status }
import ./helpers/samples { feb_meal, oslo }
import ./pricing
import ./records { Step }
import ./state { day_trip }

fn step(status: Status, minute: Int, text: Str, number: Int = 0) -> Step {
  remarks: List<Remark> = [Remark { slot: feb_meal(1, :dinner), amount: 45.50, text }]
  Step { status, by_id: "", at: Moment.epoch() + 1m * minute, total: 70.50, remarks, number }
}

// Saves a claim of Ann's for each history, and returns what the first one shows.
fn shown(histories: [List<Step>]) -> List<Text> {
  var db = State {}
  db.destinations.insert("oslo", oslo())
  statement = pricing.statement_for(db, day_trip(1), Set())
  for i, steps in histories {
    (earlier, latest) = (steps[..steps.size - 1], steps[steps.size - 1])
    db.claims.put("{i}", Private("ann", Claim { email: "", statement, earlier, latest }))
  }

  who = access.writer(saved_state.fake_tx("ann", Moment.epoch(), 0))
  filed = access.own_claim(db, who, "0") else panic("there's a first claim")
  about_claim(db, who, "ann", filed).map(it => it.remark.text)
}

test "messages that earlier releases saved go by their times, and come before any newer one" {
  first: List<Step> = [step(:returned, 2, "b"), step(:waiting, 0, "d", number: 1)]
  second: List<Step> = [step(:returned, 1, "a"), step(:waiting, 3, "c")]
  expect shown([first, second]) == ["a", "b", "c", "d"]
}

test "they keep the order of their claim's history, even if the clock stood still or went back" {
  steps: List<Step> = [step(:returned, 5, "a"), step(:waiting, 5, "b"), step(:returned, 1, "c")]
  expect shown([steps]) == ["a", "b", "c"]
}

test "a claim that an earlier release accepted shows only what had been said by then" {
  accepted: List<Step> = [step(:waiting, 2, "b"), Step { ..step(:accepted, 3, ""), remarks: [] }]
  other: List<Step> = [
    step(:returned, 1, "a"),
    step(:waiting, 4, "c"),
    step(:returned, 0, "d", number: 1),
  ]
  expect shown([accepted, other]) == ["a", "b"]
}
