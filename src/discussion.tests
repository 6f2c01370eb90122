// Earlier releases saved steps without a number, which a scene can't do.
import server/private_rows { Private }
import server/saved_state
import ../share/remarks { Remark }
import ../share/status { Status }
import ./helpers/samples { feb_meal }
import ./helpers/saved_rows { claim_with, first_claim, state_with_oslo, step }
import ./records { Step }

fn message(status: Status, minute: Int, text: Str, number: Int = 0) -> Step {
  remarks: List<Remark> = [Remark { slot: feb_meal(1, :dinner), amount: 45.50, text }]
  Step { ..step(status, ""), at: Moment.epoch() + 1m * minute, remarks, number }
}

// Saves a claim of Ann's for each history, and returns what the first one shows.
fn shown(histories: [List<Step>]) -> List<Text> {
  var db = state_with_oslo()
  for i, steps in histories {
    db.claims.put("{i + 1}", Private("ann", claim_with(db, steps)))
  }

  who = access.writer(saved_state.fake_tx("ann", Moment.epoch(), 0))
  about_claim(db, who, "ann", first_claim(db)).map(it => it.remark.text)
}

test "messages that earlier releases saved go by their times, and come before any newer one" {
  first: List<Step> = [message(:returned, 2, "b"), message(:waiting, 0, "d", number: 1)]
  second: List<Step> = [message(:returned, 1, "a"), message(:waiting, 3, "c")]
  expect shown([first, second]) == ["a", "b", "c", "d"]
}

test "they keep the order of their claim's history, even if the clock stood still or went back" {
  steps: List<Step> = [
    message(:returned, 5, "a"), message(:waiting, 5, "b"), message(:returned, 1, "c"),
  ]
  expect shown([steps]) == ["a", "b", "c"]
}

test "a claim that an earlier release accepted shows only what had been said by then" {
  accepted: List<Step> = [
    message(:waiting, 2, "b"),
    Step { ..message(:accepted, 3, ""), remarks: [] },
  ]
  other: List<Step> = [
    message(:returned, 1, "a"),
    message(:waiting, 4, "c"),
    message(:returned, 0, "d", number: 1),
  ]
  expect shown([accepted, other]) == ["a", "b"]
}
