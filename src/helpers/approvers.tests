// What an approver does and reads in a scene, from a screen that's up to date.
import calls { Seen }
import server/scenarios { TestClient }
import ../../share/meals { Slot }
import ../../share/rates { Amount }
import ../payroll
import ../review { Question, Submission }

// What Accept and Return send.
pub fn seen_submission(approver: TestClient, id: Str) -> Seen<Submission> {
  Seen.of(approver.send(Server.review.one(id)).submission)
}

pub fn approve(approver: TestClient, id: Str) {
  approver.send(Server.review.accept(seen_submission(approver, id)))
}

// Returns the claim to its traveler, with this question about each of the meals.
pub fn question(approver: TestClient, id: Str, slots: [Slot], text: Str = "Wasn't this provided?") {
  questions = slots.map(slot => Question { slot, text })
  approver.send(Server.review.send_back(seen_submission(approver, id), questions))
}

// The amount of each row on the present month's payroll.
pub fn paid_this_month(approver: TestClient) -> List<Amount> {
  approver.send(Server.payroll.for_month(none)).payments.map(paid => paid.total)
}

// The rows of a month's CSV, without its headings or its quotation marks.
pub fn sheet_rows(approver: TestClient, month: Str) -> List<Text> {
  approver.get("/payroll/{month}/sheet").body.replace(`"`, "").lines()[1..].map(row => Text(row))
}
