// The private rows: a traveler's own copy of a trip, and the claim that they make from it.
import ../share/itinerary { Itinerary }
import ../share/meals { Slot }
import ../share/rates { Amount }
import ../share/remarks { Remark, RemarkText }
import ../share/statement { Statement }
import ../share/status { Status }

pub data Answer { slot: Slot, text: RemarkText }

// `revision` goes up with each change.
pub data Trip {
  itinerary: Itinerary,
  provided: List<Slot> = [],
  answers: List<Answer> = [],
  revision: Int = 1,
}

pub fn Trip.answer_about(self, slot: Slot) -> RemarkText {
  @answers.first_where(answer => answer.slot == slot)?.text else ""
}

// Something that was done to a claim, with the status and the total that it then had. The
// `remarks` of a return are its questions, and those of a submission are its answers.
//
// `number` counts the steps of all claims. It says which of two came first, where their times may
// be equal, or reversed by a clock that was set back. It's 0 in steps that earlier releases saved.
pub data Step {
  status: Status,
  by_id: Text,
  at: Moment,
  total: Amount,
  remarks: List<Remark> = [],
  number: Int = 0,
}

// A trip as it was last submitted. `email` is the traveler's, since two people may share a name.
pub data Claim { email: Text, statement: Statement, earlier: List<Step>, latest: Step }

pub fn Claim.status(self) -> Status { @latest.status }

pub fn Claim.history(self) -> List<Step> { @earlier + [@latest] }

pub fn Claim.followed_by(self, step: Step) -> Claim {
  Claim { ..self, earlier: @history(), latest: step }
}
