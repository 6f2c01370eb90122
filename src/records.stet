// The private rows: a traveler's own copy of a trip, and the claim that they make from it.
import ../share/itinerary { Itinerary }
import ../share/meals { Slot }
import ../share/rates { Amount }
import ../share/remarks { Remark, RemarkText }
import ../share/statement { Statement }
import ../share/status { Status }

// `asked_elsewhere` is how many questions other claims had had about the meal when this was saved.
pub data Answer { slot: Slot, text: RemarkText, asked_elsewhere: Int = 0 }

// An approver can't change a trip, so a correction isn't removed when it's accepted. It's open for
// as long as the version that it corrects is the latest.
pub data Correction { of_version: Int, reason: RemarkText = "", was_submitted: Bool = false }

// `revision` goes up with each change.
pub data Trip {
  itinerary: Itinerary,
  provided: List<Slot> = [],
  answers: List<Answer> = [],
  revision: Int = 1,
  correction: Correction? = none,
}

pub fn Trip.open_correction(self, filed: Claim?) -> Correction? {
  started = try @correction
  if started.of_version == filed?.count_versions() { started } else { none }
}

// While a correction is open, this is the correction's status.
pub fn Trip.status(self, filed: Claim?) -> Status {
  found = filed else return :draft
  if found.status() is :waiting or found.count_versions() == 0 { return found.status() }
  open = @open_correction(filed) else return :accepted

  // An acceptance closes its correction, so it's never the status of one that's open.
  if open.was_submitted and found.status() is not :accepted { found.status() } else { :draft }
}

pub fn Trip.answer_about(self, slot: Slot) -> Answer {
  @answers.first_where(answer => answer.slot == slot) else Answer { slot, text: "" }
}

// Something that was done to a claim, with the status and the total that it then had. The
// `remarks` of a return are its questions, and those of a submission are its answers. A
// submission has a `reason` if it's a correction.
//
// `number` counts the steps of all claims. It says which of two came first, where their times may
// be equal, or reversed by a clock that was set back. It's 0 in steps that earlier releases saved.
pub data Step {
  status: Status,
  by_id: Text,
  at: Moment,
  total: Amount,
  remarks: List<Remark> = [],
  number: Int = 0,
  reason: RemarkText = "",
}

// A version of a claim, as it was accepted by `step`. Its statement is frozen so that reading a
// claim doesn't copy every version's meals.
pub data Accepted { email: Text, statement: Frozen<Statement>, step: Step, steps_before: Size }

// A trip as it was last submitted. `email` is the traveler's, since two people may share a name.
// `prior` has the versions that were accepted before that submission, which corrects the last one.
pub data Claim {
  email: Text,
  statement: Statement,
  earlier: List<Step>,
  latest: Step,
  prior: List<Accepted> = [],
}

pub fn Claim.status(self) -> Status { @latest.status }

pub fn Claim.history(self) -> List<Step> { @earlier + [@latest] }

pub fn Claim.followed_by(self, step: Step) -> Claim {
  Claim { ..self, earlier: @history(), latest: step, prior: @versions() }
}

// Gives every version that has been accepted, starting with version 1.
pub fn Claim.versions(self) -> List<Accepted> {
  if @status() is not :accepted { return @prior }
  statement = Frozen.of(@statement)
  @prior + [Accepted { email: @email, statement, step: @latest, steps_before: @earlier.size }]
}

pub fn Claim.count_versions(self) -> Int {
  if @status() is :accepted { @prior.size + 1 } else { @prior.size }
}

// The latest accepted version, which stands until a correction is accepted.
pub fn Claim.accepted(self) -> read Statement? {
  if @status() is :accepted { return @statement }
  @corrects()
}

// The version that was standing when this was last submitted.
pub fn Claim.corrects(self) -> read Statement? {
  kept = try @prior.last()
  kept.statement.value
}

// The claim as it stood when that version had just been accepted.
pub fn Claim.version(self, number: Int) -> Claim? {
  if not (1 <= number <= @count_versions()) { return none }
  kept = @prior.get(number - 1) else return self
  Claim {
    email: kept.email,
    statement: kept.statement.value,
    earlier: @earlier[..kept.steps_before],
    latest: kept.step,
    prior: @prior[..number - 1],
  }
}

// A step's place among those of all claims. Steps that have no number go by their times.
pub type Order = (Int, Moment)

// A question or a reply that has been submitted. `purpose` is that of its claim's trip.
pub data Said {
  claim_id: Text,
  purpose: Text,
  by_id: Text,
  is_question: Bool,
  remark: Remark,
  order: Order,
}

// What's been said on this claim about any of these meals.
pub fn Claim.said(self, claim_id: Str, meals: Set<Slot>) -> List<Said> {
  claim every one: Said {
    result.has(one) == (meals.has(one.remark.slot) and @has(claim_id, one))
  }

  var said = List<Said>()
  for index in 0..=@earlier.size { said.append(@said_at(claim_id, index, meals)) }

  said
}

fn Claim.said_at(self, claim_id: Str, index: Int, meals: Set<Slot>) -> List<Said> {
  claim every one: Said {
    result.has(one) == (meals.has(one.remark.slot) and @has_at(claim_id, index, one))
  }

  (step, order) = (@step(index), @order_of(index))
  step.remarks.filter(remark => meals.has(remark.slot)).map(remark => Said {
    claim_id,
    purpose: @statement.itinerary.purpose,
    by_id: step.by_id,
    is_question: step.status is :returned,
    remark,
    order,
  })
}

// Whether this question or reply is in the claim's history.
pub spec fn Claim.has(self, claim_id: Str, one: Said) -> Bool {
  any index in 0..=@earlier.size { @has_at(claim_id, index, one) }
}

spec fn Claim.has_at(self, claim_id: Str, index: Int, one: Said) -> Bool {
  opaque
  @step(index).remarks.has(one.remark)
    and one.is_question == (@step(index).status is :returned)
    and one.order == @order_of(index)
    and one.by_id == @step(index).by_id
    and one.claim_id == claim_id
    and one.purpose == @statement.itinerary.purpose
}

fn Claim.step(self, index: Int) -> read Step {
  if index == @earlier.size { @latest } else { @earlier[index] }
}

// A step never counts as older than one before it in the history, whatever the clock said.
pub fn Claim.order_of(self, index: Int) -> Order {
  var at = @step(index).at
  for before in @earlier[..index] { at = max(at, before.at) }
  (@step(index).number, at)
}

pub fn by_meal(said: [Said]) -> Map<Slot, List<Said>> {
  claim every slot: Slot {
    (result.get(slot) else []) == said.filter(it => it.remark.slot == slot)
  }

  var threads = Map<Slot, List<Said>>()
  for one in said { threads.get_or_insert(one.remark.slot, []).push(one) }
  threads
}
