// Decides whether a trip may be submitted. Its screen and `submitting.submit` both ask here, so a
// traveler is told beforehand what they'd be refused for.
import ../share/itinerary { Itinerary }
import ../share/statement { Statement }
import ./access { Viewer }
import ./answers { OpenQuestion }
import ./clashes
import ./office
import ./records { Claim, Trip }
import ./rules/terms { has_mark_on, pays_provided_meal }
import ./state { State }
import ./years

// A trip that can be edited, with the meals and the answers that submitting it now would send.
pub data Candidate {
  id: Str,
  trip: read Trip,
  filed: read Claim?,
  laid_out: read Statement,
  questions: [OpenQuestion],
}

// The first thing that the traveler has to put right, if there's any.
pub fn Candidate.obstacle(self, db: State, who: Viewer, now: Moment) -> Text? {
  claim if result is none {
    every other_id: Text {
      other_id == @id or not pays_provided_meal(db.claims.row(other_id), who.id, @laid_out)
    }
  }

  claim if result is none {
    every other_id: Text {
      other_id == @id or not has_mark_on(db, other_id, who.id, @laid_out.lines)
    }
  }

  in_dates(db, @laid_out.itinerary, now)
    else clashes.marked_here_paid_elsewhere(db, who, @id, @laid_out)?.advice()
    else clashes.paid_here_marked_elsewhere(db, who, @id, @laid_out.lines)?.advice()
    else @in_what_is_claimed()
    else @in_answers()
}

fn in_dates(db: State, route: Itinerary, now: Moment) -> Text? {
  // Earlier releases saved such trips.
  if years.is_short(route.left.date) {
    return "Change the itinerary, and enter all four digits of the year."
  }

  clock = office.local_time(db, now)
  if (clock.date, clock.time) < (route.returned.date, route.returned.time) {
    return "You can submit this once your return has passed on the office's clock ({db.policy.zone})."
  }

  none
}

// A claim has to come to something. A correction needn't, but has to change something and say why.
fn Candidate.in_what_is_claimed(self) -> Text? {
  if @filed?.accepted() is some(accepted) {
    if @laid_out.lines == accepted.lines and @laid_out.itinerary.is_same_as(accepted.itinerary) {
      return "Nothing has changed since the accepted version."
    }

    if (@trip.open_correction(@filed)?.reason else "").is_blank() {
      return "Give a reason for the correction."
    }
  } else if @laid_out.total() == 0 {
    return "There's nothing to claim on this trip."
  }

  none
}

fn Candidate.in_answers(self) -> Text? {
  if @questions.all(question => question.is_settled) { return none }
  "Answer each question, or stop claiming its meal."
}
