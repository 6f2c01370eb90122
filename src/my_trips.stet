// What a traveler sees of their own trips.
import fields
import time
import server/backend { Now, User }
import ../share/meals { Slot }
import ../share/rates { Amount }
import ../share/statement { Statement }
import ../share/status { Status }
import ./access { Viewer }
import ./answers { OpenQuestion }
import ./discussion
import ./entry { Entry }
import ./held_meals
import ./history { Amendment, Event, Thread, Versions }
import ./obstacles { Candidate }
import ./overlaps { Overlap }
import ./pricing
import ./records { Claim, Said, Trip }
import ./stamps { Quote, Stamp }
import ./state { State }

// A trip that has been accepted is listed as its accepted version, with any open `correction`.
pub data TripRow {
  key id: Text,
  purpose: Text,
  route: Text,
  left: time.Date,
  returned: time.Date,
  status: Status,
  total: Amount,
  correction: Status?,
}

pub TripRow is fields.Fields

export query list(user: User, db: State) -> List<TripRow> {
  who = access.viewer(user)
  taken = held_meals.meals_taken(db, who)
  access.trip_ids(db, who).map(id => {
    (trip, filed) = (access.trip(db, who, id), access.own_claim(db, who, id))
    laid_out = listed_statement(db, trip, filed, taken)
    correction = correction_status(trip, filed)
    TripRow {
      id,
      purpose: laid_out.itinerary.purpose,
      route: laid_out.route(),
      left: laid_out.itinerary.left.date,
      returned: laid_out.itinerary.returned.date,
      status: if correction is none { trip.status(filed) } else { :accepted },
      total: laid_out.total(),
      correction,
    }
  })
}

// A trip's accepted version, or else its waiting claim. Any other trip is priced afresh.
fn listed_statement(db: State, trip: Trip, filed: Claim?, taken: Set<Slot>) -> Statement {
  if filed?.accepted() is some(accepted) { return accepted }
  if filed is some(found) and found.status() is :waiting { return found.statement }
  pricing.statement_for(db, trip, taken)
}

// `obstacle` says why the trip can't be submitted yet. On a waiting claim or the latest accepted
// version, `let_go` has the meals that it left to another claim, and that none holds now.
pub data TripDetail {
  quote: Quote,
  status: Status,
  entered: Entry,
  statement: Statement,
  obstacle: Text?,
  events: List<Event>,
  threads: List<Thread>,
  questions: List<OpenQuestion>,
  versions: Versions,
  amendment: Amendment?,
  overlapping: List<Overlap>,
  let_go: List<Slot>,
}

// With no `version`, this gives the open correction if there is one, and else the latest version.
export query one(user: User, db: State, now: Now, id: Text, version: Int? = none) -> TripDetail {
  claim if succeeds {
    overlaps.has_every_holder(db, user.id, id, result.statement, result.overlapping)
      and overlaps.has_only_other_trips(db, user.id, id, result.overlapping)
  }

  who = access.viewer(user)
  (trip, filed) = (access.trip(db, who, id), access.own_claim(db, who, id))
  screen = if version is not none or trip.status(filed) is :accepted {
    accepted_screen(db, who, id, filed, version)
  } else if filed is some(found) and found.status() is :waiting {
    waiting_screen(db, who, id, trip, found)
  } else {
    editable_screen(db, who, id, trip, filed, now)
  }

  Screen { status, statement, said, amendment, shown, let_go, questions, obstacle } = take screen
  overlapping = overlaps.with_trip(db, who, id, statement)
  TripDetail {
    quote: Quote { version: Stamp(id, trip, filed), total: statement.total() },
    status,
    entered: Entry(trip.itinerary),
    statement,
    obstacle,
    events: if filed is some(found) { history.events(db, found) } else { [] },
    threads: history.threads(db, id, said),
    questions,
    versions: Versions {
      accepted: history.acceptances(filed),
      shown,
      correction: correction_status(trip, filed),
    },
    amendment,
    overlapping,
    let_go,
  }
}

// What differs between a trip's three screens. `shown` is the number of an accepted version.
data Screen {
  status: Status,
  statement: Statement,
  said: List<Said>,
  amendment: Amendment?,
  shown: Int? = none,
  let_go: List<Slot> = [],
  questions: List<OpenQuestion> = [],
  obstacle: Text? = none,
}

// A version as it was accepted. With no `version`, it's the latest.
fn accepted_screen(db: State, who: Viewer, id: Str, filed: Claim?, version: Int?) -> Screen {
  latest = filed?.count_versions() else 0
  shown = version else latest
  accepted = access.version_of(filed, shown)
  let_go: List<Slot> = if filed is some(found) and shown == latest {
    held_meals.meals_let_go(db, who, id, found, accepted.statement)
  } else {
    []
  }

  Screen {
    status: :accepted,
    statement: accepted.statement,
    said: discussion.about_claim(db, who, who.id, accepted),
    amendment: history.amendment(accepted),
    shown,
    let_go,
  }
}

// A claim or a correction as it was submitted.
fn waiting_screen(db: State, who: Viewer, id: Str, trip: Trip, filed: Claim) -> Screen {
  Screen {
    status: :waiting,
    statement: filed.statement,
    said: discussion.about_claim(db, who, who.id, filed),
    amendment: open_amendment(trip, filed),
    let_go: held_meals.meals_let_go(db, who, id, filed, filed.statement),
  }
}

// A trip or a correction that's a draft, returned or withdrawn, as it would be submitted now.
fn editable_screen(
  db: State,
  who: Viewer,
  id: Str,
  trip: Trip,
  filed: Claim?,
  now: Moment,
) -> Screen {
  laid_out = pricing.statement_to_submit(db, who, id, trip, filed?.accepted())
  said = discussion.about(db, who, who.id, filed, laid_out, filed?.accepted())
  questions = answers.open_questions(id, trip, laid_out, said)
  obstacle = Candidate { id, trip, filed, laid_out, questions }.obstacle(db, who, now)
  Screen {
    status: trip.status(filed),
    statement: laid_out,
    said,
    amendment: open_amendment(trip, filed),
    questions,
    obstacle,
  }
}

fn correction_status(trip: Trip, filed: Claim?) -> Status? {
  if trip.open_correction(filed) is none { none } else { trip.status(filed) }
}

fn open_amendment(trip: Trip, filed: Claim?) -> Amendment? {
  open = try trip.open_correction(filed)
  Amendment { reason: open.reason, was: try filed?.accepted() }
}
