// What a traveler sees of their own trips.
import fields
import time
import server/backend { Now, User }
import ../share/meals { Slot }
import ../share/rates { Amount }
import ../share/statement { Statement }
import ../share/status { Status }
import ./access
import ./answers { OpenQuestion }
import ./discussion
import ./entry { Entry }
import ./held_meals
import ./history { Amendment, Event, Thread, Versions }
import ./obstacles { Candidate }
import ./overlaps { Overlap }
import ./pricing
import ./records { Claim, Trip }
import ./stamps { Quote, Stamp }
import ./state { State }

// A trip that has been accepted is listed as its accepted version, with any open `correction`.
pub data TripRow {
  key id: Text,
  purpose: Text,
  route: Text,
  left: time.Date,
  returned: time.Date,
  status: Status,
  total: Amount,
  correction: Status?,
}

pub TripRow is fields.Fields

export query list(user: User, db: State) -> List<TripRow> {
  who = access.viewer(user)
  taken = held_meals.meals_taken(db, who)
  access.trip_ids(db, who).map(id => {
    (trip, filed) = (access.trip(db, who, id), access.own_claim(db, who, id))
    laid_out = filed?.accepted() else pricing.current_statement(db, trip, filed, taken)
    correction = correction_status(trip, filed)
    TripRow {
      id,
      purpose: laid_out.itinerary.purpose,
      route: laid_out.route(),
      left: laid_out.itinerary.left.date,
      returned: laid_out.itinerary.returned.date,
      status: if correction is none { trip.status(filed) } else { :accepted },
      total: laid_out.total(),
      correction,
    }
  })
}

// `obstacle` says why the trip can't be submitted yet. On a waiting claim or the latest accepted
// version, `let_go` has the meals that it left to another claim, and that none holds now.
pub data TripDetail {
  quote: Quote,
  status: Status,
  entered: Entry,
  statement: Statement,
  obstacle: Text?,
  events: List<Event>,
  threads: List<Thread>,
  questions: List<OpenQuestion>,
  versions: Versions,
  amendment: Amendment?,
  overlapping: List<Overlap>,
  let_go: List<Slot>,
}

// With no `version`, this gives the open correction if there is one, and else the latest version.
export query one(user: User, db: State, now: Now, id: Text, version: Int? = none) -> TripDetail {
  claim if succeeds {
    overlaps.has_every_holder(db, user.id, id, result.statement, result.overlapping)
      and overlaps.has_only_other_trips(db, user.id, id, result.overlapping)
  }

  who = access.viewer(user)
  (trip, filed) = (access.trip(db, who, id), access.own_claim(db, who, id))
  shown = if version is none and trip.status(filed) is :accepted {
    filed?.count_versions()
  } else {
    version
  }

  accepted: Claim? = if shown is some(number) { access.version_of(filed, number) } else { none }
  status = accepted?.status() else trip.status(filed)
  laid_out = accepted?.statement
    else pricing.current_statement(db, trip, filed, held_meals.meals_taken(db, who, apart_from: id))
  said = if accepted is some(found) {
    discussion.about_claim(db, who, who.id, found)
  } else {
    discussion.about(db, who, who.id, filed, laid_out, filed?.accepted())
  }

  questions: List<OpenQuestion> = if status.is_standing() {
    []
  } else {
    answers.open_questions(id, trip, laid_out, said)
  }

  let_go: List<Slot> = if filed is some(found)
      and (status is :waiting or shown == found.count_versions()) {
    held_meals.meals_let_go(db, who, id, found, laid_out)
  } else {
    []
  }

  TripDetail {
    quote: Quote { version: Stamp(id, trip, filed), total: laid_out.total() },
    status,
    entered: Entry(trip.itinerary),
    statement: laid_out,
    obstacle: if status.is_standing() {
      none
    } else {
      Candidate { id, trip, filed, laid_out, questions }.obstacle(db, who, now)
    },
    events: if filed is some(found) { history.events(db, found) } else { [] },
    threads: history.threads(db, id, said),
    questions,
    versions: Versions {
      accepted: history.acceptances(filed),
      shown,
      correction: correction_status(trip, filed),
    },
    amendment: if accepted is some(found) {
      history.amendment(found)
    } else {
      open_amendment(trip, filed)
    },
    overlapping: overlaps.with_trip(db, who, id, laid_out),
    let_go,
  }
}

fn correction_status(trip: Trip, filed: Claim?) -> Status? {
  if trip.open_correction(filed) is none { none } else { trip.status(filed) }
}

fn open_amendment(trip: Trip, filed: Claim?) -> Amendment? {
  open = try trip.open_correction(filed)
  Amendment { reason: open.reason, was: try filed?.accepted() }
}

