// The organization's policy, and its clock.
import calls { Edit }
import time
import tzdata
import zone { LocalTime }
import server/backend { Now, Staff, User }
import ../share/policy { Policy }
import ./state { State }

export query current_policy(_user: User, db: State) -> Policy { db.policy }

export query today(_user: User, db: State, now: Now) -> time.Date { local_time(db, now).date }

export query zone_names(_admin: Staff) -> List<Text> { tzdata.names() }

// allow(mass-assignment): An administrator sets all of the policy.
export mutation set_policy(_admin: Staff, edit db: State, change: Edit<Policy>) -> Policy {
  wanted = change.over(db.policy)
  if tzdata.load(wanted.zone) is none {
    fail calls.invalid("Choose a time zone from the list.", field: "zone")
  }

  if wanted.currency != db.policy.currency and db.claims.size() > 0 {
    fail calls.invalid(
      "Claims have been submitted in {db.policy.currency}, so that can't change.",
      field: "currency",
    )
  }

  db.policy = wanted
  wanted
}

// What the office's calendar and clock show at that moment.
pub fn local_time(db: State, moment: Moment) -> LocalTime {
  home = tzdata.load(db.policy.zone) else panic("only a known zone is saved")
  home.to_local(moment)
}
