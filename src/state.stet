// What the server saves, and the rules that it follows. Rows are held in memory, and each change is
// synced to a log on disk before the reply is sent.
import time
import unicode
import server/members
import server/private_rows { Private }
import server/saved_state
import server/store
import ../share/policy { Policy, first_policy }
import ../share/rates { Destination }
import ../share/status { Status }
import ./records { Claim, Trip }
import ./roles { Role }
import ./rules/history_rules
import ./rules/other_trip_rules
import ./rules/price_rules
import ./rules/question_rules
import ./rules/terms

// A form shows the message that follows each `where`.
pub type UserName = Text
  where not it.is_blank() and it.char_count() <= 100, "Enter a name of up to 100 characters."

pub data DestinationIndexes { name: store.Index<Text> }

pub DestinationIndexes is store.Indexes<Text, Destination> {
  fn add_keys(edit self, _id: Text, destination: Destination) {
    @name.add_unique(unicode.name_key(destination.name))
  }
}

pub data SenderIndexes { sender: store.Index<Text> }

pub SenderIndexes is store.Indexes<Text, Text> {
  fn add_keys(edit self, _invitee_id: Text, sender_id: Text) { @sender.add(sender_id) }
}

pub data TripIndexes { traveler: store.Index<Text> }

pub TripIndexes is store.Indexes<Text, Private<Trip>> {
  fn add_keys(edit self, _id: Text, stored: Private<Trip>) { @traveler.add(stored.owner) }
}

// A status is indexed by its name. A claim that's being corrected is also still accepted.
pub data ClaimIndexes {
  traveler: store.Index<Text>,
  status: store.Index<Text>,
  traveler_and_status: store.Index<(Text, Text)>,
  accepted_in: store.Index<(Int, Int)>,  // the year and month of each version, by UTC
}

pub ClaimIndexes is store.Indexes<Text, Private<Claim>> {
  fn add_keys(edit self, _id: Text, stored: Private<Claim>) {
    filed = stored.read_for_index(@status)
    @traveler.add(stored.owner)
    @status.add(filed.status().name)
    @traveler_and_status.add((stored.owner, filed.status().name))
    if filed.status() is not :accepted and not filed.prior.is_empty() {
      @status.add(Status.accepted.name)
      @traveler_and_status.add((stored.owner, Status.accepted.name))
    }

    add_months(edit @accepted_in, filed)
  }
}

fn add_months(edit index: store.Index<(Int, Int)>, filed: Claim) {
  claim every month: (Int, Int) {
    index.has(month)
      == ((old index).has(month)
        or any kept in terms.versions_in(filed) { month_key(kept.step.at) == month })
  }

  versions = filed.versions()
  for done, kept in versions {
    invariant every month: (Int, Int) {
      index.has(month)
        == ((old index).has(month) or any i in 0..done { month_key(versions[i].step.at) == month })
    }

    index.add(month_key(kept.step.at))
  }
}

pub fn month_key(at: Moment) -> (Int, Int) { (time.date(at).year, time.date(at).month) }

pub type State {
  pub names: store.Table<Text, UserName> = store.Table(),  // by user id
  pub policy: Policy = first_policy,
  pub destinations: store.Table<Text, Destination, store.InMemory, DestinationIndexes> =
    store.Table(),
  pub trips: store.Table<Text, Private<Trip>, store.InMemory, TripIndexes> = store.Table(),

  // A claim has the same id as its trip.
  pub claims: store.Table<Text, Private<Claim>, store.InMemory, ClaimIndexes> = store.Table(),
  pub steps_taken: Int = 0,

  // The id of the administrator who last invited each person, by that person's id. Earlier releases
  // didn't save it.
  pub invited_by: store.Table<Text, Text, store.InMemory, SenderIndexes> = store.Table(),
}

pub State is store.Tables

pub fn State.next_step_number(edit self) -> Int {
  @steps_taken += 1
  @steps_taken
}

pub const database = saved_state.Database<State>.new()

// Users sign in with an email address that they've shown is theirs. Their session is in a cookie.
pub const store_options: saved_state.Options = saved_state.Options {
  members: members.Options {
    token_transport: :cookie,
    names: :confirmed_emails,
    // So that an admin who leaves can be removed by another.
    top_role: Role.admin.rank(),
  },
}

pub State is saved_state.Stored {
  keeps_members = true
  keeps_jobs = true
  staff_role = Role.admin.rank()  // The lowest rank for an export that takes `Staff`.

  // This runs after every change, whichever mutation, job or sign-up made it. If a rule is broken,
  // nothing is saved. Each `proved require` shows that no mutation can break its rule.
  fn rules(before: State, after: State, edit tx: saved_state.Tx) {
    State { names, policy: _, destinations, trips, claims, steps_taken: _, invited_by: _ } = after
    is_approver = tx.role >= Role.approver.rank()
    is_admin = tx.role >= Role.admin.rank()

    only_own_name = names.all_changes(before.names, (member_id, _, _) => member_id == tx.user_id)
    tx.guard_rule("only an administrator sets someone else's name", only_own_name or is_admin)

    has_same_rates = destinations.all_changes(before.destinations, (_, _, _) => false)
      and after.policy == before.policy
    kept_rates = tx.keeps_rule(
      "only an administrator changes the rates or the policy",
      has_same_rates or is_admin,
    )
    proved require kept_rates

    has_every_place =
      destinations.all_changes(before.destinations, (_, _, place) => place is not none)
    kept_places = tx.keeps_rule("a destination is never removed", has_every_place)
    proved require kept_places

    has_full_years = destinations.all_changes(before.destinations, (_, _, new_row) => {
      place = new_row else return true
      place.changes.all(change => change.starts.year >= 1000)
    })

    kept_rate_years = tx.keeps_rule("new rates start in a four-digit year", has_full_years)
    proved require kept_rate_years

    only_own_trips = trips.all_old_rows(before.trips, stored => stored.owner == tx.user_id)
      and trips.all_new_values(before.trips, stored => stored.owner, owner => owner == tx.user_id)
    kept_trips = tx.keeps_rule("only the traveler changes their trip", only_own_trips)
    proved require kept_trips

    has_same_currency = after.policy.currency == before.policy.currency
    kept_currency = tx.keeps_rule(
      "the currency is fixed once there's a claim",
      has_same_currency or claims.size() == 0,
    )
    proved require kept_currency

    kept_statements = tx.keeps_rule(
      "only the traveler says what they claim",
      history_rules.only_traveler_claims(before, after, tx.user_id),
    )
    proved require kept_statements

    kept_decisions = tx.keeps_rule(
      "only another approver decides a waiting claim",
      history_rules.only_approver_decides(before, after, tx.user_id, is_approver),
    )
    proved require kept_decisions

    kept_accepted = tx.keeps_rule(
      "an accepted version never changes",
      history_rules.accepted_is_final(before, after),
    )
    proved require kept_accepted

    kept_history = tx.keeps_rule(
      "a claim's history only grows",
      history_rules.history_only_grows(before, after, tx.user_id),
    )
    proved require kept_history

    kept_as_submitted = tx.keeps_rule(
      "a claim stays as it was submitted",
      history_rules.stays_as_submitted(before, after),
    )
    proved require kept_as_submitted

    kept_dates = tx.keeps_rule(
      "a step is dated when it's taken",
      history_rules.steps_are_dated_now(before, after, tx.now),
    )
    proved require kept_dates

    kept_order = tx.keeps_rule(
      "a step is numbered after every earlier one",
      history_rules.steps_are_numbered(before, after),
    )
    proved require kept_order

    kept_quotas = tx.keeps_rule(
      "nobody goes over their quota of trips or submissions",
      history_rules.stays_within_quotas(before, after),
    )
    proved require kept_quotas

    kept_locks = tx.keeps_rule(
      "a trip is locked while its claim stands",
      history_rules.standing_trips_are_locked(before, after),
    )
    proved require kept_locks

    kept_reasons = tx.keeps_rule(
      "a correction changes something, and says why",
      history_rules.corrections_are_explained(before, after),
    )
    proved require kept_reasons

    kept_copies = tx.keeps_rule(
      "a claim has its own trip's itinerary and marks, and the saved meal hours",
      price_rules.copies_its_trip(before, after),
    )
    proved require kept_copies

    kept_meals_listed = tx.keeps_rule(
      "a claim lists each meal of its trip once",
      price_rules.lists_each_meal_once(before, after),
    )
    proved require kept_meals_listed

    kept_years = tx.keeps_rule(
      "a claim's trip starts in a four-digit year",
      price_rules.has_full_years(before, after),
    )
    proved require kept_years

    kept_prices = tx.keeps_rule(
      "a meal has the saved rate of the place last reached",
      price_rules.has_saved_rates(before, after),
    )
    proved require kept_prices

    kept_meals_once = tx.keeps_rule(
      "nobody is paid for a meal on two trips",
      other_trip_rules.pays_no_meal_twice(before, after),
    )
    proved require kept_meals_once

    kept_provided = tx.keeps_rule(
      "no other claim pays a meal that this one calls provided",
      other_trip_rules.provided_meals_are_unpaid(before, after),
    )
    proved require kept_provided

    kept_meals_taken = tx.keeps_rule(
      "a claim leaves out just the meals that another pays or calls provided",
      other_trip_rules.leaves_out_meals_taken(before, after),
    )
    proved require kept_meals_taken

    kept_marks = tx.keeps_rule(
      "a claim pays no meal that a trip which can be edited shows as provided",
      other_trip_rules.pays_no_marked_meal(before, after),
    )
    proved require kept_marks

    kept_answers = tx.keeps_rule(
      "a questioned meal is only paid once it's been answered",
      question_rules.pays_only_answered_meals(before, after),
    )
    proved require kept_answers
  }

  // This runs after every change too, and a new release also tests it on the rows that it finds.
  fn invariants(before: State, after: State, edit checks: saved_state.Checks) {
    kept_totals = checks.keeps_rule(
      "a claim's total is the sum of its paid meals",
      history_rules.totals_agree(before, after),
    )
    proved require kept_totals
  }
}
