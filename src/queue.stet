// The approvers' list of everyone's claims.
import fields
import text_search
import time
import extra/data_table { Query, ServerPage }
import server/backend { User }
import server/private_rows { Private }
import ../share/rates { Amount }
import ../share/status { Status }
import ./access { Viewer }
import ./account
import ./records { Claim }
import ./state { State }

// `since` is when the claim got its present status.
pub data ClaimRow {
  key id: Text,
  traveler: Text,
  purpose: Text,
  route: Text,
  left: time.Date,
  returned: time.Date,
  since: Moment,
  total: Amount,
  is_own: Bool,
}

pub ClaimRow is fields.Fields

export query list(user: User, db: State, wanted: Status, query: Query) -> ServerPage<ClaimRow> {
  who = access.viewer(user)
  access.check_is_approver(who)
  words = query.search_words()
  var rows = List<ClaimRow>()
  for found in db.claims.all_with_key(it => it.status, wanted.name) {
    row = row_for(db, who, found.key(), found.value())
    searched: Text = "{row.traveler} {row.purpose} {row.route}"
    if words.all(word => text_search.contains(searched, word)) { rows.push(row) }
  }

  sort(edit rows, query.order(wanted.usual_order()))
  query.page_of(rows)
}

fn row_for(db: State, who: Viewer, id: Str, stored: Private<Claim>) -> ClaimRow {
  claim if succeeds { result.total == access.as_approver(who, stored).latest.total }

  filed = access.as_approver(who, stored)
  trip = filed.statement.itinerary
  ClaimRow {
    id,
    traveler: account.name_of(db, stored.owner),
    purpose: trip.purpose,
    route: filed.statement.route(),
    left: trip.left.date,
    returned: trip.returned.date,
    since: filed.latest.at,
    total: filed.latest.total,
    is_own: stored.owner == who.id,
  }
}

fn sort(edit rows: List<ClaimRow>, order: data_table.Sort) {
  match order.field {
    "traveler" => rows.sort_by(row => text_search.fold(row.traveler))
    "purpose" => rows.sort_by(row => text_search.fold(row.purpose))
    "left" => rows.sort_by(row => row.left)
    "total" => rows.sort_by(row => row.total)
    else => rows.sort_by(row => row.since)
  }

  if order.is_descending { rows.reverse() }
}
