// The approvers' list of everyone's claims.
import fields
import text_search
import time
import extra/data_table { Query, ServerPage }
import server/backend { User }
import ../share/rates { Amount }
import ../share/status { Status }
import ./access { Viewer }
import ./account
import ./records { Claim }
import ./state { State }

// `since` is when the claim got its present status. An accepted one has its `version`, and a
// correction has its `difference` from the version before.
pub data ClaimRow {
  key id: Text,
  traveler: Text,
  purpose: Text,
  route: Text,
  left: time.Date,
  returned: time.Date,
  since: Moment,
  total: Amount,
  is_own: Bool,
  version: Int?,
  difference: Amount?,
}

pub ClaimRow is fields.Fields

export query list(user: User, db: State, wanted: Status, query: Query) -> ServerPage<ClaimRow> {
  who = access.viewer(user)
  access.check_is_approver(who)
  words = query.search_words()
  var rows = List<ClaimRow>()
  for found in db.claims.all_with_key(it => it.status, wanted.name) {
    stored = found.value()
    filed = access.as_approver(who, stored)

    // While a claim is being corrected, the version that stands is still listed as accepted.
    row = if filed.status() == wanted {
      row_for(db, who, found.key(), stored.owner, filed)
    } else {
      row_for(db, who, found.key(), stored.owner, access.version_of(filed, filed.count_versions()))
    }

    searched: Text = "{row.traveler} {row.purpose} {row.route}"
    if words.all(word => text_search.contains(searched, word)) { rows.push(row) }
  }

  sort(edit rows, query.order(wanted.usual_order()))
  query.page_of(rows)
}

fn row_for(db: State, who: Viewer, id: Str, traveler_id: Str, filed: Claim) -> ClaimRow {
  claim result.total == filed.latest.total

  trip = filed.statement.itinerary
  ClaimRow {
    id,
    traveler: account.name_of(db, traveler_id),
    purpose: trip.purpose,
    route: filed.statement.route(),
    left: trip.left.date,
    returned: trip.returned.date,
    since: filed.latest.at,
    total: filed.latest.total,
    is_own: traveler_id == who.id,
    version: if filed.status() is :accepted { filed.count_versions() } else { none },
    difference: filed.prior.last().map(kept => filed.latest.total - kept.step.total),
  }
}

fn sort(edit rows: List<ClaimRow>, order: data_table.Sort) {
  match order.field {
    "traveler" => rows.sort_by(row => text_search.fold(row.traveler))
    "purpose" => rows.sort_by(row => text_search.fold(row.purpose))
    "left" => rows.sort_by(row => row.left)
    "total" => rows.sort_by(row => row.total)
    else => rows.sort_by(row => row.since)
  }

  if order.is_descending { rows.reverse() }
}
