// What a traveler's screen sends back with a decision, so that one that's out of date is refused.
import ../share/rates { Amount }
import ./records { Claim, Trip }

// This changes whenever the trip or its claim does. `steps` counts the claim's history.
pub data Stamp { id: Text, revision: Int, steps: Int }

pub fn Stamp.new(id: Str, trip: Trip, filed: Claim?) -> Stamp {
  Stamp {
    id,
    revision: trip.revision,
    steps: if filed is some(found) { found.earlier.size + 1 } else { 0 },
  }
}

// What they agree to submit. The rates, or another trip of theirs, can change the total by itself.
// `version` isn't an accepted version, and only has that name because open pages send it.
pub data Quote { version: Stamp, total: Amount }
