// Gives the tracks that were typed in their locations, from a playlist's entries.
import ./outline { Filing, Outline, Row }
import ./track { Track }

// How many tracks got a location, and how many still have none.
pub data Filled { outline: Outline, count: Int, missing: Int }

pub fn fill_in(outline: Outline, entries: [Filing]) -> Filled {
  // Nothing changes but the locations of tracks that had none.
  claim result.outline.rows.size == outline.rows.size and every at, was in outline.rows {
    row = result.outline.rows[at]
    row.id == was.id and row.depth == was.depth and match (was.item, row.item) {
      (:track(a), :track(b)) => a == b or a == Track { ..b, location: none }
      else => row.item == was.item
    }
  }

  by_key = entries
    .filter_map(it => if it.item is :track(track) { track } else { none })
    .group_by(it => it.key())
  filled = Outline {
    rows: outline.rows.map(row => {
      track = row.track() else return row
      if track.location is not none { return row }
      same = by_key.get(track.key()) else return row
      nearest = same.min_by(it => (it.seconds - track.seconds).abs())
      Row { ..row, item: :track(Track { ..track, location: nearest?.location }) }
    }),
  }

  missing = count_missing(filled)
  Filled { outline: filled, count: count_missing(outline) - missing, missing }
}

fn count_missing(outline: Outline) -> Int {
  outline.rows.count(row => row.item is :track(track) and track.location is none)
}
