// Gives the tracks that were typed in their locations, from a playlist's entries.
import ./outline { Filing, Outline, Row }
import ./track { Track, TrackKey }

// How many tracks got a location, and how many still have none.
pub data Filled { outline: Outline, count: Int, missing: Int }

pub fn fill_in(outline: Outline, entries: [Filing]) -> Filled {
  // Nothing changes but the locations of tracks that had none.
  claim result.outline.rows.size == outline.rows.size and every at, was in outline.rows {
    row = result.outline.rows[at]
    row.id == was.id and row.depth == was.depth and match (was.item, row.item) {
      (:track(a), :track(b)) => a == b or a == Track { ..b, location: none }
      else => row.item == was.item
    }
  }

  // A track only gets a location from an entry that's the same track.
  claim every at, was in outline.rows {
    if was.item is :track(a) and result.outline.rows[at].item is :track(b) and a != b {
      any entry in entries {
        entry.item is :track(it) and it.key() == a.key() and it.location == b.location
      }
    }
  }

  listed = entries.filter_map(it => if it.item is :track(track) { track } else { none })
  by_key = listed.group_by(it => it.key())
  prove every key, group in by_key {
    every it in group {
      it.key() == key and any entry in entries { entry.item == :track(it) }
    }
  }

  filled = Outline { rows: outline.rows.map(row => filled_row(row, by_key)) }
  missing = count_missing(filled)
  Filled { outline: filled, count: count_missing(outline) - missing, missing }
}

fn filled_row(row: Row, by_key: Map<TrackKey, List<Track>>) -> Row {
  claim result == row
    or (row.item is :track(track)
      and track.location is none
      and by_key.get(track.key()) is some(same)
      and any it in same {
        result == Row { ..row, item: :track(Track { ..track, location: it.location }) }
      })

  track = row.track() else return row
  if track.location is not none { return row }
  same = by_key.get(track.key()) else return row
  nearest = same.min_by(it => (it.seconds - track.seconds).abs())
  Row { ..row, item: :track(Track { ..track, location: nearest?.location }) }
}

fn count_missing(outline: Outline) -> Int {
  outline.rows.count(row => row.item is :track(track) and track.location is none)
}
