// The track that the listener has asked to hear first, and how long that stands.
import json { Json }
import ./outline { Outline, RowId }
import ./track { Track, TrackKey }

// `keys` has each one that the row's track has had since it was asked for, because a queue that was
// copied before it was renamed has the old one.
pub data Request { row: RowId, keys: List<TrackKey> = [] }
pub Request is Json

// The request as it stands in this outline. It has to end as soon as its row goes, since the next
// row that's added may get the same id.
pub fn Request.follow(self, outline: Outline) -> Request? {
  claim (result is not none) == any row in outline.rows { row.id == @row and row.item is :track(_) }
  claim if result is some(now) {
    now.row == @row and every key in @keys { now.keys.has(key) } and every row in outline.rows {
      if row.id == @row and row.item is :track(track) { now.keys.has(track.key()) }
    }
  }

  track = try outline.rows[try outline.find(@row)].track()
  var keys = copy @keys
  keys.push_unique(track.key())
  Request { row: @row, keys }
}

// Whether a queue has the track. An old name only counts if no row has it now.
pub fn Request.is_met_by(self, heard: [Track], outline: Outline) -> Bool {
  spec has_its_track = any row in outline.rows {
    row.id == @row and any it in heard { row.track()?.key() == it.key() }
  }

  spec has_an_old_name = any it in heard {
    @keys.has(it.key()) and every row in outline.rows { row.track()?.key() != it.key() }
  }

  claim result == (has_its_track or has_an_old_name)

  now = outline.rows.first_where(row => row.id == @row)?.track()?.key()
  heard.map(track => track.key()).any(key => {
    key == now or (@keys.has(key) and not outline.rows.any(row => row.track()?.key() == key))
  })
}
