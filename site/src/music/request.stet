// The track that the listener has asked to hear first, and how long that stands.
import json { Json }
import ./outline { Outline, RowId }
import ./track { Track, TrackKey }

// `keys` has each one that the row's track has had since it was asked for, because a queue that was
// copied before it was renamed has the old one.
pub data Request { row: RowId, keys: List<TrackKey> = [] }
pub Request is Json

// The request as it stands in this outline. It has to end as soon as its row goes, since the next
// row that's added may get the same id.
pub fn Request.follow(self, outline: Outline) -> Request? {
  track = try outline.rows[try outline.find(@row)].track()
  var keys = copy @keys
  keys.push_unique(track.key())
  Request { row: @row, keys }
}

// Whether a queue has the track. An old name only counts if no row has it now.
pub fn Request.is_met_by(self, heard: [Track], outline: Outline) -> Bool {
  heard.any(track => {
    key = track.key()
    if not @keys.has(key) { return false }
    filings = outline.rows.filter(row => row.track()?.key() == key)
    filings.is_empty() or filings.any(row => row.id == @row)
  })
}
