// Two movements may both be "Allegro" by Mozart. They count as one track, which keeps their works
// from playing, until the listener says that they're different.
import ./editing
import ./lengths { clock }
import ./outline { Outline, RowId }
import ./track { Track }

// The tracks in a row that share their title and artist with a track of another length.
pub fn namesakes_in(outline: Outline, at: Size) -> List<Track> {
  by_key = outline.tracks_in(0).group_by(track => track.key())
  outline.tracks_in(at).filter(track => {
    by_key.get(track.key()) is some(others) and others.any(other => other.seconds != track.seconds)
  })
}

pub spec fn differs_only_in_titles(before: Outline, after: Outline) -> Bool {
  after.rows.size == before.rows.size and every at, was in before.rows {
    row = after.rows[at]
    row.id == was.id and row.depth == was.depth and match (was.item, row.item) {
      (:track(a), :track(b)) => a.artist == b.artist and a.seconds == b.seconds
      else => row.item == was.item
    }
  }
}

// Puts their lengths in their titles, wherever they're filed, so that true copies stay copies.
pub fn tell_apart(edit outline: Outline, id: RowId) {
  claim differs_only_in_titles(old outline, outline)

  at = outline.find(id) else return
  namesakes = Set.of(namesakes_in(outline, at).map(track => (track.key(), track.seconds)))
  for row in copy outline.rows {
    invariant differs_only_in_titles(old outline, outline)

    if row.item is :track(track) and namesakes.has((track.key(), track.seconds)) {
      title = "{track.title} ({clock(track.seconds)})"
      editing.replace_item(edit outline, row.id, :track(Track { ..track, title }))
    }
  }
}
