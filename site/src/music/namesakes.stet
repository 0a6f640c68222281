// Two movements may both be "Allegro" by Mozart. They count as one track, which keeps their works
// from playing, until the listener says that they're different.
import ./editing
import ./lengths { clock }
import ./outline { Outline, RowId }
import ./pieces { Crate }
import ./track { Track }

// Two sources may differ by this many seconds on the length of one recording.
const leeway = 2

// The tracks that keep a row from playing: its own if it repeats one, or else those of the work
// that it would break.
fn rivals_of(crate: Crate, at: Size) -> List<Track> {
  match crate.slots[at] {
    :barred(:repeats(_)) => crate.outline.tracks_in(at)
    :barred(:would_break(work)) => crate.outline.tracks_in(work)
    else => []
  }
}

// The tracks in a row that share their title and artist with a rival of another length.
pub fn namesakes_in(crate: Crate, at: Size) -> List<Track> {
  by_key = rivals_of(crate, at).group_by(track => track.key())
  crate.outline.tracks_in(at).filter(track => {
    by_key.get(track.key()) is some(others) and others.any(other => other.seconds != track.seconds)
  })
}

// The recording that a track is a copy of, going by its length. A tie goes to the first.
fn original_of(track: Track, recordings: [Track]) -> Track? {
  recordings
    .filter(it => (it.seconds - track.seconds).abs() <= leeway and it.key() == track.key())
    .min_by(it => (it.seconds - track.seconds).abs())
}

pub spec fn differs_only_in_titles(before: Outline, after: Outline) -> Bool {
  after.rows.size == before.rows.size and every at, was in before.rows {
    row = after.rows[at]
    row.id == was.id and row.depth == was.depth and match (was.item, row.item) {
      (:track(a), :track(b)) => a.artist == b.artist and a.seconds == b.seconds
      else => row.item == was.item
    }
  }
}

// Puts their lengths in their titles, and in those of their copies, so that these stay copies.
pub fn tell_apart(edit outline: Outline, id: RowId) {
  claim differs_only_in_titles(old outline, outline)

  at = outline.find(id) else return
  crate = Crate(outline)
  namesakes = namesakes_in(crate, at)
  recordings = namesakes + rivals_of(crate, at)
  for row in copy outline.rows {
    invariant differs_only_in_titles(old outline, outline)

    if row.item is :track(track)
        and original_of(track, recordings) is some(original)
        and namesakes.has(original) {
      title = "{track.title} ({clock(original.seconds)})"
      _ = editing.replace_item(edit outline, row, :track(Track { ..track, title }))
    }
  }
}
