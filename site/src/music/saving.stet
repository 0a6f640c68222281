// Which of a queue's tracks can go in a playlist, and why the others can't.
import ./history { Unsaved }
import ./pieces { Piece }
import ./track { Track }

// A track that can't be saved. If it has a location, `sharer` is another track that has the same.
pub data Fault { track: Track, sharer: Track? }

// The track or work at this row of the outline is left out.
pub data Omission { at: Size, faults: List<Fault> }

pub data Saving {
  tracks: List<Track> = [],
  unsaved: List<Unsaved> = [],
  omissions: List<Omission> = [],
}

pub fn sort_out(pieces: [Piece]) -> Saving {
  queued = pieces.flat_map(piece => piece.tracks)
  sharing = queued.group_by(track => track.location)
  var saving = Saving {}
  for piece in pieces {
    faults = piece.tracks.filter_map(track => fault_of(track, sharing[track.location]))
    if faults.is_empty() {
      saving.tracks.extend(piece.tracks)
      continue
    }

    saving.omissions.push(Omission { at: piece.at, faults })
    for key in piece.keys {
      saving.unsaved.push(Unsaved { track: saving.tracks.size + saving.unsaved.size, key })
    }
  }

  saving
}

// `sharing` has all the queue's tracks whose location is this one's.
fn fault_of(track: Track, sharing: [Track]) -> Fault? {
  if track.location is none { return Fault { track, sharer: none } }
  if sharing.size == 1 { return none }
  Fault { track, sharer: sharing.first_where(it => it != track) }
}
