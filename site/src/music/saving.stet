// Which of a queue's tracks can go in a playlist, and why the others can't.
import ./dealer
import ./outline { RowId }
import ./pieces { Crate, Piece, is_whole_or_absent, keys_of }
import ./queue { joining_keeps_a_work_whole }
import ./track { Location, Track, TrackKey }
import ./waits { Waits }

// A track that can't be saved. If it has a location, `sharer` is another track that has the same.
pub data Fault { track: Track, sharer: Track? }

// The track or work at this row of the outline is left out.
pub data Omission { at: Size, faults: List<Fault> }

// `unsaved` has the places in the queue of the tracks that are left out, from 0.
pub data Saving {
  tracks: List<Track> = [],
  unsaved: Set<Size> = Set(),
  omissions: List<Omission> = [],
}

// Whether each of a piece's tracks has a location, which no other track in the queue has.
pub spec fn can_be_saved(piece: Piece, pieces: [Piece]) -> Bool {
  every track in piece.tracks {
    track.location is not none and tracks_of(pieces).count(it => it.location == track.location) == 1
  }
}

pub spec fn tracks_of(pieces: [Piece]) -> List<Track> { pieces.flat_map(piece => piece.tracks) }

pub fn sort_out(pieces: [Piece]) -> Saving {
  // It saves just the pieces that can be saved, whole and in order, and lists all the others.
  claim result.tracks == tracks_of(pieces.filter(piece => can_be_saved(piece, pieces)))
  claim result.omissions.map(it => it.at)
    == pieces.filter(piece => not can_be_saved(piece, pieces)).map(piece => piece.at)

  // Each track has a location, and no location comes twice.
  claim every track in result.tracks { track.location is not none }
  claim result.tracks.all_distinct(track => track.location)

  // If there's nothing to ask about, nothing is missing.
  claim if result.omissions.is_empty() { result.tracks == tracks_of(pieces) }

  queued = pieces.flat_map(piece => piece.tracks)
  sharing = queued.group_by(track => track.location)
  var saving = Saving {}
  for i, piece in pieces {
    invariant saving.tracks == tracks_of(pieces[..i].filter(it => can_be_saved(it, pieces)))
    invariant saving.omissions.map(it => it.at)
      == pieces[..i].filter(it => not can_be_saved(it, pieces)).map(it => it.at)

    faults = piece.tracks.filter_map(track => fault_of(track, sharing[track.location]))
    prove every track in piece.tracks {
      sharing.get(track.location)?.size == queued.count(it => it.location == track.location)
    }

    prove faults.is_empty() == every track in piece.tracks {
      track.location is not none and sharing[track.location].size == 1
    }

    prove faults.is_empty() == can_be_saved(piece, pieces)
    if faults.is_empty() {
      saving.tracks.extend(piece.tracks)
      continue
    }

    saving.omissions.push(Omission { at: piece.at, faults })
    for _ in piece.tracks { saving.unsaved.add(saving.tracks.size + saving.unsaved.size) }
  }

  prove every track in saving.tracks { queued.count(it => it.location == track.location) == 1 }
  prove every track in saving.tracks {
    saving.tracks.count(it => it.location == track.location) <= 1
  } by {
    saving_adds_no_location(pieces, pieces.size, track.location)
  }

  proof single_locations_differ(saving.tracks)
  saving
}

proof fn saving_adds_no_location(pieces: [Piece], done: Size, location: Location?) {
  require done <= pieces.size

  spec saved = tracks_of(pieces[..done].filter(it => can_be_saved(it, pieces)))
  claim saved.count(it => it.location == location)
    <= tracks_of(pieces[..done]).count(it => it.location == location)

  if done > 0 { saving_adds_no_location(pieces, done - 1, location) }
}

proof fn single_locations_differ(tracks: [Track]) {
  require every track in tracks { tracks.count(it => it.location == track.location) <= 1 }
  claim tracks.all_distinct(track => track.location)

  if tracks.size > 0 { single_locations_differ(tracks[..tracks.size - 1]) }
}

// `sharing` has all the queue's tracks whose location is this one's.
fn fault_of(track: Track, sharing: [Track]) -> Fault? {
  if track.location is none { return Fault { track, sharer: none } }
  if sharing.size == 1 { return none }
  Fault { track, sharer: sharing.first_where(it => it != track) }
}

// An unbroken work is saved whole and in order, or not at all.
pub proof fn no_work_is_saved_in_part(
  crate: Crate,
  limit: Size,
  waits: Waits,
  seed: Int,
  asked: RowId?,
) {
  claim if dealer.deal(crate, limit, waits, seed, asked: asked) returns dealt
      and sort_out(dealt.queue.pieces) returns saving {
    every at, row in crate.outline.rows {
      if row.is_work() {
        is_whole_or_absent(keys_of(crate.outline.tracks_in(at)), keys_of(saving.tracks))
      }
    }
  }

  if dealer.deal(crate, limit, waits, seed, asked: asked) returns dealt {
    pieces = dealt.queue.pieces
    prove every at, row in crate.outline.rows {
      if row.is_work() {
        is_whole_or_absent(
          keys_of(crate.outline.tracks_in(at)),
          keys_of(tracks_of(pieces.filter(it => can_be_saved(it, pieces)))),
        )
      }
    } by {
      if row.is_work() {
        whole_pieces_keep_a_work_whole(
          keys_of(crate.outline.tracks_in(at)),
          pieces.filter(it => can_be_saved(it, pieces)),
        )
      }
    }
  }
}

proof fn whole_pieces_keep_a_work_whole(work: [TrackKey], pieces: [Piece]) {
  require every piece in pieces { is_whole_or_absent(work, keys_of(piece.tracks)) }
  claim is_whole_or_absent(work, keys_of(tracks_of(pieces)))

  if pieces.size > 0 {
    before = pieces[..pieces.size - 1]
    whole_pieces_keep_a_work_whole(work, before)
    joining_keeps_a_work_whole(
      work,
      keys_of(tracks_of(before)),
      keys_of(pieces[pieces.size - 1].tracks),
    )
  }
}
