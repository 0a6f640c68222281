// A queue is built from pieces, each of which is a single track or a whole unbroken work. This file
// cuts an outline into them, and sets aside those that no queue could hold.
import ./outline { Outline }
import ./track { Track, TrackKey, name_key }

// The rule for an unbroken work: either none of its tracks is played, or they all are, in order and
// with nothing between them.
pub spec fn is_whole_or_absent(work: [TrackKey], played: [TrackKey]) -> Bool {
  is_absent = every key in work { not played.has(key) }
  is_absent or any start in 0..=played.size - work.size { is_played_from(start, work, played) }
}

pub spec fn is_played_from(start: Int, work: [TrackKey], played: [TrackKey]) -> Bool {
  0 <= start <= played.size - work.size and every i in 0..work.size { played[start + i] == work[i] }
}

pub spec fn keys_of(tracks: [Track]) -> List<TrackKey> { tracks.map(track => track.key()) }

// `at` is the work's position in the outline.
pub data Work { at: Size, keys: List<TrackKey> }

// The keys and the length are worked out once, since the dealer asks for them at every turn. A
// work's `artist_key` is that of its first track.
pub type Piece {
  pub readonly at: Size,
  pub readonly tracks: List<Track>,
  pub readonly keys: List<TrackKey>,
  pub readonly artist_key: Text,
  pub readonly seconds: Int,
}
  claim not @tracks.is_empty()
  claim @keys == keys_of(@tracks) and @keys.all_distinct(key => key)
  claim @seconds == @tracks.sum(track => Int(track.seconds))

// Why a track or a work can't be played from where it's filed.
pub type Obstacle = empty | repeats(track: Track) | would_break(work_at: Size)

// What a row is to the dealer.
pub type Slot = folder | piece(Piece) | barred(Obstacle) | inside_work

// An outline that's ready to deal from, with a slot for each of its rows.
pub type Crate {
  pub readonly outline: Outline,
  pub readonly works: List<Work>,
  pub readonly slots: List<Slot>,
}
  claim @slots.size == @outline.rows.size
  // Every unbroken folder is listed, however deep it is.
  claim every at, row in @outline.rows {
    if row.is_work() {
      any work in @works { work.keys == keys_of(@outline.tracks_in(at)) }
    }
  }
  claim every at, slot in @slots {
    if slot is :piece(piece) {
      piece.at == at
        and piece.tracks == @outline.tracks_in(at)
        and every work in @works { is_whole_or_absent(work.keys, piece.keys) }
    }
  }

pub fn Crate.new(outline: Outline) -> Crate {
  claim identical(result.outline, outline)

  works = works_in(outline)
  var slots = List<Slot>(), work_end = 0
  for at, row in outline.rows {
    if at < work_end {
      slots.push(:inside_work)
    } else if row.is_work() or row.item is :track(_) {
      slots.push(cut(at, outline.tracks_in(at), works))
      work_end = outline.end_of(at)
    } else {
      slots.push(:folder)
    }
  }

  Crate { outline, works, slots }
}

pub fn Crate.piece_at(self, at: Size) -> read Piece {
  :piece(piece) = @slots[at] else panic("there's no piece at that row")
  piece
}

fn works_in(outline: Outline) -> List<Work> {
  var works = List<Work>()
  for at, row in outline.rows {
    if row.is_work() {
      works.push(Work { at, keys: outline.tracks_in(at).map(track => track.key()) })
    }
  }

  works
}

// Makes some tracks a piece, unless playing them would repeat a track or break a work. That's how a
// loose copy of a movement is kept from playing by itself.
fn cut(at: Size, tracks: [Track], works: [Work]) -> Slot {
  spec breaks_nothing = every work in works { is_whole_or_absent(work.keys, keys_of(tracks)) }
  spec repeats_nothing = keys_of(tracks).all_distinct(key => key)
  claim (result is :piece(_)) == (not tracks.is_empty() and repeats_nothing and breaks_nothing)
  claim if result is :piece(piece) { piece.at == at and piece.tracks == tracks }

  if tracks.is_empty() { return :barred(:empty) }
  keys = tracks.map(track => track.key())
  for i, key in keys {
    if keys[..i].has(key) { return :barred(:repeats(tracks[i])) }
  }

  for work in works {
    if breaks(keys, work.keys) { return :barred(:would_break(work.at)) }
  }

  seconds = tracks.sum(track => Int(track.seconds))
  :piece(Piece { at, tracks: tracks.list(), keys, artist_key: name_key(tracks[0].artist), seconds })
}

fn breaks(played: [TrackKey], work: [TrackKey]) -> Bool {
  claim result == not is_whole_or_absent(work, played)

  if not work.any(key => played.has(key)) { return false }
  for start in 0..=played.size - work.size {
    if played[start..start + work.size] == work { return false }
  }

  true
}
