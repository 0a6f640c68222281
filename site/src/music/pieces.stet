// A queue is built from pieces, each of which is a single track or a whole unbroken work. This file
// cuts an outline into them, and sets aside those that no queue could hold.
import ./outline { Outline }
import ./track { Track, TrackKey, name_key }

// The rule for an unbroken work: either none of its tracks is played, or they all are, in order and
// with nothing between them.
pub spec fn is_whole_or_absent(work: [TrackKey], played: [TrackKey]) -> Bool {
  is_absent = every key in work { not played.has(key) }
  is_absent or any start in 0..=played.size - work.size { is_played_from(start, work, played) }
}

pub spec fn is_played_from(start: Int, work: [TrackKey], played: [TrackKey]) -> Bool {
  0 <= start <= played.size - work.size and every i in 0..work.size { played[start + i] == work[i] }
}

pub spec fn keys_of(tracks: [Track]) -> List<TrackKey> { tracks.map(track => track.key()) }

pub spec fn is_inside_work(outline: Outline, at: Int) -> Bool {
  any outer in 0..at { outline.holds(outer, at) and outline.rows[outer].is_work() }
}

// Whether a row would be one entry of a queue: it's a track or a work, and isn't part of a work.
pub spec fn is_entry(outline: Outline, at: Size) -> Bool {
  at < outline.rows.size
    and (outline.rows[at].is_work() or outline.rows[at].item is :track(_))
    and not is_inside_work(outline, at)
}

// Whether some tracks, played by themselves, would break no work and repeat no track.
pub spec fn is_sound(outline: Outline, tracks: [Track]) -> Bool {
  keys_of(tracks).all_distinct(key => key) and every at, row in outline.rows {
    not row.is_work() or is_whole_or_absent(keys_of(outline.tracks_in(at)), keys_of(tracks))
  }
}

// Whether a row is an entry that would make a queue by itself, within the three rules.
pub spec fn can_play(outline: Outline, at: Size, limit: Int) -> Bool {
  is_entry(outline, at)
    and 0 < outline.tracks_in(at).sum(track => Int(track.seconds)) <= limit
    and is_sound(outline, outline.tracks_in(at))
}

// `at` is the work's position in the outline.
pub data Work { at: Size, keys: List<TrackKey> }

// The keys and the length are worked out once, since the dealer asks for them at every turn. A
// work's `artist_key` is that of its first track.
pub type Piece {
  pub readonly at: Size,
  pub readonly tracks: List<Track>,
  pub readonly keys: List<TrackKey>,
  pub readonly artist_key: Text,
  pub readonly seconds: Int,
}
  claim not @tracks.is_empty()
  claim @keys == keys_of(@tracks) and @keys.all_distinct(key => key)
  claim @seconds == @tracks.sum(track => Int(track.seconds))

// Why a track or a work can't be played from where it's filed.
pub type Obstacle = empty | repeats(track: Track) | would_break(work_at: Size)

// What a row is to the dealer.
pub type Slot = folder | piece(Piece) | barred(Obstacle) | inside_work

// An outline that's ready to deal from, with a slot for each of its rows.
pub type Crate {
  pub readonly outline: Outline,
  pub readonly works: List<Work>,
  pub readonly slots: List<Slot>,
}
  claim @slots.size == @outline.rows.size
  // Every unbroken folder is listed, however deep it is.
  claim every at, row in @outline.rows {
    if row.is_work() {
      any work in @works { work.keys == keys_of(@outline.tracks_in(at)) }
    }
  }
  claim every at, slot in @slots {
    if slot is :piece(piece) {
      piece.at == at
        and piece.tracks == @outline.tracks_in(at)
        and every work in @works { is_whole_or_absent(work.keys, piece.keys) }
    }
  }
  // Nothing is set aside without cause.
  claim every at, slot in @slots { is_slot_for(@outline, at, slot) }

spec fn is_slot_for(outline: Outline, at: Size, slot: Slot) -> Bool {
  match slot {
    :inside_work => is_inside_work(outline, at)
    :folder => not is_inside_work(outline, at) and not is_entry(outline, at)
    :piece(_) => is_entry(outline, at) and is_sound(outline, outline.tracks_in(at))
    :barred(_) => is_entry(outline, at)
      and (outline.tracks_in(at).is_empty() or not is_sound(outline, outline.tracks_in(at)))
  }
}

// The pieces that fit the commute are just the rows that can play.
pub proof fn pieces_can_play(crate: Crate, limit: Size) {
  claim every at, slot in crate.slots {
    can_play(crate.outline, at, limit) == (slot is :piece(piece) and piece.seconds <= limit)
  }
}

pub fn Crate.new(outline: Outline) -> Crate {
  claim identical(result.outline, outline)

  works = works_in(outline)
  var slots = List<Slot>(), work_end = 0
  for at, row in outline.rows {
    invariant work_end <= outline.rows.size and every inner in at..outline.rows.size {
      (inner < work_end) == any outer in 0..at {
        outline.holds(outer, inner) and outline.rows[outer].is_work()
      }
    }

    invariant slots.size == at and every i, slot in slots { is_slot_for(outline, i, slot) }

    prove (at < work_end) == is_inside_work(outline, at)
    if at < work_end {
      slots.push(:inside_work)
    } else if row.is_work() or row.item is :track(_) {
      slots.push(cut(at, outline.tracks_in(at), works))
      work_end = outline.end_of(at)
    } else {
      slots.push(:folder)
    }
  }

  Crate { outline, works, slots }
}

pub fn Crate.piece_at(self, at: Size) -> read Piece {
  :piece(piece) = @slots[at] else panic("there's no piece at that row")
  piece
}

// The rows of the pieces that a row is or holds, from top to bottom.
pub fn Crate.pieces_in(self, at: Size) -> List<Size> {
  @slots[at..@outline.end_of(at)].filter_map(slot => if slot is :piece(it) { it.at } else { none })
}

pub fn Crate.keys_at(self, pieces: [Size]) -> List<TrackKey> {
  pieces.flat_map(at => @piece_at(at).keys)
}

fn works_in(outline: Outline) -> List<Work> {
  claim every at, row in outline.rows {
    if row.is_work() {
      any work in result { work.keys == keys_of(outline.tracks_in(at)) }
    }
  }

  claim every work in result {
    work.at < outline.rows.size
      and outline.rows[work.at].is_work()
      and work.keys == keys_of(outline.tracks_in(work.at))
  }

  var works = List<Work>()
  for at, row in outline.rows {
    if row.is_work() {
      works.push(Work { at, keys: outline.tracks_in(at).map(track => track.key()) })
    }
  }

  works
}

// Makes some tracks a piece, unless playing them would repeat a track or break a work. That's how a
// loose copy of a movement is kept from playing by itself.
fn cut(at: Size, tracks: [Track], works: [Work]) -> Slot {
  spec breaks_nothing = every work in works { is_whole_or_absent(work.keys, keys_of(tracks)) }
  spec repeats_nothing = keys_of(tracks).all_distinct(key => key)
  claim (result is :piece(_)) == (not tracks.is_empty() and repeats_nothing and breaks_nothing)
  claim if result is :piece(piece) { piece.at == at and piece.tracks == tracks }

  if tracks.is_empty() { return :barred(:empty) }
  keys = tracks.map(track => track.key())
  for i, key in keys {
    if keys[..i].has(key) { return :barred(:repeats(tracks[i])) }
  }

  for work in works {
    if breaks(keys, work.keys) { return :barred(:would_break(work.at)) }
  }

  seconds = tracks.sum(track => Int(track.seconds))
  :piece(Piece { at, tracks: tracks.list(), keys, artist_key: name_key(tracks[0].artist), seconds })
}

fn breaks(played: [TrackKey], work: [TrackKey]) -> Bool {
  claim result == not is_whole_or_absent(work, played)

  if not work.any(key => played.has(key)) { return false }
  for start in 0..=played.size - work.size {
    if played[start..start + work.size] == work { return false }
  }

  true
}
