// Which piece opens the queue when the listener has asked for a track. The three rules come first,
// so a movement brings its whole work, and a track that can't play has to wait.
import ./lengths { clock }
import ./outline { Outline, RowId }
import ./pieces { Crate, can_play, is_entry, keys_of, pieces_can_play }

// The row of the track that was asked for, and that of the piece that has it.
pub data Opener { asked_at: Size, piece_at: Size }

// Whether a row is a track, and an entry that can play has that row, or is a work with that track.
pub spec fn can_bring(outline: Outline, entry: Size, at: Size, limit: Size) -> Bool {
  can_play(outline, entry, limit)
    and at < outline.rows.size
    and outline.rows[at].item is :track(track)
    and (outline.holds(entry, at)
      or (outline.rows[entry].is_work() and keys_of(outline.tracks_in(entry)).has(track.key())))
}

pub fn opener_for(crate: Crate, limit: Size, asked: RowId?) -> Opener? {
  spec outline = crate.outline
  claim if result is some(it) {
    can_bring(outline, it.piece_at, it.asked_at, limit) and asked == outline.rows[it.asked_at].id
  }

  claim every at, row in outline.rows {
    every entry in 0..outline.rows.size {
      if asked == row.id and can_bring(outline, entry, at, limit) {
        result is some(it)
          and it.asked_at == at
          and (it.piece_at == entry or not outline.holds(entry, at))
      }
    }
  }

  asked_at = try crate.outline.find(try asked)
  Opener { asked_at, piece_at: try bearer_of(crate, limit, asked_at) }
}

// The piece that has the track's own row, or else the first work that has it from another filing.
fn bearer_of(crate: Crate, limit: Size, asked_at: Size) -> Size? {
  proved require asked_at < crate.outline.rows.size
  claim if result is some(at) { can_bring(crate.outline, at, asked_at, limit) }
  claim every entry in 0..crate.outline.rows.size {
    if can_bring(crate.outline, entry, asked_at, limit) {
      result is some(at) and (at == entry or not crate.outline.holds(entry, asked_at))
    }
  }

  proof pieces_can_play(crate, limit)
  outline = crate.outline
  key = try outline.rows[asked_at].track()?.key()
  own = crate.slots.find_where(slot => {
    slot is :piece(it) and it.seconds <= limit and it.at <= asked_at < outline.end_of(it.at)
  })

  if own is some(at) {
    prove every entry in 0..outline.rows.size {
      if is_entry(outline, entry) and outline.holds(entry, asked_at) { entry == at }
    } by {
      if is_entry(outline, entry) and outline.holds(entry, asked_at) {
        a_row_has_one_entry(outline, entry, at, asked_at)
      }
    }

    return at
  }

  crate.slots.find_where(slot => {
    slot is :piece(it)
      and it.seconds <= limit
      and outline.rows[it.at].is_work()
      and it.keys.has(key)
  })
}

proof fn a_row_has_one_entry(outline: Outline, one: Size, other: Size, at: Size) {
  require is_entry(outline, one) and outline.holds(one, at)
  require is_entry(outline, other) and outline.holds(other, at)
  claim one == other
}

// Why a track that was asked for can't open the queue by itself, or none if it can.
pub fn describe_hitch(crate: Crate, limit: Size, asked_at: Size) -> Text? {
  require asked_at < crate.outline.rows.size

  if bearer_of(crate, limit, asked_at) is some(at) {
    if at == asked_at { return none }
    return "It's part of an unbroken work, so the whole work opens the queue."
  }

  at = bearer_of(crate, Size.largest(), asked_at)
    else return "It has to wait, since playing it would break a work or repeat a track."
  subject = if at == asked_at { "it" } else { "its unbroken work" }
  length = clock(crate.piece_at(at).seconds)
  "It has to wait, since {subject} lasts {length}, and the commute is only {clock(limit)}."
}
