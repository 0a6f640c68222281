// Which piece opens the queue when the listener has asked for a track. The three rules come first,
// so a movement brings its whole work, and a track that can't play has to wait.
import ./lengths { clock }
import ./outline { RowId }
import ./pieces { Crate }

// The row of the track that was asked for, and that of the piece that has it.
pub data Opener { asked_at: Size, piece_at: Size }

pub fn opener_for(crate: Crate, limit: Size, asked: RowId?) -> Opener? {
  asked_at = try crate.outline.find(try asked)
  piece_at = try bearers_of(crate, asked_at).first_where(at => crate.piece_at(at).seconds <= limit)
  Opener { asked_at, piece_at }
}

// The pieces that could bring a track: the one that has its row, and then the works that have it
// from another filing.
fn bearers_of(crate: Crate, asked_at: Size) -> List<Size> {
  outline = crate.outline
  key = outline.rows[asked_at].track()?.key() else return []
  var own = List<Size>(), works = List<Size>()
  for at, slot in crate.slots {
    :piece(piece) = slot else continue
    if at <= asked_at < outline.end_of(at) {
      own.push(at)
    } else if outline.rows[at].is_work() and piece.keys.has(key) {
      works.push(at)
    }
  }

  own + works
}

// Why a track that was asked for can't open the queue by itself, or none if it can.
pub fn describe_hitch(crate: Crate, limit: Size, asked_at: Size) -> Text? {
  if opener_for(crate, limit, crate.outline.rows[asked_at].id) is some(opener) {
    if opener.piece_at == asked_at { return none }
    return "It's part of an unbroken work, so the whole work opens the queue."
  }

  at = bearers_of(crate, asked_at).first()
    else return "It has to wait, since playing it would break a work or repeat a track."
  subject = if at == asked_at { "it" } else { "its unbroken work" }
  length = clock(crate.piece_at(at).seconds)
  "It has to wait, since {subject} lasts {length}, and the commute is only {clock(limit)}."
}
