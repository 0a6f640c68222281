// Deals a queue, one piece at a time, until the folders offer nothing more that fits.
import random
import ./history { Wait, Waits }
import ./pieces { Crate, Piece, can_play, is_whole_or_absent, keys_of, pieces_can_play }
import ./queue { Queue }
import ./spacing { space_out }
import ./turns { Offers, Step, Turns }

// Why a piece was chosen.
pub data Reason {
  steps: List<Step>,
  wait: Wait,
  // These two are from `space_out`.
  artist_gap: Int,
  held_back: List<Text>,
  // How many pieces were in its draw, and the chance that it had.
  drawn_among: Int,
  chance: F64,
}

// There's a reason for each of the queue's pieces.
pub data Deal { queue: Queue, reasons: List<Reason> }

// The same seed deals the same queue.
pub fn deal(crate: Crate, limit: Size, waits: Waits, seed: Int) -> Deal {
  spec outline = crate.outline
  spec played = result.queue.pieces.flat_map(piece => piece.tracks)

  // An unbroken work appears whole and in order, or not at all.
  claim every at, row in outline.rows {
    if row.is_work() {
      is_whole_or_absent(keys_of(outline.tracks_in(at)), keys_of(played))
    }
  }

  // No track occurs twice.
  claim keys_of(played).all_distinct(key => key)

  // The queue never runs past the chosen length.
  claim played.sum(track => Int(track.seconds)) <= limit

  // Each piece is all that's filed at some row, which is a track or a work that can play.
  claim every piece in result.queue.pieces {
    can_play(outline, piece.at, limit) and piece.tracks == outline.tracks_in(piece.at)
  }

  claim result.reasons.size == result.queue.pieces.size

  proof pieces_can_play(crate, limit)
  var queue = Queue(limit, crate.works), reasons = List<Reason>()
  var turns = Turns(crate, limit, waits), rng = random.new(seed)
  loop {
    offers = turns.offers(crate, queue)
    spaced = space_out(crate, queue, pieces_on_offer(crate, queue, offers))
    weights = spaced.kept.map(at => offers.shares[at] * waits.of(crate.piece_at(at).keys).weight())
    drawn = rng.weighted(weights) else break
    at = spaced.kept[drawn]

    reasons.push(Reason {
      steps: turns.take_turn(crate.outline, at, offers),
      wait: waits.of(crate.piece_at(at).keys),
      artist_gap: spaced.gap,
      held_back: spaced.held_back,
      drawn_among: weights.size,
      chance: weights[drawn] / weights.sum(),
    })

    queue.add(crate.piece_at(at))
  }

  Deal { queue, reasons }
}

// The positions of the pieces that could come next.
fn pieces_on_offer(crate: Crate, queue: Queue, offers: Offers) -> List<Size> {
  claim every at in result {
    at < crate.slots.size and crate.slots[at] is :piece(piece) and queue.accepts(piece)
  }

  var offered = List<Size>()
  for at, slot in crate.slots {
    if offers.shares[at] > 0.0 and slot is :piece(piece) and queue.accepts(piece) {
      offered.push(at)
    }
  }

  offered
}
