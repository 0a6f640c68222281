// Deals a queue, one piece at a time, until the folders offer nothing more that fits.
import random
import ./history { Hearing }
import ./missing { Misses }
import ./opening { Opener, can_bring, opener_for }
import ./outline { RowId }
import ./picking { is_within_picks }
import ./pieces { Crate, can_play, is_whole_or_absent, keys_of, pieces_can_play }
import ./queue { Queue }
import ./resuming { hearing_of, resume_places }
import ./spacing { space_out, wanted_gap }
import ./turns { Offers, QueueProgress, Step, can_come_next }
import ./waits { Wait, Waits }

// Why a piece was chosen.
pub data Reason {
  steps: List<Step>,
  wait: Wait,
  // These two are from `space_out`.
  artist_gap: Int,
  held_back: List<Text>,
  // How many pieces were in its draw, and the chance that it had.
  drawn_among: Int,
  chance: F64,
  // If it was asked for, there were no steps and no draw.
  opener: Opener? = none,
}

// There's a reason for each of the queue's pieces. `hearing` is what to remember if it's heard.
pub data Deal { queue: Queue, reasons: List<Reason>, hearing: Hearing }

// The same seed deals the same queue. `asked` is the row of a track that's to open it.
pub fn deal(crate: Crate, limit: Size, waits: Waits, seed: Int, asked: RowId? = none) -> Deal {
  spec outline = crate.outline
  spec played = result.queue.pieces.flat_map(piece => piece.tracks)

  // An unbroken work appears whole and in order, or not at all.
  claim every at, row in outline.rows {
    if row.is_work() {
      is_whole_or_absent(keys_of(outline.tracks_in(at)), keys_of(played))
    }
  }

  // No track occurs twice.
  claim keys_of(played).all_distinct(key => key)

  // The queue never runs past the chosen length.
  claim played.sum(track => Int(track.seconds)) <= limit

  // It doesn't end while a track or a work would still fit, unless a Pick folder has left that out.
  spec seconds_left = limit - played.sum(track => Int(track.seconds))
  claim every at in 0..outline.rows.size {
    is_new = every key in keys_of(outline.tracks_in(at)) { not keys_of(played).has(key) }
    if can_play(outline, at, seconds_left) and is_new {
      picking.is_unpicked(outline, result.queue.pieces, at)
    }
  }

  // Whatever the folders say, the commute is only silent if nothing can play.
  claim result.queue.pieces.is_empty()
    == every at in 0..outline.rows.size { not can_play(outline, at, limit) }

  // No Pick folder plays more of its children than it was told to.
  claim is_within_picks(outline, result.queue.pieces)

  // Each piece is all that's filed at some row, which is a track or a work that can play.
  claim every piece in result.queue.pieces {
    can_play(outline, piece.at, limit) and piece.tracks == outline.tracks_in(piece.at)
  }

  // A track that's asked for opens the queue whenever it can, by itself or in a work. Its own
  // filing comes before any other.
  spec first = result.queue.pieces.first()
  claim every at, row in outline.rows {
    every entry in 0..outline.rows.size {
      if asked == row.id and can_bring(outline, entry, at, limit) {
        first is some(piece)
          and can_bring(outline, piece.at, at, limit)
          and (piece.at == entry or not outline.holds(entry, at))
          and result.reasons[0].opener == Opener { asked_at: at, piece_at: piece.at }
      }
    }
  }

  // No other entry is said to have been asked for.
  claim every i, reason in result.reasons {
    if reason.opener is some(it) {
      i == 0
        and can_bring(outline, it.piece_at, it.asked_at, limit)
        and asked == outline.rows[it.asked_at].id
    }
  }

  claim result.reasons.size == result.queue.pieces.size
  claim terminates

  proof pieces_can_play(crate, limit)
  var queue = Queue(limit, crate.works), reasons = List<Reason>()
  places = resume_places(crate, limit, waits)
  var progress = QueueProgress(crate, places), misses = Misses(places), rng = random.new(seed)
  proof picking.picking_none(outline)
  opening = opener_for(crate, limit, asked)
  if opening is some(opener) {
    piece = crate.piece_at(opener.piece_at)
    progress.take_turn(crate, queue, opener.piece_at, is_request: true)
    misses.open_with(crate, opener.piece_at)
    reasons.push(reason_for(opener, waits.of(piece.keys)))
    proof picking.picking_one_more(outline, queue.pieces, piece)
    queue.add(piece)
  }

  loop {
    decreases queue.seconds_left()
    invariant queue.tracks == queue.pieces.flat_map(piece => piece.tracks)
    invariant queue.keys == keys_of(queue.tracks) and queue.keys.all_distinct(key => key)
    invariant opening is not some(it) or queue.pieces.first()?.at == it.piece_at

    // The prover can find these two, but they say why the claims hold.
    invariant progress.follows(crate, queue.pieces) and is_within_picks(outline, queue.pieces)
    invariant every piece in queue.pieces {
      can_play(outline, piece.at, limit) and piece.tracks == outline.tracks_in(piece.at)
    }

    offers = progress.offers(crate, queue)
    spaced = space_out(crate, queue, pieces_on_offer(crate, offers))
    if spaced.kept.is_empty() { break }
    weights = spaced.kept.map(at => offers.shares[at] * waits.weight_of(crate.piece_at(at).keys))
    drawn = rng.weighted(weights) else panic("each piece on offer has a weight above zero")
    at = spaced.kept[drawn]
    misses.see_draw(crate, queue, offers, spaced.kept, at)

    reasons.push(Reason {
      steps: progress.steps_to(crate, at, offers),
      wait: waits.of(crate.piece_at(at).keys),
      artist_gap: spaced.gap,
      held_back: spaced.held_back,
      drawn_among: weights.size,
      chance: weights[drawn] / weights.sum(),
    })

    progress.take_turn(crate, queue, at, is_request: false)
    proof picking.picking_one_more(outline, queue.pieces, crate.piece_at(at))
    spec seconds_before = queue.seconds_left()
    prove crate.piece_at(at).seconds > 0
    prove crate.piece_at(at).at == at and crate.piece_at(at).tracks == outline.tracks_in(at)
    prove can_play(outline, at, limit)
    queue.add(crate.piece_at(at))
    prove 0 <= queue.seconds_left() < seconds_before
  }

  prove every at in 0..outline.rows.size { not can_come_next(crate, queue, at) }
  proof pieces_can_play(crate, queue.seconds_left())
  prove queue.pieces.first() is not some(it) or can_play(outline, it.at, limit)
  hearing = hearing_of(crate, waits, queue, misses, opening is not none)
  Deal { queue, reasons, hearing }
}

fn reason_for(opener: Opener, wait: Wait) -> Reason {
  Reason {
    steps: [],
    wait,
    artist_gap: wanted_gap,
    held_back: [],
    drawn_among: 0,
    chance: 1.0,
    opener,
  }
}

// The positions of the pieces that could come next.
fn pieces_on_offer(crate: Crate, offers: Offers) -> List<Size> {
  proved require offers.shares.size == crate.slots.size
  claim every at in result { at < crate.slots.size }
  claim every at, slot in crate.slots {
    result.has(at) == (offers.shares[at] > 0.0 and slot is :piece(_))
  }

  var offered = List<Size>()
  for at, slot in crate.slots {
    if offers.shares[at] > 0.0 and slot is :piece(_) { offered.push(at) }
  }

  offered
}
