// Keeps a request from changing an album's order. What's asked for stays where it is in the album's
// line, and only has its turn once the album comes to it.
import ./history { Miss, Missed, Waits }
import ./missing { missed_in, pieces_in }
import ./pieces { Crate }
import ./queue { Queue }
import ./resuming { Place, Waiting, in_line, is_album, waiting_in }

// What the albums began after, since an earlier request had taken it. An album that has nothing in
// the queue doesn't move.
pub fn skipped_turns(crate: Crate, places: [Place?], queue: Queue) -> List<Missed> {
  var missed = List<Missed>()
  for at, place in places {
    if place is not some(it) or it.skipped.is_empty() { continue }
    dealt = Set.of(queue.keys)
    if pieces_in(crate, at).any(piece => dealt.has(crate.piece_at(piece).keys[0])) {
      missed.push(missed_in(crate, at, :skipped, 0, it.skipped))
    }
  }

  missed
}

// Whether each album that has the request came to it in the queue that it opens, and if so where.
// `missed` has the queue's other turns. An album that doesn't resume counts too, since it may
// later.
pub fn requested_turns(
  crate: Crate,
  waits: Waits,
  places: [Place?],
  queue: Queue,
  missed: [Missed],
) -> List<Missed> {
  (outline, opener) = (crate.outline, queue.pieces[0])
  filings = pieces_in(crate, 0).filter(at => crate.piece_at(at).keys == opener.keys)
  albums =
    Set.of(filings.flat_map(at => outline.folders_above(at)).filter(at => is_album(outline, at)))

  var alone = Waits()
  alone.hear(queue.keys, missed, requested: opener.keys.size)
  turns = waiting_in(crate, queue.limit, alone, albums)
  var found = List<Missed>()
  for album, waiting in waiting_in(crate, queue.limit, waits, albums) {
    var line = waiting, taken = Set.of(filings)
    if places[album] is some(place) {
      line = in_line(waiting)[place.skipped.size..].list()
      taken.extend(unpicked_for_request(crate, queue, album))
    }

    for (how, track), pieces in go_down(line, taken, turns[album]) {
      found.push(missed_in(crate, album, how, track, pieces))
    }
  }

  found
}

// An album comes to what a request took once all that's before it in line has had its turn.
// `in_queue` has the turns that were had in this queue.
fn go_down(
  line: [Waiting],
  taken: Set<Size>,
  in_queue: [Waiting],
) -> Map<(Miss, Size), List<Size>> {
  turns = Map.of(in_queue.filter(it => it.turn.queue > 0), it => (it.at, it.turn))
  var found = Map<(Miss, Size), List<Size>>(), track: Size = 0, has_come = true
  for it in line {
    if turns.get(it.at) is some(turn) {
      latest = if turn.step < 0 { turn.track - 1 } else { turn.track }
      if latest > track { track = Size(latest) }
    } else if taken.has(it.at) {
      found.get_or_insert(if has_come { (:reached, track) } else { (:early, 0) }, []).push(it.at)
    } else {
      has_come = false
    }
  }

  found
}

// What the Pick folders in an album left out, if the request was all that they played.
fn unpicked_for_request(crate: Crate, queue: Queue, album: Size) -> List<Size> {
  (outline, asked) = (crate.outline, queue.pieces[0].at)
  path = (outline.folders_above(asked) + [asked]).filter(at => album <= at < outline.end_of(album))
  var unpicked = List<Size>()
  for level in 1..path.size {
    (folder, child) = (path[level - 1], path[level])
    (end, child_end) = (outline.end_of(folder), outline.end_of(child))
    if outline.rows[folder].folder()?.way != :pick { continue }
    if queue.pieces[1..].any(it => folder < it.at < end) { continue }
    unpicked += pieces_in(crate, folder).filter(at => not child <= at < child_end)
  }

  unpicked
}
