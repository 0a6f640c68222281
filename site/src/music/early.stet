// Finds what a queue played before its album had come to it: a request, or what only filled the
// trip. An album that doesn't resume gets these notes too, since it may later.
import ./albums { is_album, is_plain }
import ./history { Hearing }
import ./line { Waiting, in_line, waiting_in }
import ./notes { Event, Note }
import ./pieces { Crate, Slot }
import ./queue { Queue }
import ./resuming { Place }
import ./waits { Waits }

// A piece that a folder dealt, and the seconds that were left for it.
data Entry { at: Size, room: Int }

// What each plain album played after it had passed something over for lack of room. A request isn't
// an album's first entry.
pub fn filler_notes(crate: Crate, queue: Queue, has_request: Bool) -> List<Note> {
  var dealt = Map<Size, List<Entry>>(), room: Int = queue.limit
  for i, piece in queue.pieces {
    if i > 0 or not has_request {
      for folder in crate.outline.folders_above(piece.at) {
        dealt.get_or_insert(folder, []).push(Entry { at: piece.at, room })
      }
    }

    room -= piece.seconds
  }

  keys = Set.of(queue.keys)
  var notes = List<Note>()
  for album, entries in dealt {
    if not (is_plain(crate, album) and is_album(crate.outline, album)) { continue }
    for i in 1..entries.size {
      (from, to) = (entries[i - 1], entries[i])
      has_stopped = goes_by(crate, album, from.at, to.at, slot => {
        slot is :piece(it) and to.room < it.seconds <= queue.limit and not keys.has(it.keys[0])
      })

      if has_stopped {
        notes.push(Note(crate, album, :filled, entries[i..].map(it => it.at)))
        break
      }
    }
  }

  notes
}

// Whether an album goes by such a slot from one piece to another, which may be by way of its top.
fn goes_by(crate: Crate, album: Size, from: Size, to: Size, is_such: fn(Slot) -> Bool) -> Bool {
  if from < to { return crate.slots[from + 1..to].any(is_such) }
  crate.slots[from + 1..crate.outline.end_of(album)].any(is_such)
    or crate.slots[album..to].any(is_such)
}

// Whether each album that has the request came to it in the queue that it opens, and if so where.
// `so_far` is that queue, with the turns that were missed in it.
pub fn request_notes(
  crate: Crate,
  waits: Waits,
  places: [Place?],
  queue: Queue,
  so_far: Hearing,
) -> List<Note> {
  (outline, opener) = (crate.outline, queue.pieces[0])
  filings = crate.pieces_in(0).filter(at => crate.piece_at(at).keys == opener.keys)
  albums =
    Set.of(filings.flat_map(at => outline.folders_above(at)).filter(at => is_album(outline, at)))

  var alone = Waits()
  alone.hear_with_keys(so_far, queue.keys)
  in_queue = waiting_in(crate, queue.limit, alone, albums)
  var notes = List<Note>()
  for album, waiting in waiting_in(crate, queue.limit, waits, albums) {
    var line = copy waiting, skipped = List<Size>(), taken = Set.of(filings)
    if places[album] is some(place) {
      (line, skipped) = (in_line(waiting), copy place.skipped)
      line.rotate_left(skipped.size)
      taken.extend(unpicked_for_request(crate, queue, album))
    }

    for event, pieces in reached_or_requested(line, taken, skipped, in_queue[album]) {
      notes.push(Note(crate, album, event, pieces))
    }
  }

  notes
}

// Sorts the pieces that a request has `taken` into those that the album reached, and those that are
// early. It reaches one once all that's before it in `line` has had a turn `in_queue`. What was
// `skipped` is at the back of the line, and may be reached, but isn't early a second time.
fn reached_or_requested(
  line: [Waiting],
  taken: Set<Size>,
  skipped: [Size],
  in_queue: [Waiting],
) -> Map<Event, List<Size>> {
  turns = Map.of(in_queue.filter(it => it.since.queue > 0), it => (it.at, it.since))
  var found = Map<Event, List<Size>>(), track: Size = 0, has_come = true
  for it in line {
    if turns.get(it.at) is some(turn) {
      latest = if turn.step < 0 { turn.track - 1 } else { turn.track }
      if latest > track { track = Size(latest) }
    } else if not taken.has(it.at) {
      has_come = false
    } else if has_come {
      found.get_or_insert(:reached(track), []).push(it.at)
    } else if not skipped.has(it.at) {
      found.get_or_insert(:requested, []).push(it.at)
    }
  }

  found
}

// What the Pick folders in an album left out, if the request was all that they played.
fn unpicked_for_request(crate: Crate, queue: Queue, album: Size) -> List<Size> {
  (outline, asked) = (crate.outline, queue.pieces[0].at)
  path = (outline.folders_above(asked) + [asked]).filter(at => album <= at < outline.end_of(album))
  var unpicked = List<Size>()
  for level in 1..path.size {
    (folder, child) = (path[level - 1], path[level])
    (end, child_end) = (outline.end_of(folder), outline.end_of(child))
    if outline.way_at(folder) != :pick { continue }
    if queue.pieces[1..].any(it => folder < it.at < end) { continue }
    unpicked += crate.pieces_in(folder).filter(at => not child <= at < child_end)
  }

  unpicked
}
