// Where a folder that plays in order begins. Left alone it begins at the top, so the end of a long
// one is never reached. If it resumes, it begins where it had got to. This is how it knows.
//
// An album's place isn't stored, since the outline may change between any two queues. Instead its
// pieces stand in a line, by how long each has waited since its last turn, and it begins at the
// front (line.stet). A piece that's dealt has its turn and goes to the back, so an album that plays
// straight through keeps its order with no more help. Three things would upset that, and for each a
// heard queue keeps a note (notes.stet):
//
// - A piece doesn't play when the album comes to it, for it's *passed over* or *unpicked*. It would
//   stay at the front day after day, so it has its turn all the same (missing.stet).
// - A piece plays before the album has come to it, for it's *requested* or it *filled* the trip. It
//   would go to the back too soon, so it keeps its place, and is early (early.stet). If the album
//   comes to a request in the same queue, it's *reached*, and has its turn there. If an early piece
//   is at the front as a later queue begins, it's *skipped*, and has its turn unplayed (this file).
// - A whole round plays in one queue. The album then begins at its top, though its line begins
//   where that queue did, so it's *rewound* into its own order (this file).
//
// So `resume_places` reads the line before a queue is dealt, and `hearing_of` writes the notes
// after.
import ./albums { is_album, is_plain, is_resuming, with_sides }
import ./early { filler_notes, request_notes }
import ./history { Hearing }
import ./line { Waiting, in_line, is_from_one_queue, longest_waiting, waiting_in }
import ./missing { Misses }
import ./notes { Note }
import ./pieces { Crate }
import ./queue { Queue }
import ./turn_time { TurnTime, lead_in }
import ./waits { Waits }

// The piece that has waited longest in a resuming folder, and the folder's child that holds it. An
// album has put the `rewound` pieces back in order, and would have begun at the `skipped` ones, if
// they hadn't played early.
pub data Place { piece_at: Size, child_at: Size, rewound: List<Size>, skipped: List<Size> }

// There's a place at the row of each resuming folder in which something can play.
pub fn resume_places(crate: Crate, limit: Size, waits: Waits) -> List<Place?> {
  outline = crate.outline
  var places = List<Place?>.filled(crate.slots.size, none)
  if not outline.rows.any(row => row.item is :folder(it) and it.resumes) { return places }
  var albums = Set<Size>()
  for at in 0..places.size {
    if is_album(outline, at) and is_resuming(outline, at) { albums.add(at) }
  }

  var all_waiting = waiting_in(crate, limit, waits, albums)
  for album in albums {
    edit waiting = all_waiting[album]
    rewound = rewind(edit waiting, crate, album, waits.queues + 1)
    skipped = skip_early(edit waiting, waits.queues + 1)
    for at in with_sides(outline, album) {
      end = outline.end_of(at)
      (from, to) =
        (waiting.partition_point(it => it.at < at), waiting.partition_point(it => it.at < end))
      piece_at = longest_waiting(waiting[from..to]) else continue
      child_at = outline.children_of(at).last_where(it => it <= piece_at) else panic("one holds it")
      places[at] = Place {
        piece_at,
        child_at,
        rewound: if at == album { copy rewound } else { [] },
        skipped: if at == album { copy skipped } else { [] },
      }
    }
  }

  places
}

// A plain album that begins at its top has to go on from there, and not from where its last queue
// began. This gives its pieces new places in its order if they need them, and returns them.
fn rewind(edit waiting: List<Waiting>, crate: Crate, album: Size, queue: Int) -> List<Size> {
  if not is_from_one_queue(waiting) or waiting.is_sorted_by(it => it.since) { return [] }
  if not is_plain(crate, album) { return [] }
  for i in 0..waiting.size {
    waiting[i].since = TurnTime { queue, track: lead_in, step: i - waiting.size }
  }

  waiting.map(it => it.at)
}

// Gives their turns to the early pieces at the front of an album's line, and returns them.
fn skip_early(edit waiting: List<Waiting>, queue: Int) -> List<Size> {
  var skipped = List<Size>()
  if not waiting.any(it => it.early != :no) { return skipped }
  for it in in_line(waiting) {
    if it.early == :no { break }
    turn = TurnTime { queue, track: lead_in, step: skipped.size }
    waiting[waiting.partition_point(other => other.at < it.at)].since = turn
    skipped.push(it.at)
  }

  skipped
}

// What to remember of a finished queue if it's heard. `misses` has followed it as it was dealt.
pub fn hearing_of(
  crate: Crate,
  waits: Waits,
  queue: Queue,
  misses: Misses,
  has_request: Bool,
) -> Hearing {
  var hearing = Hearing {
    tracks: queue.tracks.map(track => track.without_location()),
    notes: misses.notes(crate),
    requested: if has_request { queue.pieces[0].tracks.size } else { 0 },
  }

  if has_request {
    hearing.notes += request_notes(crate, waits, misses.places, queue, hearing)
  }

  hearing.notes += rewound_and_skipped_notes(crate, misses.places, queue)
  hearing.notes += filler_notes(crate, queue, has_request)
  hearing
}

// An album that has nothing in the queue doesn't move, so it has no such notes.
fn rewound_and_skipped_notes(crate: Crate, places: [Place?], queue: Queue) -> List<Note> {
  var notes = List<Note>()
  for at, place in places {
    if place is not some(it) or (it.rewound.is_empty() and it.skipped.is_empty()) { continue }
    dealt = Set.of(queue.keys)
    if crate.pieces_in(at).any(piece => dealt.has(crate.piece_at(piece).keys[0])) {
      notes.push(Note(crate, at, :rewound, it.rewound))
      notes.push(Note(crate, at, :skipped, it.skipped))
    }
  }

  notes.filter(it => not it.keys.is_empty())
}
