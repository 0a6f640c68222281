// Where a folder that plays in order begins. Left alone it begins at the top, so the end of a long
// one is never reached. If it resumes, it begins at whatever has waited longest. A plain album's
// turns are kept in its own order, so that's where it had got to.
import ./albums { is_album, is_plain, is_resuming, with_sides }
import ./line { Waiting, in_line, is_from_one_queue, longest_waiting, waiting_in }
import ./outline
import ./pieces { Crate }
import ./turn_time { TurnTime, lead_in }
import ./waits { Waits }

// The piece that has waited longest in a resuming folder, and the folder's child that holds it. An
// album has put the `rewound` pieces back in order, and would have begun at the `skipped` ones, if
// they hadn't played early.
pub data Place { piece_at: Size, child_at: Size, rewound: List<Size>, skipped: List<Size> }

// There's a place at the row of each resuming folder in which something can play.
pub fn resume_places(crate: Crate, limit: Size, waits: Waits) -> List<Place?> {
  outline = crate.outline
  var places = List<Place?>.filled(crate.slots.size, none)
  if not outline.rows.any(row => row.item is :folder(it) and it.resumes) { return places }
  var albums = Set<Size>()
  for at in 0..places.size {
    if is_album(outline, at) and is_resuming(outline, at) { albums.add(at) }
  }

  var all_waiting = waiting_in(crate, limit, waits, albums)
  for album in albums {
    edit waiting = all_waiting[album]
    rewound = rewind(edit waiting, crate, album, waits.queues + 1)
    skipped = skip_early(edit waiting, waits.queues + 1)
    for at in with_sides(outline, album) {
      end = outline.end_of(at)
      (from, to) =
        (waiting.partition_point(it => it.at < at), waiting.partition_point(it => it.at < end))
      piece_at = longest_waiting(waiting[from..to]) else continue
      child_at = outline.children_of(at).last_where(it => it <= piece_at) else panic("one holds it")
      places[at] = Place {
        piece_at,
        child_at,
        rewound: if at == album { copy rewound } else { [] },
        skipped: if at == album { copy skipped } else { [] },
      }
    }
  }

  places
}

// A plain album that begins at its top has to go on from there, and not from where its last queue
// began. This gives its pieces new turns in its own order if they need them, and returns them.
fn rewind(edit waiting: List<Waiting>, crate: Crate, album: Size, queue: Int) -> List<Size> {
  if not is_from_one_queue(waiting) or waiting.is_sorted_by(it => it.since) { return [] }
  if not is_plain(crate, album) { return [] }
  for i in 0..waiting.size {
    waiting[i].since = TurnTime { queue, track: lead_in, step: i - waiting.size }
  }

  waiting.map(it => it.at)
}

// Gives their turns to the early pieces at the front of an album's line, and returns them.
fn skip_early(edit waiting: List<Waiting>, queue: Int) -> List<Size> {
  var skipped = List<Size>()
  if not waiting.any(it => it.early != :no) { return skipped }
  for it in in_line(waiting) {
    if it.early == :no { break }
    turn = TurnTime { queue, track: lead_in, step: skipped.size }
    waiting[waiting.partition_point(other => other.at < it.at)].since = turn
    skipped.push(it.at)
  }

  skipped
}
