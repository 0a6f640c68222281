// Where a folder that plays in order begins. Left alone it begins at the top, so the end of a long
// one is never reached. If it resumes, it begins at whatever has waited longest. A plain album's
// turns are kept in its own order, so that's where it had got to.
import ./albums { heir_of, is_album, is_plain, is_resuming, with_sides }
import ./history { FolderTag, Miss }
import ./outline
import ./pieces { Crate }
import ./track { TrackKey }
import ./waits { TurnTime, Waits, before_the_queue }

// The piece that has waited longest in a resuming folder, and the folder's child that holds it. An
// album has put the `rewound` pieces back in order, and would have begun at the `skipped` ones, if
// they hadn't played early.
pub data Place { piece_at: Size, child_at: Size, rewound: List<Size>, skipped: List<Size> }

// There's a place at the row of each resuming folder in which something can play.
pub fn resume_places(crate: Crate, limit: Size, waits: Waits) -> List<Place?> {
  outline = crate.outline
  var places = List<Place?>.filled(crate.slots.size, none)
  if not outline.rows.any(row => row.item is :folder(it) and it.resumes) { return places }
  var albums = Set<Size>()
  for at in 0..places.size {
    if is_album(outline, at) and is_resuming(outline, at) { albums.add(at) }
  }

  var all_waiting = waiting_in(crate, limit, waits, albums)
  for album in albums {
    edit waiting = all_waiting[album]
    rewound = rewind(edit waiting, crate, album, waits.queues + 1)
    skipped = skip_early(edit waiting, waits.queues + 1)
    for at in with_sides(outline, album) {
      end = outline.end_of(at)
      (from, to) =
        (waiting.partition_point(it => it.at < at), waiting.partition_point(it => it.at < end))
      piece_at = longest_waiting(waiting[from..to]) else continue
      child_at = outline.children_of(at).last_where(it => it <= piece_at) else panic("one holds it")
      places[at] = Place {
        piece_at,
        child_at,
        rewound: if at == album { copy rewound } else { [] },
        skipped: if at == album { copy skipped } else { [] },
      }
    }
  }

  places
}

// A piece that can play, and when it last had its turn. It's early if a request has taken it since,
// or if it's a filler, whose `turn` only stands for its place in line.
pub data Waiting { at: Size, turn: TurnTime, is_early: Bool = false, is_filler: Bool = false }

// What's waiting in each of the albums, from the top down.
pub fn waiting_in(
  crate: Crate,
  limit: Size,
  waits: Waits,
  albums: Set<Size>,
) -> Map<Size, List<Waiting>> {
  outline = crate.outline
  var turns = crate.slots.map(slot => {
    if slot is :piece(it) { waits.last_turn_of(it.keys) } else { TurnTime {} }
  })

  var tags = Map<(Size, Miss), List<FolderTag>>()
  for (folder, how), missed in waits.last_missed {
    at = folder.find_in(outline) else continue
    match how {
      :passed_over => count_missed(edit turns, crate, at, missed)
      :unpicked => tags.get_or_insert((at, how), []).push(folder)
      else => tags.get_or_insert((heir_of(outline, at), how), []).push(folder)
    }
  }

  // What a Pick folder didn't choose has only had its turn in the folders above it, so this goes
  // from the inside out. A side that wasn't picked keeps its own place.
  var found = Map<Size, List<Waiting>>()
  for at in reverse 0..turns.size {
    if crate.slots[at] is :piece(_) { continue }
    for folder in tags.get((at, :unpicked)) else [] {
      count_missed(edit turns, crate, at, waits.last_missed[(folder, :unpicked)])
    }

    if not albums.has(at) { continue }
    var waiting = crate.pieces_in(at)
      .filter(it => crate.piece_at(it).seconds <= limit)
      .map(it => Waiting { at: it, turn: turns[it] })

    // Each album goes round by itself, so no other folder counts these. Rewinding is last, since
    // what was early before it still is.
    for how in [Miss.reached, :skipped, :early, :filled, :rewound] {
      for folder in tags.get((at, how)) else [] {
        count_in_album(edit waiting, crate, how, waits.last_missed[(folder, how)])
      }
    }

    put_fillers_back(edit waiting)
    found[at] = waiting
  }

  found
}

// A track that's filed outside the folder too hasn't had its turn there.
fn count_missed(
  edit turns: List<TurnTime>,
  crate: Crate,
  folder_at: Size,
  missed: Map<TrackKey, TurnTime>,
) {
  for slot in crate.slots[folder_at..crate.outline.end_of(folder_at)] {
    :piece(piece) = slot else continue
    latest = piece.keys.filter_map(key => missed.get(key)).max() else continue
    if latest > turns[piece.at] { turns[piece.at] = latest }
  }
}

// Being early isn't a turn, and ends with any turn in the request's queue or a later one. Other
// folders count a filler as heard in its queue, so only a later one ends that.
fn count_in_album(
  edit waiting: List<Waiting>,
  crate: Crate,
  how: Miss,
  missed: Map<TrackKey, TurnTime>,
) {
  for edit it in waiting {
    latest = crate.piece_at(it.at).keys.filter_map(key => missed.get(key)).max() else continue
    match how {
      :early => if latest.queue > it.turn.queue { it.is_early = true }
      :filled => if latest.queue >= it.turn.queue { (it.is_early, it.is_filler) = (true, true) }
      else => if latest > it.turn { it.turn = latest }
    }
  }
}

// A filler stands in line just before what follows it in the album. Of equal turns the topmost
// comes first, so it can share that one's, unless it's at the end and the top follows it.
fn put_fillers_back(edit waiting: List<Waiting>) {
  top = waiting.first_where(it => not it.is_filler)?.turn else return
  var next = TurnTime { ..top, step: top.step - 1 }
  for i in reverse 0..waiting.size {
    if waiting[i].is_filler { waiting[i].turn = next } else { next = waiting[i].turn }
  }
}

// A plain album that begins at its top has to go on from there, and not from where its last queue
// began. This gives its pieces new turns in its own order if they need them, and returns them.
fn rewind(edit waiting: List<Waiting>, crate: Crate, album: Size, queue: Int) -> List<Size> {
  if not is_from_one_queue(waiting) or waiting.is_sorted_by(it => it.turn) { return [] }
  if not is_plain(crate, album) { return [] }
  for i in 0..waiting.size {
    waiting[i].turn = TurnTime { queue, track: before_the_queue, step: i - waiting.size }
  }

  waiting.map(it => it.at)
}

// Gives their turns to the early pieces at the front of an album's line, and returns them.
fn skip_early(edit waiting: List<Waiting>, queue: Int) -> List<Size> {
  var skipped = List<Size>()
  if not waiting.any(it => it.is_early) { return skipped }
  for it in in_line(waiting) {
    if not it.is_early { break }
    turn = TurnTime { queue, track: before_the_queue, step: skipped.size }
    waiting[waiting.partition_point(other => other.at < it.at)].turn = turn
    skipped.push(it.at)
  }

  skipped
}

// From what has waited longest on. Of those that have never had a turn, the topmost comes first.
pub fn in_line(waiting: [Waiting]) -> List<Waiting> {
  if is_from_one_queue(waiting) { waiting.list() } else { waiting.sorted_by(it => it.turn) }
}

// The first in line, without the sorting.
fn longest_waiting(waiting: [Waiting]) -> Size? {
  if is_from_one_queue(waiting) { waiting.first()?.at } else { waiting.min_by(it => it.turn)?.at }
}

// A folder that had all its turns in one queue begins at its top.
fn is_from_one_queue(waiting: [Waiting]) -> Bool {
  waiting.all(it => {
    it.turn.queue == waiting[0].turn.queue
      and it.turn.track != before_the_queue
      and not it.is_filler
  })
}
