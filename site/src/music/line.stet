// Works out an album's line from the history: how long each of its pieces has waited, and which
// have played early. resuming.stet tells what it's for.
import ./albums { heir_of }
import ./notes { Effect, Scope }
import ./pieces { Crate }
import ./turn_time { TurnTime, lead_in, no_turn }
import ./waits { Waits }

// Whether a piece has played since its last turn, and why.
pub type Early = no | by_request | as_filler

// A piece that can play. It has waited `since` its last turn, unless it has been put in its place
// in some other way.
pub data Waiting { at: Size, since: TurnTime, early: Early = :no }

// What's waiting in each of the albums, from its top down. The last album comes first.
pub fn waiting_in(
  crate: Crate,
  limit: Size,
  waits: Waits,
  albums: Set<Size>,
) -> Map<Size, List<Waiting>> {
  marks = marks_by_row(crate, waits, albums)
  var found = Map<Size, List<Waiting>>()
  for album in albums.into_list().sorted().reversed() {
    var waiting = List<Waiting>()
    for at in crate.pieces_in(album) {
      piece = crate.piece_at(at)
      if piece.seconds > limit { continue }
      waiting.push(Waiting(album, at, waits.last_turn_of(piece.keys), marks[at]))
    }

    put_fillers_back(edit waiting)
    found[album] = waiting
  }

  found
}

// What a note about a folder says of a piece in it. A work has one for each of its tracks.
data Mark { folder_at: Size, effect: Effect, scope: Scope, time: TurnTime }

// Finds the notes' folders and tracks in today's outline, and returns the marks on each row.
fn marks_by_row(crate: Crate, waits: Waits, albums: Set<Size>) -> List<List<Mark>> {
  var marks = List.filled(crate.slots.size, List<Mark>())
  for (folder, _), noted in waits.noted {
    (effect, scope) = (noted.effect, noted.scope)
    noted_at = folder.find_in(crate.outline) else continue
    folder_at = if scope == :own_album { heir_of(crate.outline, noted_at) } else { noted_at }
    if scope == :own_album and not albums.has(folder_at) { continue }
    for at in crate.pieces_in(folder_at) {
      for key in crate.piece_at(at).keys {
        time = noted.times.get(key) else continue
        marks[at].push(Mark { folder_at, effect, scope, time })
      }
    }
  }

  marks
}

// The album and the mark's folder both have the piece, so the one that comes first holds the other.
// A folder that has become a work is the piece itself, and has no children to leave unpicked.
fn Mark.counts_in(self, album: Size, piece_at: Size) -> Bool {
  match @scope {
    :any_album => true
    :albums_above => album <= @folder_at < piece_at
    :own_album => album == @folder_at
  }
}

// How a piece stands in one album, given when it was last dealt in its turn.
fn Waiting.new(album: Size, at: Size, dealt: TurnTime, marks: [Mark]) -> Waiting {
  var turn = dealt, placed = no_turn, requested = no_turn, filled = no_turn
  for mark in marks {
    if not mark.counts_in(album, at) { continue }
    match mark.effect {
      :turn => turn = max(turn, mark.time)
      :new_place => placed = max(placed, mark.time)
      :early_by_request => requested = max(requested, mark.time)
      :early_as_filler => filled = max(filled, mark.time)
    }
  }

  early: Early = if filled > turn {
    :as_filler
  } else if requested > turn {
    :by_request
  } else {
    :no
  }

  Waiting { at, since: max(turn, placed), early }
}

// A filler stands in line just before what follows it in the album. Of equal times the topmost
// comes first, so it can share that one's, unless it's at the end and the top follows it.
fn put_fillers_back(edit waiting: List<Waiting>) {
  if not waiting.any(it => it.early == :as_filler) { return }
  top = waiting.first_where(it => it.early != :as_filler)?.since else return
  var next = TurnTime { ..top, step: top.step - 1 }
  for i in reverse 0..waiting.size {
    if waiting[i].early == :as_filler { waiting[i].since = next } else { next = waiting[i].since }
  }
}

// From what has waited longest on. Of those that have never had a turn, the topmost comes first.
pub fn in_line(waiting: [Waiting]) -> List<Waiting> {
  if is_from_one_queue(waiting) { waiting.list() } else { waiting.sorted_by(it => it.since) }
}

// The first in line, without the sorting.
pub fn longest_waiting(waiting: [Waiting]) -> Size? {
  if is_from_one_queue(waiting) { waiting.first()?.at } else { waiting.min_by(it => it.since)?.at }
}

// A folder that had all its turns in one queue begins at its top.
pub fn is_from_one_queue(waiting: [Waiting]) -> Bool {
  waiting.all(it => {
    it.since.queue == waiting[0].since.queue
      and it.since.track != lead_in
      and it.early != :as_filler
  })
}
