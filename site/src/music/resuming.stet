// Where a folder that plays in order begins. Left alone it begins at the top, so the end of a long
// one is never reached. If it resumes, it begins at whatever has waited longest.
import ./history { FolderTag, Turn, Waits }
import ./outline { Outline }
import ./pieces { Crate }
import ./track { TrackKey }

// A resuming folder's in-order folders resume too, as the sides of an album should.
pub fn is_resuming(outline: Outline, at: Size) -> Bool {
  is_in_order = outline.rows[at].folder() is some(folder) and folder.way == :in_order
  is_in_order and (outline.folders_above(at) + [at]).any(it => {
    outline.rows[it].folder() is some(outer) and outer.way == :in_order and outer.resumes
  })
}

// The piece that has waited longest in a resuming folder, and the folder's child that holds it.
pub data Place { piece_at: Size, child_at: Size }

// There's a place at the row of each resuming folder in which something can play.
pub fn resume_places(crate: Crate, limit: Size, waits: Waits) -> List<Place?> {
  outline = crate.outline
  var places = List<Place?>.filled(crate.slots.size, none)
  if not outline.rows.any(row => row.item is :folder(it) and it.resumes) { return places }
  var turns = crate.slots.map(slot => {
    if slot is :piece(it) { waits.last_dealt_of(it.keys) } else { Turn {} }
  })

  var unpicked = Map<Size, List<FolderTag>>()
  for (folder, how), missed in waits.last_missed {
    at = folder.find_in(outline) else continue
    match how {
      :passed_over => count_missed(edit turns, crate, at, missed)
      :unpicked => unpicked.get_or_insert(at, []).push(folder)
    }
  }

  // What a Pick folder didn't choose has only had its turn in the folders above it, so this goes
  // from the inside out. A side that wasn't picked keeps its own place.
  for at in reverse 0..places.size {
    for folder in unpicked.get(at) else [] {
      count_missed(edit turns, crate, at, waits.last_missed[(folder, :unpicked)])
    }

    if not is_resuming(outline, at) { continue }
    waiting = crate.slots[at..outline.end_of(at)].filter_map(slot => {
      if slot is :piece(it) and it.seconds <= limit { (it.at, turns[it.at]) } else { none }
    })

    piece_at = longest_waiting(waiting) else continue
    child_at = outline.children_of(at).last_where(it => it <= piece_at) else panic("one holds it")
    places[at] = Place { piece_at, child_at }
  }

  places
}

// A track that's filed outside the folder too hasn't had its turn there.
fn count_missed(
  edit turns: List<Turn>,
  crate: Crate,
  folder_at: Size,
  missed: Map<TrackKey, Turn>,
) {
  for slot in crate.slots[folder_at..crate.outline.end_of(folder_at)] {
    :piece(piece) = slot else continue
    latest = piece.keys.filter_map(key => missed.get(key)).max() else continue
    if latest > turns[piece.at] { turns[piece.at] = latest }
  }
}

// It's given the position of each piece, from the top down, and when that last had a turn. Of those
// that have never had one, the topmost comes first.
fn longest_waiting(waiting: [(Size, Turn)]) -> Size? {
  (oldest_at, oldest) = try waiting.min_by(it => it.1)
  if waiting.all(it => it.1.queue == oldest.queue) { waiting[0].0 } else { oldest_at }
}
