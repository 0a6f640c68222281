// The words in which the claims say what a Pick folder may leave out. None of this runs.
import ./outline { Outline }
import ./pieces { Piece }

// Whether any of the pieces came from this row.
pub spec fn has_played(outline: Outline, pieces: [Piece], at: Int) -> Bool {
  any piece in pieces { outline.holds(at, piece.at) }
}

// How many of a folder's children the pieces came from.
pub spec fn children_played(outline: Outline, pieces: [Piece], folder_at: Int) -> Int {
  range_list(0, outline.rows.size).count(child => {
    outline.is_parent(folder_at, child) and has_played(outline, pieces, child)
  })
}

// Whether a Pick folder has spent all its picks on children other than this one.
pub spec fn is_passed_over(outline: Outline, pieces: [Piece], folder_at: Int, child: Int) -> Bool {
  outline.is_parent(folder_at, child)
    and outline.rows[folder_at].item is :folder(folder)
    and folder.way == :pick
    and children_played(outline, pieces, folder_at) >= folder.picks
    and not has_played(outline, pieces, child)
}

// Whether that has happened to the row, or to a folder that holds it.
pub spec fn is_unpicked(outline: Outline, pieces: [Piece], at: Int) -> Bool {
  any child in 0..=at {
    outline.holds(child, at)
      and any folder_at in 0..child { is_passed_over(outline, pieces, folder_at, child) }
  }
}

pub proof fn playing_one_more(outline: Outline, pieces: [Piece], piece: Piece) {
  claim every at: Int {
    has_played(outline, pieces + [piece], at)
      == (has_played(outline, pieces, at) or outline.holds(at, piece.at))
  }
}

// Whether no Pick folder has played more of its children than it was told to.
pub spec fn is_within_picks(outline: Outline, pieces: [Piece]) -> Bool {
  every at, row in outline.rows {
    row.item is not :folder(folder)
      or folder.way != :pick
      or children_played(outline, pieces, at) <= folder.picks
  }
}

pub proof fn picking_none(outline: Outline) {
  claim is_within_picks(outline, [])
  claim every at in 0..outline.rows.size { not is_unpicked(outline, [], at) }
}

pub proof fn picking_one_more(outline: Outline, pieces: [Piece], piece: Piece) {
  require is_within_picks(outline, pieces) and not is_unpicked(outline, pieces, piece.at)
  claim is_within_picks(outline, pieces + [piece])

  playing_one_more(outline, pieces, piece)
  (rows, more) = (range_list(0, outline.rows.size), pieces + [piece])
  prove every at, row in outline.rows {
    if row.item is :folder(folder) and folder.way == :pick {
      children_played(outline, more, at) <= folder.picks
    }
  } by {
    // The piece is in one of the folder's children at most, so the count grows by one at most.
    if rows.find_where(child => outline.is_parent(at, child) and outline.holds(child, piece.at))
        is some(taken) {
      prove every child in rows {
        if outline.is_parent(at, child) and outline.holds(child, piece.at) { child == taken }
      }
    }
  }
}
