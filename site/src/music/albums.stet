// Which folders resume, and which of them are albums or only an album's sides.
import ./outline { Outline }
import ./pieces { Crate }

// A resuming folder's in-order folders resume too, as the sides of an album should.
pub fn is_resuming(outline: Outline, at: Size) -> Bool {
  outline.way_at(at) == :in_order and (outline.folders_above(at) + [at]).any(it => {
    outline.rows[it].folder() is some(outer) and outer.way == :in_order and outer.resumes
  })
}

// An album is a folder that plays in order, and begins by itself. Those that are straight inside a
// resuming one are its sides, which only carry on from one another.
pub fn is_album(outline: Outline, at: Size) -> Bool {
  outline.way_at(at) == :in_order
    and not (outline.parent_of(at) is some(parent) and is_resuming(outline, parent))
}

// A resuming album, and its sides at any depth.
pub fn with_sides(outline: Outline, album: Size) -> Set<Size> {
  var folders = Set.of([album])
  for at in album..outline.end_of(album) {
    if not folders.has(at) { continue }
    folders.extend(outline.children_of(at).filter(it => outline.way_at(it) == :in_order))
  }

  folders
}

// Whether an album plays in one order. It holds no Shuffle, Alternate or Pick, and no folder that
// goes round without it.
pub fn is_plain(crate: Crate, album: Size) -> Bool {
  resumes = is_resuming(crate.outline, album)
  for at in album..crate.outline.end_of(album) {
    if crate.slots[at] is :folder and crate.outline.rows[at].item is :folder(it) {
      if it.way != :in_order or (it.resumes and not resumes) { return false }
    }
  }

  true
}

// If a resuming album has become a side of another, that one takes over its line.
pub fn heir_of(outline: Outline, at: Size) -> Size {
  if outline.rows[at].folder()?.resumes != true or is_album(outline, at) { return at }
  outline.folders_above(at).last_where(it => is_album(outline, it)) else at
}
