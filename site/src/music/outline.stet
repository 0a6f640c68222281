// The listener's folders and tracks. They're kept as one list, in which a folder is followed by all
// that it holds, as in a printed outline.
import json { Json }
import ./track { Track }

pub table Way | label: Str {
  in_order    | "In order"
  shuffle     | "Shuffle"
  alternate   | "Alternate"
  pick        | "Pick"
  unbroken    | "Unbroken"
}

pub Way is Json

pub type PickCount = Int where it >= 1, "Pick at least 1."

// `picks` only matters to a folder that picks, and `resumes` to one that's in order. The others
// keep them in case they're switched back.
pub data Folder { name: Text, way: Way = :shuffle, picks: PickCount = 2, resumes: Bool = false }
pub Folder is Json

pub fn Folder.way_label(self) -> Text {
  match @way {
    :pick => "Pick {@picks}"
    :in_order if @resumes => "In order, resuming"
    else => @way.label
  }
}

pub type Item = track(Track) | folder(Folder)
pub Item is Json

pub fn Item.name(self) -> Str {
  match self {
    :track(track) => track.title
    :folder(folder) => folder.name
  }
}

// A row's id stays with it through every change. Its position, usually called `at`, doesn't.
pub type RowId = u32
pub data Row { key id: RowId, depth: Size, item: Item }
pub Row is Json

pub fn Row.track(self) -> Track? {
  if @item is :track(track) { track } else { none }
}

pub fn Row.folder(self) -> Folder? {
  if @item is :folder(folder) { folder } else { none }
}

pub fn Row.is_work(self) -> Bool { @item is :folder(folder) and folder.way == :unbroken }

// The first row is a folder that holds all the others.
pub data Outline { rows: List<Row> } where is_well_formed(rows)
pub Outline is Json

pub const top_id: RowId = 0
pub const usual_top = Folder { name: "My music" }

fn is_well_formed(rows: [Row]) -> Bool {
  claim if result {
    rows.size > 0 and rows[0].id == top_id and rows[0].depth == 0 and rows[0].item is :folder(_)
  }

  claim if result {
    every at in 1..rows.size {
      1 <= rows[at].depth <= rows[at - 1].depth + Int(rows[at - 1].item is :folder(_))
    }
  }

  claim if result { rows.all_distinct(row => row.id) }

  top = rows.first() else return false
  if top.id != top_id or top.depth != 0 or top.item is not :folder(_) { return false }
  for at in 1..rows.size {
    above = rows[at - 1]
    deepest = if above.item is :folder(_) { above.depth + 1 } else { above.depth }
    if not 1 <= rows[at].depth <= deepest { return false }
  }

  Set.of(rows.map(row => row.id)).size == rows.size
}

// An item that has no id yet. Its depth is 0 if it's to go straight into the chosen folder.
pub data Filing { depth: Size, item: Item }

pub fn Outline.new(top: Folder, contents: [Filing] = []) -> Outline {
  var rows: List<Row> = [Row { id: top_id, depth: 0, item: :folder(top) }]
  for at, filing in contents {
    rows.push(Row { id: RowId(at + 1), depth: filing.depth + 1, item: filing.item })
  }

  Outline { rows }
}

pub fn Outline.find(self, id: RowId) -> Size? { @rows.find_where(row => row.id == id) }

// It's none for a track.
pub fn Outline.way_at(self, at: Size) -> Way? { @rows[at].folder()?.way }

// A row holds itself, and each row after it until one is indented no further than it is.
pub spec fn Outline.holds(self, outer: Int, inner: Int) -> Bool {
  0 <= outer <= inner < @rows.size
    and every at in outer + 1..=inner { @rows[at].depth > @rows[outer].depth }
}

// Whether a row is filed straight in a folder.
pub spec fn Outline.is_parent(self, folder: Int, child: Int) -> Bool {
  @holds(folder, child) and @rows[child].depth == @rows[folder].depth + 1
}

// The position just after the last thing that a row holds.
pub fn Outline.end_of(self, at: Size) -> Size {
  require at < @rows.size
  claim at < result <= @rows.size
  claim every inner in at + 1..result { @rows[inner].depth > @rows[at].depth }
  claim result == @rows.size or @rows[result].depth <= @rows[at].depth
  claim every inner in 0..@rows.size { @holds(at, inner) == (at <= inner < result) }

  var end = at + 1
  while end < @rows.size and @rows[end].depth > @rows[at].depth { end += 1 }
  end
}

// The row's own track, or all the tracks that it holds at any depth, from top to bottom.
pub fn Outline.tracks_in(self, at: Size) -> List<Track> {
  require at < @rows.size
  spec held = range_list(0, @rows.size).filter(inner => @holds(at, inner))
  claim result
    == held.flat_map(inner => if @rows[inner].item is :track(track) { [track] } else { [] })
  claim result.is_empty() == every row in @rows[at..@end_of(at)] { row.item is :folder(_) }

  @rows[at..@end_of(at)].filter_map(row => row.track())
}

pub fn Outline.children_of(self, at: Size) -> List<Size> {
  require at < @rows.size
  claim every child in result { @is_parent(at, child) }
  claim every child in 0..@rows.size {
    if @is_parent(at, child) { result.has(child) }
  }

  claim every j in 0..result.size {
    every i in 0..j { result[i] < result[j] }
  }

  var children = List<Size>()
  for inner in at + 1..@end_of(at) {
    if @rows[inner].depth == @rows[at].depth + 1 { children.push(inner) }
  }

  children
}

pub fn Outline.parent_of(self, at: Size) -> Size? {
  require at < @rows.size
  claim if result is some(folder) { @is_parent(folder, at) } else { at == 0 }

  @rows[..at].find_last_where(row => row.depth < @rows[at].depth)
}

// The folders that hold a row, from the outermost in.
pub fn Outline.folders_above(self, at: Size) -> List<Size> {
  require at < @rows.size
  claim every outer in 0..at { @holds(outer, at) == result.has(outer) }
  claim every i, folder in result { @is_parent(folder, result.get(i + 1) else at) }

  var folders = List<Size>(), inner = at
  while @parent_of(inner) is some(parent) {
    invariant @holds(inner, at) and inner == (folders.last() else at)
    invariant every outer in 0..at { (outer >= inner and @holds(outer, at)) == folders.has(outer) }
    invariant every i, folder in folders {
      @is_parent(folder, if i == 0 { at } else { folders[i - 1] })
    }

    folders.push(parent)
    inner = parent
  }

  folders.reversed()
}

// The outermost unbroken work that holds a row.
pub fn Outline.work_above(self, at: Size) -> Size? {
  @folders_above(at).filter(folder => @rows[folder].is_work()).first()
}

// The other rows that have the same track as this one.
pub fn Outline.other_filings(self, at: Size) -> List<Size> {
  key = @rows[at].track()?.key() else return []
  var others = List<Size>()
  for other, row in @rows {
    if other != at and row.track()?.key() == key { others.push(other) }
  }

  others
}

// Such as "Jazz and soul › Jazz". The top folder is only named in its own path.
pub fn Outline.path_to(self, at: Size) -> Text {
  path = @folders_above(at).filter(folder => folder > 0) + [at]
  path.map(step => Text(@rows[step].item.name())).join(" › ")
}
