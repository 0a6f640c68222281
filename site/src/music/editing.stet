// The changes that can be made to an outline. Each one names its rows by id, and does nothing if
// they have gone.
import ./outline { Filing, Item, Outline, Row, RowId, top_id }

// Adds filings to the end of a folder, and returns the id of the first.
pub fn add(edit outline: Outline, folder_id: RowId, filings: [Filing]) -> RowId? {
  folder = try outline.find(folder_id)
  if outline.rows[folder].item is not :folder(_) { return none }
  insert(edit outline, outline.end_of(folder), outline.rows[folder].depth + 1, filings)
}

// Files a copy of a row just after it, with all that it holds, and returns the copy's id.
pub fn duplicate(edit outline: Outline, id: RowId) -> RowId? {
  if id == top_id { return none }
  at = try outline.find(id)
  (end, depth) = (outline.end_of(at), outline.rows[at].depth)
  filings = outline.rows[at..end].map(row => Filing { depth: row.depth - depth, item: row.item })
  insert(edit outline, end, depth, filings)
}

fn insert(edit outline: Outline, at: Size, depth: Size, filings: [Filing]) -> RowId? {
  if filings.is_empty() { return none }
  first_id = (outline.rows.map(row => row.id).max() else top_id) + 1
  var added = List<Row>()
  for number, filing in filings {
    added.push(Row { id: first_id + RowId(number), depth: depth + filing.depth, item: filing.item })
  }

  splice(edit outline, at, at, added)
  first_id
}

// Removes a row, with all that it holds.
pub fn remove(edit outline: Outline, id: RowId) {
  if id == top_id { return }
  at = outline.find(id) else return
  splice(edit outline, at, outline.end_of(at), [])
}

// A track can only be replaced by a track, and a folder by a folder.
pub fn replace_item(edit outline: Outline, id: RowId, item: Item) {
  at = outline.find(id) else return
  if (outline.rows[at].item is :folder(_)) != (item is :folder(_)) { return }
  splice(edit outline, at, at + 1, [Row { ..outline.rows[at], item }])
}

// Moves a row, with all that it holds, into a folder. It goes just before that folder's child
// `before_id`, or else last.
pub fn move(edit outline: Outline, id: RowId, folder_id: RowId, before_id: RowId?) {
  if id == top_id { return }
  at = outline.find(id) else return

  // A row that's to go just before itself is there already.
  if before_id == id and outline.parent_of(at) == outline.find(folder_id) { return }
  var rest = copy outline
  remove(edit rest, id)

  // A folder that's inside the moving row has gone with it, so a row can't be put inside itself.
  folder = rest.find(folder_id) else return
  if rest.rows[folder].item is not :folder(_) { return }
  before = rest.children_of(folder).filter(child => rest.rows[child].id == before_id).first()
  place = before else rest.end_of(folder)

  (old_depth, new_depth) = (outline.rows[at].depth, rest.rows[folder].depth + 1)
  moved = outline.rows[at..outline.end_of(at)].map(row => Row {
    ..row,
    depth: row.depth - old_depth + new_depth,
  })

  splice(edit rest, place, place, moved)
  outline = rest
}

fn splice(edit outline: Outline, from: Size, to: Size, take rows: List<Row>) {
  // allow(slow-guard): One pass over the rows for each edit is cheap, and stops a bad edit from being saved.
  outline = Outline { rows: outline.rows[..from].list() + rows + outline.rows[to..].list() }
}
