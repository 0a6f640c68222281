// The changes that can be made to an outline. Each one names its rows by id, and does nothing if
// they have gone.
import ./outline { Filing, Item, Outline, Row, RowId, top_id }

part proofs/editing

// The position of the row with this id, or -1.
pub spec fn place_of(outline: Outline, id: RowId) -> Int {
  claim -1 <= result < outline.rows.size
  claim every at, row in outline.rows { (row.id == id) == (at == result) }

  outline.rows.find_where(row => row.id == id) else -1
}

// The rule for an edit: a row is still there, with its item, in its folder, and after each row that
// it was after. The row at `edited` and all that it holds don't count.
pub spec fn keeps_all_but(before: Outline, after: Outline, edited: Int) -> Bool {
  every at in 0..before.rows.size {
    before.holds(edited, at) or keeps_row(before, after, edited, at)
  }
}

pub spec fn keeps_all(before: Outline, after: Outline) -> Bool { keeps_all_but(before, after, -1) }

pub spec fn keeps_row(before: Outline, after: Outline, edited: Int, at: Int) -> Bool {
  now = place_of(after, before.rows[at].id)
  now >= 0 and after.rows[now].item == before.rows[at].item and every above in 0..at {
    above_now = place_of(after, before.rows[above].id)
    (before.holds(edited, above) or above_now < now)
      and (not before.is_parent(above, at) or after.is_parent(above_now, now))
  }
}

// Whether the row at `now` holds just what the one at `at` did, in the same order and nesting.
pub spec fn has_same_contents(before: Outline, at: Size, after: Outline, now: Size) -> Bool {
  size = before.end_of(at) - at
  after.end_of(now) == now + size and every i in 0..size {
    (was, row) = (before.rows[at + i], after.rows[now + i])
    row.item == was.item and row.depth - after.rows[now].depth == was.depth - before.rows[at].depth
  }
}

// Adds filings to the end of a folder, and returns the id of the first.
pub fn add(edit outline: Outline, folder_id: RowId, filings: [Filing]) -> RowId? {
  spec before = old outline
  spec into = place_of(before, folder_id)
  claim keeps_all(before, outline)
  claim (result is not none)
    == (into >= 0 and before.rows[into].item is :folder(_) and filings.size > 0)
  claim if result is some(first_id) {
    first = before.end_of(into)
    outline.rows.size == before.rows.size + filings.size
      and outline.rows[first].id == first_id
      and every i, filing in filings {
        outline.holds(into, first + i)
          and outline.rows[first + i].item == filing.item
          and outline.rows[first + i].depth == before.rows[into].depth + 1 + filing.depth
      }
  } else {
    outline == before
  }

  folder = try outline.find(folder_id)
  if outline.rows[folder].item is not :folder(_) { return none }
  insert(edit outline, outline.end_of(folder), outline.rows[folder].depth + 1, filings)
}

// Files a copy of a row just after it, with all that it holds, and returns the copy's id.
pub fn duplicate(edit outline: Outline, id: RowId) -> RowId? {
  spec before = old outline
  spec original = place_of(before, id)
  claim keeps_all(before, outline)
  claim (result is not none) == (original > 0)
  claim if result is some(made) {
    now = before.end_of(original)
    outline.rows.size == before.rows.size + now - original
      and outline.rows[now].id == made
      and outline.rows[now].depth == before.rows[original].depth
      and has_same_contents(before, original, outline, now)
  } else {
    outline == before
  }

  if id == top_id { return none }
  at = try outline.find(id)
  (end, depth) = (outline.end_of(at), outline.rows[at].depth)
  filings = outline.rows[at..end].map(row => Filing { depth: row.depth - depth, item: row.item })
  insert(edit outline, end, depth, filings)
}

fn insert(edit outline: Outline, at: Size, depth: Size, filings: [Filing]) -> RowId? {
  spec before = old outline
  proved require at <= outline.rows.size
    and (at == outline.rows.size or outline.rows[at].depth <= depth)
  claim keeps_all(before, outline)
  claim (result is none) == filings.is_empty() and (result is not none or outline == before)
  claim outline.rows.size == before.rows.size + filings.size
  claim outline.rows[..at] == before.rows[..at]
    and outline.rows[at + filings.size..] == before.rows[at..]
  claim if result is some(id) { outline.rows[at].id == id }
  claim every i, filing in filings {
    outline.rows[at + i].item == filing.item and outline.rows[at + i].depth == depth + filing.depth
  }

  if filings.is_empty() { return none }
  first_id = (outline.rows.map(row => row.id).max() else top_id) + 1
  var added = List<Row>()
  for number, filing in filings {
    added.push(Row { id: first_id + RowId(number), depth: depth + filing.depth, item: filing.item })
  }

  splice(edit outline, at, at, added)
  proof splicing_keeps(before, outline, at, at, added, -1)
  first_id
}

// Removes a row, with all that it holds.
pub fn remove(edit outline: Outline, id: RowId) {
  spec before = old outline
  spec removed = place_of(before, id)
  claim if removed > 0 {
    keeps_all_but(before, outline, removed)
      and outline.rows == before.rows[..removed] + before.rows[before.end_of(removed)..]
  } else {
    outline == before
  }

  if id == top_id { return }
  at = outline.find(id) else return
  splice(edit outline, at, outline.end_of(at), [])
  proof splicing_keeps(before, outline, at, before.end_of(at), [], at)
}

// Replaces a row's item, unless it's no longer the one that was seen there. Another tab may have
// changed it, or given its id to another row. A track can only be replaced by a track, and a folder
// by a folder. Returns whether it was replaced.
pub fn replace_item(edit outline: Outline, seen: Row, item: Item) -> Bool {
  spec before = old outline
  spec is_as_seen = any was in before.rows { was.id == seen.id and was.item == seen.item }
  claim result == (is_as_seen and (seen.item is :folder(_)) == (item is :folder(_)))
  claim outline.rows.size == before.rows.size
  claim every at, was in before.rows {
    outline.rows[at]
      == Row { ..was, item: if result and was.id == seen.id { item } else { was.item } }
  }

  at = outline.find(seen.id) else return false
  if outline.rows[at].item != seen.item { return false }
  if (seen.item is :folder(_)) != (item is :folder(_)) { return false }
  splice(edit outline, at, at + 1, [Row { ..outline.rows[at], item }])
  true
}

// Moves a row, with all that it holds, into a folder. It goes just before that folder's child
// `before_id`, or else last.
pub fn move(edit outline: Outline, id: RowId, folder_id: RowId, before_id: RowId?) {
  spec was = old outline
  spec from = place_of(was, id)
  spec into = place_of(was, folder_id)
  spec can_move =
    from > 0 and into >= 0 and was.rows[into].item is :folder(_) and not was.holds(from, into)
  claim can_move or outline == was
  claim outline.rows.size == was.rows.size
  claim if can_move { keeps_all_but(was, outline, from) }
  claim if can_move {
    now = place_of(outline, id)
    outline.is_parent(place_of(outline, folder_id), now)
      and has_same_contents(was, from, outline, now)
  }

  spec next = if before_id is some(it) { place_of(was, it) } else { -1 }
  claim if can_move {
    end = outline.end_of(place_of(outline, id))
    if not was.is_parent(into, next) {
      end == outline.end_of(place_of(outline, folder_id))
    } else if next == from {
      outline == was
    } else {
      outline.rows.get(end)?.id == before_id
    }
  }

  if id == top_id { return }
  at = outline.find(id) else return

  // A row that's to go just before itself is there already.
  if before_id == id and outline.parent_of(at) == outline.find(folder_id) { return }
  var rest = copy outline
  remove(edit rest, id)

  // A folder that's inside the moving row has gone with it, so a row can't be put inside itself.
  folder = rest.find(folder_id) else return
  if rest.rows[folder].item is not :folder(_) { return }
  before = rest.children_of(folder).filter(child => rest.rows[child].id == before_id).first()
  place = before else rest.end_of(folder)
  proof removing_keeps_children(was, rest, at, into, next)
  prove (before is not none) == (was.is_parent(into, next) and next != from)

  (old_depth, new_depth) = (outline.rows[at].depth, rest.rows[folder].depth + 1)
  moved = outline.rows[at..outline.end_of(at)].map(row => Row {
    ..row,
    depth: row.depth - old_depth + new_depth,
  })

  spec without = rest
  splice(edit rest, place, place, moved)
  proof splicing_keeps(without, rest, place, place, moved, -1)
  proof keeping_twice(was, without, rest, at)
  prove rest.end_of(place) == place + moved.size and place_of(rest, id) == place
  outline = rest
}

fn splice(edit outline: Outline, from: Size, to: Size, rows: [Row]) {
  claim is_spliced(old outline, outline, from, to, rows)

  // allow(slow-guard): One pass over the rows for each edit is cheap, and stops a bad edit from being saved.
  outline = Outline { rows: outline.rows[..from].list() + rows + outline.rows[to..].list() }
}
