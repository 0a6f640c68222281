import ./fixtures { folder, shape, small_outline, song }

fn after(change: fn(edit Outline)) -> Text {
  var outline = small_outline()
  change(edit outline)
  shape(outline)
}

const unchanged = "Pop .a .Suite ..b ..c Empty d"

test "filings go at the end of a folder, and never into a track" {
  filings = [folder(0, "New"), song(1, "e")]
  expect after(it => _ = add(edit it, 1, filings)) == "Pop .a .Suite ..b ..c .New ..e Empty d"
  expect after(it => _ = add(edit it, each(2, 99), filings)) == unchanged
}

test "a row is copied or removed with all that it holds, but the top one isn't" {
  expect after(it => _ = duplicate(edit it, 3)) == "Pop .a .Suite ..b ..c .Suite ..b ..c Empty d"
  expect after(it => remove(edit it, 3)) == "Pop .a Empty d"
  expect after(it => _ = duplicate(edit it, top_id)) == unchanged
  expect after(it => remove(edit it, top_id)) == unchanged
}

test "an item is only replaced by one of its kind" {
  expect after(it => replace_item(edit it, 7, song(0, "z").item)) == unchanged.replace("d", "z")
  expect after(it => replace_item(edit it, 1, song(0, "z").item)) == unchanged
}

test "a row moves with all that it holds, but not into itself or a track" {
  expect after(it => move(edit it, 3, top_id, 1)) == "Suite .b .c Pop .a Empty d"
  expect after(it => move(edit it, 1, 6, none)) == "Empty .Pop ..a ..Suite ...b ...c d"
  expect after(it => move(edit it, 7, 3, 5)) == "Pop .a .Suite ..b ..d ..c Empty"
  expect after(it => move(edit it, 1, each(1, 3, 7), none)) == unchanged
}

type SmallId = RowId where it <= 8

test "no run of moves loses a row, or changes any parent but the moved row's" (
  moves: List<(SmallId, SmallId, SmallId?)>,
) {
  var outline = small_outline()
  for (id, folder_id, before_id) in moves {
    parents = parents_by_id(outline)
    move(edit outline, id, folder_id, before_id.map(it => RowId(it)))
    expect outline.rows.size == 8
    for child, parent in parents_by_id(outline) {
      expect parents.get(child) == parent or (child == id and parent == folder_id)
    }
  }
}

fn parents_by_id(outline: Outline) -> Map<RowId, RowId> {
  var parents = Map<RowId, RowId>()
  for at, row in outline.rows {
    if outline.parent_of(at) is some(parent) { parents[row.id] = outline.rows[parent].id }
  }

  parents
}
