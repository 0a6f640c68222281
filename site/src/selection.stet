// The row that's selected in the outline, and what can be done to it.
import ./library
import ./music/editing
import ./music/namesakes
import ./music/outline { Filing, Item, Row, RowId, top_id }

var id = top_id

// A deleted row's folder stands in for it. Until that's selected it can't be deleted, or a second
// press would take it too.
pub var is_stand_in = false

// If the row has gone, as after an undo, the top folder stands in for it.
pub live at: Size = library.outline.find(@id) else 0
pub live row = library.outline.rows[@at]

pub fn select(chosen: RowId) {
  @id = chosen
  @is_stand_in = false
}

// Where new things go: into the selected folder, or the one that has the selected track.
pub live destination: Size = if @row.item is :folder(_) {
  @at
} else {
  library.outline.parent_of(@at) else 0
}

// Selects the first of them, which opens the folder to show it.
pub fn add(folder_id: RowId, filings: [Filing]) -> Bool {
  first = library.change(it => editing.add(edit it.outline, folder_id, filings)) else return false
  select(first)
  true
}

pub fn replace_item(seen: Row, item: Item) -> Bool {
  library.change(it => editing.replace_item(edit it.outline, seen, item))
}

pub fn move(target: RowId, folder_id: RowId, before_id: RowId?) {
  library.change(it => editing.move(edit it.outline, target, folder_id, before_id))
}

pub fn duplicate() {
  target = copy @row.id
  if library.change(it => editing.duplicate(edit it.outline, target)) is some(made) { select(made) }
}

pub fn tell_namesakes_apart() {
  target = copy @row.id
  library.change(it => namesakes.tell_apart(edit it.outline, target))
}

pub fn remove() {
  parent = library.outline.parent_of(@at) else return
  target = copy @row.id
  @id = library.outline.rows[parent].id
  @is_stand_in = true
  library.change(it => editing.remove(edit it.outline, target))
}
