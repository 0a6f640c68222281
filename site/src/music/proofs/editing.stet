// Why an edit keeps the other rows. Each is one splice, but for a move, which is two.
part of editing

// Whether `after` is `before` with `added` in place of its rows from `from` to `to`.
spec fn is_spliced(before: Outline, after: Outline, from: Int, to: Int, added: [Row]) -> Bool {
  0 <= from <= to <= before.rows.size
    and after.rows == before.rows[..from] + added + before.rows[to..]
}

// New rows only take the next row out of its folder if one of them is indented less than it is.
spec fn leaves_next_alone(before: Outline, to: Int, added: [Row]) -> Bool {
  not 0 <= to < before.rows.size or every row in added { row.depth >= before.rows[to].depth }
}

proof fn splicing_keeps(
  before: Outline,
  after: Outline,
  from: Int,
  to: Int,
  added: [Row],
  edited: Int,
) {
  require is_spliced(before, after, from, to, added) and leaves_next_alone(before, to, added)
  require every at in 0..before.rows.size { before.holds(edited, at) == (from <= at < to) }
  claim keeps_all_but(before, after, edited)

  shift = added.size - (to - from)
  prove every at in 0..from {
    after.rows[at] == before.rows[at] and place_of(after, before.rows[at].id) == at
  }

  prove every at in to..before.rows.size {
    after.rows[at + shift] == before.rows[at] and place_of(after, before.rows[at].id) == at + shift
  }
}

proof fn keeping_twice(first: Outline, second: Outline, third: Outline, edited: Int) {
  require keeps_all_but(first, second, edited) and keeps_all(second, third)
  claim keeps_all_but(first, third, edited)
}

proof fn removing_keeps_children(
  before: Outline,
  after: Outline,
  removed: Size,
  folder: Int,
  child: Int,
) {
  require removed < before.rows.size and keeps_all_but(before, after, removed)
  require after.rows == before.rows[..removed] + before.rows[before.end_of(removed)..]
  require 0 <= folder < before.rows.size and not before.holds(removed, folder)
  require 0 <= child < before.rows.size or child == -1

  spec is_child = child >= 0
    and after.is_parent(
      place_of(after, before.rows[folder].id),
      place_of(after, before.rows[child].id),
    )
  claim is_child == (before.is_parent(folder, child) and child != removed)
}
