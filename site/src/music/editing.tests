import random
import ./fixtures { folder, shape, small_outline, song }
import ./trees { Node, drawn_commutes }

fn after(change: fn(edit Outline)) -> Text {
  var outline = small_outline()
  change(edit outline)
  shape(outline)
}

const unchanged = "Pop .a .Suite ..b ..c Empty d"

test "filings go at the end of a folder, and never into a track" {
  filings = [folder(0, "New"), song(1, "e")]
  expect after(it => _ = add(edit it, 1, filings)) == "Pop .a .Suite ..b ..c .New ..e Empty d"
  expect after(it => _ = add(edit it, each(2, 99), filings)) == unchanged
}

test "a row is copied or removed with all that it holds, but the top one isn't" {
  expect after(it => _ = duplicate(edit it, 3)) == "Pop .a .Suite ..b ..c .Suite ..b ..c Empty d"
  expect after(it => remove(edit it, 3)) == "Pop .a Empty d"
  expect after(it => _ = duplicate(edit it, top_id)) == unchanged
  expect after(it => remove(edit it, top_id)) == unchanged
}

test "an item is only replaced by one of its kind" {
  rows = small_outline().rows
  expect after(it => _ = replace_item(edit it, rows[7], song(0, "z").item))
    == unchanged.replace("d", "z")
  expect after(it => _ = replace_item(edit it, rows[1], song(0, "z").item)) == unchanged
}

test "a row moves with all that it holds, but not into itself or a track" {
  expect after(it => move(edit it, 3, top_id, 1)) == "Suite .b .c Pop .a Empty d"
  expect after(it => move(edit it, 1, 6, none)) == "Empty .Pop ..a ..Suite ...b ...c d"
  expect after(it => move(edit it, 7, 3, 5)) == "Pop .a .Suite ..b ..d ..c Empty"
  expect after(it => move(edit it, 1, each(1, 3, 7), none)) == unchanged
}

test "a row that's moved to just before itself stays where it is" {
  expect after(it => move(edit it, 1, top_id, 1)) == unchanged
  expect after(it => move(edit it, 4, 3, 4)) == unchanged
  expect after(it => move(edit it, 4, top_id, 4)) == "Pop .a .Suite ..c Empty d b"
}

type SmallId = RowId where it <= 8

test "no run of moves loses a row, or changes any parent but the moved row's" (
  moves: List<(SmallId, SmallId, SmallId?)>,
) {
  var outline = small_outline()
  for (id, folder_id, before_id) in moves {
    parents = parents_by_id(outline)
    move(edit outline, id, folder_id, before_id.map(it => RowId(it)))
    expect outline.rows.size == 8
    for child, parent in parents_by_id(outline) {
      expect parents.get(child) == parent or (child == id and parent == folder_id)
    }
  }
}

fn parents_by_id(outline: Outline) -> Map<RowId, RowId> {
  var parents = Map<RowId, RowId>()
  for at, row in outline.rows {
    if outline.parent_of(at) is some(parent) { parents[row.id] = outline.rows[parent].id }
  }

  parents
}

// The tree, with each node that has this id exchanged for what `change` makes of it.
fn changed(node: Node, id: RowId, change: fn(Node) -> List<Node>) -> List<Node> {
  if node.id == id { return change(node) }
  [Node { ..node, children: node.children.flat_map(child => changed(child, id, change)) }]
}

fn renumbered(nodes: [Node], edit next_id: RowId) -> List<Node> {
  var made = List<Node>()
  for node in nodes {
    id = copy next_id
    next_id += 1
    made.push(Node { id, item: node.item, children: renumbered(node.children, edit next_id) })
  }

  made
}

fn moved(top: Node, node: Node, folder: Node, before_id: RowId?) -> Node {
  if node.holds(folder.id) or folder.item is :track(_) { return top }
  if before_id == node.id and folder.children.has(node) { return top }
  rest = changed(top, node.id, _ => [])[0]
  changed(rest, folder.id, it => {
    var children = copy it.children
    children.insert(children.find_where(child => child.id == before_id) else children.size, node)
    [Node { ..it, children }]
  })[0]
}

type Edit = add | duplicate | remove | replace | move
type Edits = List<Edit> where it.size <= 12

test "any run of edits does to an outline what it would to a plain tree" (seed: Int, edits: Edits) {
  drawn = drawn_commutes(seed, 2)
  (pasted, first) = (drawn[0].top.children, drawn[1].top)
  var top = copy first, outline = first.outline(), rng = random.new(seed)
  for kind in edits {
    nodes = top.all()
    (node, other) = (nodes[rng.below(nodes.size)], nodes[rng.below(nodes.size)])
    match kind {
      :add => {
        filings =
          pasted.flat_map(it => it.rows()).map(row => Filing { depth: row.depth, item: row.item })
        made = add(edit outline, node.id, filings)
        expect (made is none) == (node.item is :track(_))
        if made is some(first_id) {
          var next_id = copy first_id
          children = node.children + renumbered(pasted, edit next_id)
          top = changed(top, node.id, it => [Node { ..it, children }])[0]
        }
      }
      :duplicate => {
        made = duplicate(edit outline, node.id)
        expect (made is none) == (node.id == top_id)
        if made is some(first_id) {
          var next_id = copy first_id
          both = [node].list() + renumbered([node], edit next_id)
          top = changed(top, node.id, _ => both)[0]
        }
      }
      :remove => {
        remove(edit outline, node.id)
        if node.id != top_id { top = changed(top, node.id, _ => [])[0] }
      }
      :replace => {
        is_same_kind = (node.way() is none) == (other.way() is none)
        expect replace_item(edit outline, node.rows()[0], other.item) == is_same_kind
        if is_same_kind {
          top = changed(top, node.id, it => [Node { ..it, item: other.item }])[0]
        }
      }
      :move => {
        before_id =
          rng.choice(other.children.map(it => some(it.id)) + [none, some(node.id)]) else none
        move(edit outline, node.id, other.id, before_id)
        top = moved(top, node, other, before_id)
      }
    }

    expect outline.rows == top.rows()
  }
}

test "an edit of a row that has gone, or a paste of nothing, changes nothing" {
  expect after(it => _ = duplicate(edit it, 99)) == unchanged
  expect after(it => remove(edit it, 99)) == unchanged
  gone = Row { ..small_outline().rows[7], id: 99 }
  expect after(it => _ = replace_item(edit it, gone, song(0, "z").item)) == unchanged
  expect after(it => move(edit it, 99, top_id, none)) == unchanged
  expect after(it => move(edit it, 2, 99, none)) == unchanged
  expect after(it => _ = add(edit it, 1, [])) == unchanged
}
