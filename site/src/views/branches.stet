// The outline as a tree, whose rows can be dragged.
import icons { Icon }
import extra/tree_view
import extra/tree_view/movable
import extra/viewers/trees
import ../library
import ../music/lengths { clock, total_seconds }
import ../music/outline { Outline, Row, RowId, top_id }
import ../outlook
import ../selection
import ./marks { WayIcon, lines_of }
import ./meter { Meter }

pub live content = tree_of(library.outline)

fn tree_of(outline: Outline) -> trees.Tree {
  positions = List.filled_by(outline.rows.size, at => Size(at))
  trees.from_records(
    positions,
    at => item_at(outline, at),
    at => {
      outline.parent_of(at).map(parent => "{outline.rows[parent].id}")
    },
  )
}

// The tree starts with every folder in sight, and the tracks tucked away.
fn item_at(outline: Outline, at: Size) -> trees.Item {
  row = outline.rows[at]
  trees.Item {
    id: "{row.id}",
    label: row.item.name(),
    is_branch: row.item is :folder(_),
    starts_open: at == 0 or outline.children_of(at).any(it => outline.rows[it].item is :folder(_)),
  }
}

fn row_id(tree_id: Str) -> RowId { RowId(tree_id.to_int() else panic("tree_of made this id")) }

// The tree offers places beside the top folder too, which are taken as its start and its end.
pub fn make_move(move: movable.Move) {
  before = move.before.map(it => row_id(it))
  first_child = library.outline.rows.get(1)?.id
  folder = move.parent.map(it => row_id(it)) else top_id
  selection.move(row_id(move.id), folder, if before == top_id { first_child } else { before })
}

pub view Branches() {
  live lines = lines_of(library.outline)
  live tree = tree_view.tree(
    @content,
    selected: "{selection.row.id}",
    selects_branches: true,
    on.select: selection.select(row_id(value)),
  )

  <movable.Movable
    tree={@tree}
    label="Outline"
    class="branches"
    class.stale={outlook.is_stale}
    on.move={make_move(value)}
  >
    view text(shown) {
      at = library.outline.find(row_id(shown.id)) else return
      <Branch at={at} row={library.outline.rows[at]} line={@lines[at]}/>
    }
  </movable.Movable>
}

// Whether the queue has the track from this very row, and not from another filing of it.
fn is_queued(at: Size) -> Bool {
  library.deal.queue.pieces.any(piece => piece.at <= at < library.outline.end_of(piece.at))
}

view Branch(at: Size, row: Row, line: Int) {
  <span class="branch line-{line}">
    match row.item {
      :track(track) => {
        if is_queued(at) {
          <span class="queued" role="img" aria-label="In the queue" data-tip="In the queue"></span>
        } else {
          <Icon name={icons.music}/>
        }
        <span class="label">
          <span class="name">{track.title}</span>" "<span class="muted">{track.artist}</span>
        </span>
        <span class="length">{clock(track.seconds)}</span>
      }
      :folder(folder) => {
        <span class="tile"><WayIcon way={folder.way}/></span>
        <span class="label">
          <strong class="name">{folder.name}</strong>" "
          <span class="way">{folder.way_label()}</span>
        </span>
        <span class="length">{clock(total_seconds(library.outline.tracks_in(at)))}</span>
      }
    }
    <Meter standing={outlook.standings[at]} is_folder={row.item is :folder(_)}/>
  </span>
}
