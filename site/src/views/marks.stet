// The colors and icons that the outline and the queue share.
import icons { Icon }
import ../music/outline { Outline, Way }

const line_colors = 8

// Each folder at the top of the outline is a line with its own color, as on a metro map. This gives
// the line of every row, or 0 for one that's in no such folder.
pub fn lines_of(outline: Outline) -> List<Int> {
  var lines = List<Int>(), folders = 0
  for row in outline.rows {
    is_folder = row.item is :folder(_)
    if row.depth == 1 and is_folder { folders += 1 }
    is_on_a_line = row.depth > 1 or (row.depth == 1 and is_folder)
    lines.push(if is_on_a_line { 1 + (folders - 1) % line_colors } else { 0 })
  }

  lines
}

pub view WayIcon(way: Way) {
  match way {
    :in_order => <Icon name={icons.list_ordered}/>
    :shuffle => <Icon name={icons.shuffle}/>
    :alternate => <Icon name={icons.arrow_left_right}/>
    :pick => <Icon name={icons.dices}/>
    :unbroken => <Icon name={icons.link}/>
  }
}
