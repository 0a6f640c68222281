// A narrow screen has room for only one of the two panes.
import icons { Icon }
import ../music/outline { RowId }
import ../selection

pub type Side = outline | queue

pub var shown = Side.queue

pub fn show_in_outline(id: RowId) {
  @shown = :outline
  selection.select(id)
}

pub view SideSwitch() {
  <div class="segmented side-switch" role="group" aria-label="Pane">
    <button aria-pressed={@shown == :outline} on.click={@shown = :outline}>
      <Icon name={icons.list_tree}/>"Outline"
    </button>
    <button aria-pressed={@shown == :queue} on.click={@shown = :queue}>
      <Icon name={icons.list_music}/>"Queue"
    </button>
  </div>
}
