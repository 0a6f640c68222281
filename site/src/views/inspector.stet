// The panel under the outline, which describes and changes the selected row.
import icons { Icon }
import extra/tree_view/movable
import widgets/menus
import widgets/toasts
import ../library
import ../music/lengths { clock }
import ../music/outline { Row, top_id }
import ../selection
import ./branches { make_move }
import ./findings { Findings }
import ./item_dialogs { EditDialog }
import ./marks { lines_of }
import ./way_chooser { WayChooser }
import ./wording { count_and_length }

pub view Inspector() {
  var edited: Row? = none
  live row = selection.row

  <section class="inspector line-{lines_of(library.outline)[selection.at]}" aria-label="Selected">
    <header>
      <hgroup><h3>{@row.item.name()}</h3><p>{contents()}</p></hgroup>
      <button class="ghost small" on.click={@edited = @row}>
        <Icon name={icons.pencil}/>"Edit"
      </button>
      if @row.id != top_id { <RowMenu/> }
    </header>
    if @row.folder() is some(folder) {
      <WayChooser folder={folder} on.change={_ = selection.replace_item(@row, :folder(value))}/>
    } else {
      <PlayFirst/>
    }
    <Findings/>
  </section>
  if @edited is some(edited) { <EditDialog row={edited} on.close={@edited = none}/> }
}

fn contents() -> Text {
  track =
    selection.row.track() else return count_and_length(library.outline.tracks_in(selection.at))
  length = clock(track.seconds)
  if track.artist.is_empty() { length } else { "{track.artist}, {length}" }
}

fn delete() {
  toasts.show("Deleted {selection.row.item.name()}. Undo brings it back.")
  selection.remove()
}

// A phone doesn't show the queue beside the outline, so this says that the press took.
view PlayFirst() {
  <div class="row">
    <button class="small" on.click={library.ask_for(selection.row.id)}>
      <Icon name={icons.list_start}/>"Play first"
    </button>
    if library.asked_at == selection.at { <span class="muted">"You've asked for this one."</span> }
  </div>
}

view RowMenu() {
  <menus.Menu class="ghost small">
    view label() { <Icon name={icons.move}/>"Move" }
    <MoveItem step={:up}>"Up"</MoveItem>
    <MoveItem step={:down}>"Down"</MoveItem>
    <MoveItem step={:inward}>"Into the folder above"</MoveItem>
    <MoveItem step={:outward}>"Out of its folder"</MoveItem>
  </menus.Menu>
  <button
    class="ghost icon small"
    aria-label="File a copy"
    data-tip="File a copy"
    on.click={selection.duplicate()}
  >
    <Icon name={icons.copy_plus}/>
  </button>
  <button
    class="ghost icon small"
    aria-label="Delete"
    data-tip="Delete"
    disabled={selection.is_stand_in}
    on.click={delete()}
  >
    <Icon name={icons.trash_2}/>
  </button>
}

// Nothing can leave the top folder.
view MoveItem(step: movable.Step, children: view()) {
  live move = movable.move_by(branches.content, "{selection.row.id}", step)

  <menus.MenuItem
    disabled={@move?.parent is none}
    on.click={if @move is some(move) { make_move(move) }}
  >
    children()
  </menus.MenuItem>
}
