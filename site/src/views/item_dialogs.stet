// The dialogs that make a folder, and change a folder or a track.
import unicode
import widgets/dialog
import ../library
import ../music/lengths { clock, read_length }
import ../music/outline { Filing, Folder, Item, Row }
import ../music/track { Track, read_location, tidy }
import ../selection
import ./way_chooser { WayChooser }

pub view NewFolderDialog(on.close) {
  live parent = library.outline.rows[selection.destination]

  <FolderDialog
    title="New folder in {@parent.item.name()}"
    folder={Folder { name: "" }}
    on.save={
      if selection.add(@parent.id, [Filing { depth: 0, item: :folder(value) }]) { on.close() }
    }
    on.close={on.close()}
  />
}

pub view EditDialog(row: Row, on.close) {
  var is_refused = false

  // A dialog that can't be saved stays open, so that what was typed isn't lost.
  fn save(item: Item) {
    if selection.replace_item(row, item) { on.close() } else { @is_refused = true }
  }

  match row.item {
    :folder(folder) => <FolderDialog
      title="Edit folder"
      folder={folder}
      is_refused={@is_refused}
      on.save={save(:folder(value))}
      on.close={on.close()}
    />
    :track(track) => <TrackDialog
      track={track}
      is_refused={@is_refused}
      on.save={save(:track(value))}
      on.close={on.close()}
    />
  }
}

view FolderDialog(title: Str, folder: Folder, is_refused: Bool = false, on.save: Folder, on.close) {
  var draft = copy folder
  live name = tidy(@draft.name)

  <FormDialog
    title={title}
    can_save={not @name.is_empty()}
    is_refused={is_refused}
    on.save={on.save(Folder { ..@draft, name: @name })}
    on.close={on.close()}
  >
    <label>"Name" <input autofocus value={edit @draft.name}/></label>
    <div class="stack"><WayChooser folder={@draft} on.change={@draft = value}/></div>
  </FormDialog>
}

view TrackDialog(track: Track, is_refused: Bool, on.save: Track, on.close) {
  var title = copy track.title
  var artist = copy track.artist
  var length = clock(track.seconds)
  var location: Text = track.location else ""
  live seconds = read_length(@length)
  live is_location_wrong =
    read_location(@location) is none and not unicode.trim(@location).is_empty()

  fn save() {
    on.save(Track {
      title: tidy(@title),
      artist: tidy(@artist),
      seconds: @seconds else return,
      location: read_location(@location),
    })
  }

  <FormDialog
    title="Edit track"
    can_save={not tidy(@title).is_empty() and @seconds is not none and not @is_location_wrong}
    is_refused={is_refused}
    on.save={save()}
    on.close={on.close()}
  >
    <label>"Title" <input autofocus value={edit @title}/></label>
    <label>"Artist" <input value={edit @artist}/></label>
    <label>
      "Length"
      <input aria-label="Length" aria-invalid={@seconds is none} value={edit @length}/>
      <small class.danger={@seconds is none}>"Write it as 3:45, or as 1:02:03 with hours."</small>
    </label>
    <label>
      "Location"
      <input
        aria-label="Location"
        aria-invalid={@is_location_wrong}
        spellcheck="false"
        autocapitalize="off"
        value={edit @location}
      />
      <small class.danger={@is_location_wrong}>
        "The path or address that your player knows it by, if any. It can't begin with #."
      </small>
    </label>
  </FormDialog>
}

view FormDialog(title: Str, can_save: Bool, is_refused: Bool, on.save, on.close, children: view()) {
  <dialog.Dialog class="item-dialog" aria-label={title} on.close={on.close()}>
    <form on.submit={if can_save { on.save() }}>
      <h2>{title}</h2>
      children()
      if is_refused {
        <p class="danger" role="alert">
          "This has been changed or deleted in another tab, so it can't be saved."
        </p>
      }
      <footer>
        <button type="button" on.click={on.close()}>"Cancel"</button>
        <button class="primary" disabled={not can_save}>"Save"</button>
      </footer>
    </form>
  </dialog.Dialog>
}
