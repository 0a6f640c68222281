// The dialog that takes pasted tracks, and a player's playlists.
import icons { Icon }
import uploads
import widgets/dialog
import widgets/toasts
import ../library
import ../music/filling { fill_in }
import ../music/outline { Outline, RowId, top_id }
import ../music/outline_text { read_outline }
import ../music/playlist { PlaylistFile, Playlists, is_playlist, read_files, read_pasted }
import ../music/track_line { NameOrder }
import ../selection
import ./paste_job { Job, JobButton, JobPreview, carry_out }
import ./preview { UnreadEntries }

const example = """
  Heroes - David Bowie - 6:11
  Cello Suite No. 1 [unbroken]
    Prelude - Bach - 2:31
    Allemande - Bach - 4:38
  """

// These outlast the dialog, so that a stray click outside it loses nothing.
var text = ""
var is_filling_in = false

// A playlist usually has its names the other way round, so each has an order of its own.
var line_order = NameOrder.title_first
var entry_order = NameOrder.artist_first

pub view PasteDialog(on.close) {
  var chosen_id = library.outline.rows[selection.destination].id

  // While any are open, they take the place of the text.
  var files = List<PlaylistFile>()

  // Another tab may delete the chosen folder meanwhile.
  live paths = folder_paths(library.outline)
  live folder_id = if @paths.any(path => path.0 == @chosen_id) { @chosen_id } else { top_id }
  live playlists: Playlists? = if not @files.is_empty() {
    read_files(@files, @entry_order, library.outline)
  } else if is_playlist(@text) {
    read_pasted(@text, @entry_order, library.outline)
  } else {
    none
  }

  live reading = read_outline(@text, @line_order)
  live job: Job = match @playlists {
    some(it) if @is_filling_in => :fill_in(it.filings, fill_in(library.outline, it.filings))
    none if @is_filling_in => :wait_for_playlist
    some(it) => :add_entries(it)
    none => :add_lines(@reading)
  }

  action open_files(chosen: List<File>) {
    restart if running

    var opened = List<PlaylistFile>()
    for file in chosen {
      opened.push(PlaylistFile { name: Files.name(file), text: await Files.read_text(file) })
    }

    @files = opened
  }

  fn submit() {
    // The names that entries take from the outline have to be its latest.
    library.read_again()
    skipped = (@playlists?.skipped else []).map(file => file.name)
    news = carry_out(copy @job, copy @folder_id) else return
    toasts.show(news, kind: :success)
    if not skipped.is_empty() { toasts.show("Skipped {skipped.join(", ")}.", kind: :warning) }
    if @files.is_empty() { @text = "" }
    @is_filling_in = false
    on.close()
  }

  <dialog.Dialog class="roomy" aria-label="Paste tracks" on.close={on.close()}>
    <form on.submit={submit()}>
      <h2>"Paste tracks"</h2>
      <Source files={edit @files}/>
      <div class="row">
        <label class="destination">
          "Into"
          <select
            aria-label="Into"
            disabled={@is_filling_in}
            value={@folder_id}
            on.change={@chosen_id = value}
          >
            for (id, path) in @paths key id { <option value={id}>{path}</option> }
          </select>
        </label>
        if @playlists is none {
          <OrderSwitch order={edit @line_order} ticked={:artist_first}/>
        } else {
          <OrderSwitch order={edit @entry_order} ticked={:title_first}/>
        }
        <label>
          <input type="checkbox" checked={edit @is_filling_in}/>"Only fill in locations"
        </label>
      </div>
      if @playlists is some(found) { <UnreadEntries playlists={found}/> }
      <JobPreview job={@job}/>
      <footer>
        // Around the text field, this would take the picture that a spreadsheet pastes with its
        // rows.
        <uploads.DropZone on.files={open_files(value)}>
          <uploads.FileButton class="ghost" accept=".m3u,.m3u8" on.files={open_files(value)}>
            <Icon name={icons.folder_open}/>"Open playlists"
          </uploads.FileButton>
        </uploads.DropZone>
        <button type="button" on.click={on.close()}>"Cancel"</button>
        <JobButton job={@job}/>
      </footer>
    </form>
  </dialog.Dialog>
}

view Source(edit files: List<PlaylistFile>) {
  if @files.is_empty() {
    <label>
      "One track to a line"
      <textarea
        class="outline-text"
        aria-label="Tracks"
        autofocus
        spellcheck="false"
        placeholder={example}
        value={edit @text}
      ></textarea>
      <small>
        "Put dashes, commas or tabs between title, artist and length. To start a folder, end a line with [shuffle], [in order], [alternate], [pick 2] or [unbroken]. An M3U playlist can be pasted too."
      </small>
    </label>
  } else {
    <p class="files">
      "Reading {@files.map(file => file.name).join(", ")}. "
      <button type="button" class="link" on.click={@files.clear()}>"Paste text instead"</button>
    </p>
  }
}

view OrderSwitch(edit order: NameOrder, ticked: NameOrder) {
  <label>
    <input
      type="checkbox"
      checked={@order == ticked}
      on.change={@order = if checked { ticked } else { ticked.reversed() }}
    />
    match ticked {
      :artist_first => "The artist comes first"
      :title_first => "The title comes first"
    }
  </label>
}

fn folder_paths(outline: Outline) -> List<(RowId, Text)> {
  var paths = List<(RowId, Text)>()
  for at, row in outline.rows {
    if row.item is :folder(_) { paths.push((row.id, outline.path_to(at))) }
  }

  paths
}
