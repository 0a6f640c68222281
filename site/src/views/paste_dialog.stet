// The dialog that takes pasted tracks, and a player's playlists.
import icons { Icon }
import uploads
import widgets/dialog
import widgets/toasts
import ../library
import ../music/filling { fill_in }
import ../music/outline { Outline, RowId, top_id }
import ../music/outline_text { Reading, read_outline }
import ../music/playlist { PlaylistFile, Playlists, is_playlist, read_files, read_pasted }
import ../music/track_line { NameOrder }
import ../selection
import ./preview { Preview, Unread }
import ./wording { count_of }

const example = """
  Heroes - David Bowie - 6:11
  Cello Suite No. 1 [unbroken]
    Prelude - Bach - 2:31
    Allemande - Bach - 4:38
  """

// These outlast the dialog, so that a stray click outside it loses nothing.
var text = ""
var is_artist_first = false
var is_filling_in = false

// A playlist has a switch of its own, since it usually has the artist first.
var is_title_first = false

pub view PasteDialog(on.close) {
  var chosen_id = library.outline.rows[selection.destination].id

  // While any are open, they take the place of the text.
  var files = List<PlaylistFile>()

  // Another tab may delete the chosen folder meanwhile.
  live paths = folder_paths(library.outline)
  live folder_id = if @paths.any(path => path.0 == @chosen_id) { @chosen_id } else { top_id }
  live order: NameOrder = if @is_title_first { :title_first } else { :artist_first }
  live playlists: Playlists? = if not @files.is_empty() {
    read_files(@files, @order, library.outline)
  } else if is_playlist(@text) {
    read_pasted(@text, @order, library.outline)
  } else {
    none
  }

  live reading = if @playlists is some(found) {
    Reading { filings: found.filings, unread: [] }
  } else {
    read_outline(@text, if @is_artist_first { :artist_first } else { :title_first })
  }

  live filled = fill_in(library.outline, @playlists?.filings else [])

  action open_files(chosen: List<File>) {
    restart if running

    var opened = List<PlaylistFile>()
    for file in chosen {
      opened.push(PlaylistFile { name: Files.name(file), text: await Files.read_text(file) })
    }

    @files = opened
  }

  fn add() {
    // The names that entries take from the outline have to be its latest.
    library.read_again()
    if @is_filling_in {
      count = library.fill_in(@playlists?.filings else [])
      return finish("Filled in {count.with_noun("location", "locations")}.")
    }

    if not selection.add(@folder_id, @reading.filings) { return }

    // The next paste belongs beside a folder that was just pasted, and not in it.
    if selection.row.item is :folder(_) { selection.select(@folder_id) }
    finish("Added {count_of(@reading.filings)}.")
  }

  fn finish(news: Str) {
    toasts.show(news, kind: :success)
    if @playlists is some(found) and not found.skipped.is_empty() {
      toasts.show("Skipped {found.skipped.map(file => file.name).join(", ")}.", kind: :warning)
    }

    if @files.is_empty() { @text = "" }
    @is_filling_in = false
    on.close()
  }

  <dialog.Dialog class="roomy" aria-label="Paste tracks" on.close={on.close()}>
    <form on.submit={add()}>
      <h2>"Paste tracks"</h2>
      if @files.is_empty() {
        <label>
          "One track to a line"
          <textarea
            class="outline-text"
            aria-label="Tracks"
            autofocus
            spellcheck="false"
            placeholder={example}
            value={edit @text}
          ></textarea>
          <small>
            "Put dashes, commas or tabs between title, artist and length. To start a folder, end a line with [shuffle], [in order], [alternate], [pick 2] or [unbroken]. An M3U playlist can be pasted too."
          </small>
        </label>
      } else {
        <p class="files">
          "Reading {@files.map(file => file.name).join(", ")}. "
          <button type="button" class="link" on.click={@files.clear()}>"Paste text instead"</button>
        </p>
      }
      <div class="row">
        <label class="destination">
          "Into"
          <select
            aria-label="Into"
            disabled={@is_filling_in}
            value={@folder_id}
            on.change={@chosen_id = value}
          >
            for (id, path) in @paths key id { <option value={id}>{path}</option> }
          </select>
        </label>
        if @playlists is none {
          <label>
            <input type="checkbox" checked={edit @is_artist_first}/>"The artist comes first"
          </label>
        } else {
          <label>
            <input type="checkbox" checked={edit @is_title_first}/>"The title comes first"
          </label>
        }
        <label>
          <input type="checkbox" checked={edit @is_filling_in}/>"Only fill in locations"
        </label>
      </div>
      if @playlists is some(found) { <Unread playlists={found}/> }
      if not @is_filling_in {
        <Preview reading={@reading}/>
      } else if @playlists is none {
        <p class="alert filling" role="status">
          "Paste or open a playlist to take locations from."
        </p>
      } else {
        <p class="alert filling" role="status">
          "{@filled.count.with_noun("track", "tracks")} will be filled in, and {@filled.missing.with_commas()} will still have no location."
        </p>
      }
      <footer>
        // Around the text field, this would take the picture that a spreadsheet pastes with its
        // rows.
        <uploads.DropZone on.files={open_files(value)}>
          <uploads.FileButton class="ghost" accept=".m3u,.m3u8" on.files={open_files(value)}>
            <Icon name={icons.folder_open}/>"Open playlists"
          </uploads.FileButton>
        </uploads.DropZone>
        <button type="button" on.click={on.close()}>"Cancel"</button>
        if @is_filling_in {
          <button class="primary" disabled={@filled.count == 0}>
            "Fill in {@filled.count.with_noun("location", "locations")}"
          </button>
        } else {
          <button class="primary" disabled={@reading.filings.is_empty()}>
            if @reading.filings.is_empty() { "Add" } else { "Add {count_of(@reading.filings)}" }
            if not @reading.unread.is_empty() {
              ", and skip {@reading.unread.size.with_noun("line", "lines")}"
            }
            if @playlists is some(found) and not found.unread.is_empty() {
              ", and skip {found.unread.size.with_noun("entry", "entries")}"
            }
          </button>
        }
      </footer>
    </form>
  </dialog.Dialog>
}

fn folder_paths(outline: Outline) -> List<(RowId, Text)> {
  var paths = List<(RowId, Text)>()
  for at, row in outline.rows {
    if row.item is :folder(_) { paths.push((row.id, outline.path_to(at))) }
  }

  paths
}
