// The dialog that takes pasted tracks.
import widgets/dialog
import widgets/toasts
import ../library
import ../music/outline { Outline, RowId, top_id }
import ../music/outline_text { read_outline }
import ../selection
import ./preview { Preview, count_of }

const example = """
  Heroes - David Bowie - 6:11
  Cello Suite No. 1 [unbroken]
    Prelude - Bach - 2:31
    Allemande - Bach - 4:38
  """

// These outlast the dialog, so that a stray click outside it loses nothing.
var text = ""
var is_artist_first = false

pub view PasteDialog(on.close) {
  var chosen_id = library.outline.rows[selection.destination].id

  // Another tab may delete the chosen folder meanwhile.
  live paths = folder_paths(library.outline)
  live folder_id = if @paths.any(path => path.0 == @chosen_id) { @chosen_id } else { top_id }
  live reading = read_outline(@text, if @is_artist_first { :artist_first } else { :title_first })

  fn add() {
    if not selection.add(@folder_id, @reading.filings) { return }

    // The next paste belongs beside a folder that was just pasted, and not in it.
    if selection.row.item is :folder(_) { selection.select(@folder_id) }
    toasts.show("Added {count_of(@reading.filings)}.", kind: :success)
    @text = ""
    on.close()
  }

  <dialog.Dialog class="roomy" aria-label="Paste tracks" on.close={on.close()}>
    <form on.submit={add()}>
      <h2>"Paste tracks"</h2>
      <label>
        "One track to a line"
        <textarea
          class="outline-text"
          aria-label="Tracks"
          autofocus
          spellcheck="false"
          placeholder={example}
          value={edit @text}
        ></textarea>
        <small>
          "Put dashes, commas or tabs between title, artist and length. To start a folder, end a line with [shuffle], [in order], [alternate], [pick 2] or [unbroken]."
        </small>
      </label>
      <div class="row">
        <label class="destination">
          "Into"
          <select aria-label="Into" value={@folder_id} on.change={@chosen_id = value}>
            for (id, path) in @paths key id { <option value={id}>{path}</option> }
          </select>
        </label>
        <label>
          <input type="checkbox" checked={edit @is_artist_first}/>"The artist comes first"
        </label>
      </div>
      <Preview reading={@reading}/>
      <footer>
        <button type="button" on.click={on.close()}>"Cancel"</button>
        <button class="primary" disabled={@reading.filings.is_empty()}>
          if @reading.filings.is_empty() { "Add" } else { "Add {count_of(@reading.filings)}" }
          if not @reading.unread.is_empty() {
            ", and skip {@reading.unread.size.with_noun("line", "lines")}"
          }
        </button>
      </footer>
    </form>
  </dialog.Dialog>
}

fn folder_paths(outline: Outline) -> List<(RowId, Text)> {
  var paths = List<(RowId, Text)>()
  for at, row in outline.rows {
    if row.item is :folder(_) { paths.push((row.id, outline.path_to(at))) }
  }

  paths
}
