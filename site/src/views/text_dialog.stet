// The whole outline as text, to rearrange in bulk or to bring back from a file.
import icons { Icon }
import uploads
import widgets/dialog
import ../library
import ../music/outline { top_id }
import ../music/outline_text { as_outline, read_outline, write_outline }
import ../selection
import ./preview { Preview, UnreadLines }

pub view TextDialog(on.close) {
  var outline_at_start = copy library.outline
  var original = write_outline(library.outline)
  var text = write_outline(library.outline)
  var is_file_unreadable = false
  live reading = read_outline(@text)

  fn may_discard() -> Bool {
    @text == @original
      or await dialog.confirm(
        "Discard your changes?",
        accept: "Discard",
        decline: "Keep editing",
        is_destructive: true,
      )
  }

  action open_file(file: File) {
    restart if running

    contents = await Files.read_text(file)
    @is_file_unreadable = contents is none
    if contents is some(opened) and await may_discard() { @text = opened }
  }

  action close() {
    skip if running

    if await may_discard() { await on.close() }
  }

  // Saving with a line unread would drop a track from the outline.
  action save() {
    skip if running

    if not @reading.unread.is_empty() { return }
    if @text != @original {
      var seen = copy @outline_at_start
      while not library.replace_outline(seen, as_outline(@reading.filings)) {
        seen = copy library.outline
        if not await may_replace_changes() { return }
      }

      selection.select(top_id)
    }

    await on.close()
  }

  <dialog.Dialog class="roomy" aria-label="Edit as text" on.close={close()}>
    <form on.submit={save()}>
      <h2>"Edit as text"</h2>
      <textarea
        class="outline-text"
        aria-label="Outline text"
        spellcheck="false"
        value={edit @text}
      ></textarea>
      if @is_file_unreadable {
        <p class="danger" role="alert">"That file isn't plain text in UTF-8."</p>
      }
      <UnreadLines lines={@reading.unread}/>
      <Preview filings={@reading.filings}/>
      <footer>
        <uploads.FileButton
          class="ghost"
          multiple={false}
          on.files={for file in value { open_file(file) }}
        >
          <Icon name={icons.folder_open}/>"Open a file"
        </uploads.FileButton>
        <button type="button" on.click={close()}>"Cancel"</button>
        <button class="primary" disabled={not @reading.unread.is_empty()}>
          "Replace the outline"
        </button>
      </footer>
    </form>
  </dialog.Dialog>
}

fn may_replace_changes() -> Bool {
  await dialog.confirm(
    "Replace another tab's changes?",
    "The outline has changed since you opened this text, which doesn't have those changes.",
    accept: "Replace them",
    decline: "Keep editing",
    is_destructive: true,
  )
}
