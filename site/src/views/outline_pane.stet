// The half of the page that has the outline.
import browser
import icons { Icon }
import widgets/dialog
import widgets/menus
import ../library
import ../music/forecast { forecast_queues }
import ../music/outline { Outline, top_id }
import ../music/outline_text { write_outline }
import ../music/sample { empty_outline, sample_outline }
import ../selection
import ./branches { Branches }
import ./inspector { Inspector }
import ./item_dialogs { NewFolderDialog }
import ./paste_dialog { PasteDialog }
import ./text_dialog { TextDialog }

type Opened = paste | new_folder | text

var opened: Opened? = none

pub view OutlinePane() {
  <section class="pane outline-pane" aria-label="Your music">
    <header>
      <h2>"Outline"</h2>
      <button class.primary={library.outline.rows.size == 1} on.click={@opened = :paste}>
        <Icon name={icons.clipboard_paste}/>"Paste tracks"
      </button>
      <button on.click={@opened = :new_folder}><Icon name={icons.folder_plus}/>"New folder"</button>
      <OutlineMenu/>
    </header>
    if library.is_unreadable {
      <p class="alert warning">
        "What was saved in this browser can't be read, so this is the sample."
      </p>
    }
    <Legend/>
    <Branches/>
    <Inspector/>
  </section>
  match @opened {
    some(:paste) => <PasteDialog on.close={@opened = none}/>
    some(:new_folder) => <NewFolderDialog on.close={@opened = none}/>
    some(:text) => <TextDialog on.close={@opened = none}/>
    none => {}
  }
}

view OutlineMenu() {
  <menus.Menu class="ghost icon" aria-label="More">
    view label() { <Icon name={icons.ellipsis}/> }
    <menus.MenuItem on.click={@opened = :text}>"Edit as text, or open a file"</menus.MenuItem>
    <menus.MenuItem on.click={download()}>"Download the outline"</menus.MenuItem>
    <menus.MenuItem on.click={start_over(empty_outline())}>"Start over, empty"</menus.MenuItem>
    <menus.MenuItem on.click={start_over(sample_outline())}>
      "Start over with the sample"
    </menus.MenuItem>
  </menus.Menu>
}

view Legend() {
  <div class="legend">
    <span class="hint">
      if library.is_sample {
        "This is a sample to play with. "
        <button class="link" on.click={start_over(empty_outline())}>"Start your own"</button>
      } else if library.outline.rows.size == 1 {
        "Paste some tracks, or make a folder for them."
      } else {
        "Drag rows to nest them, and select a folder to set how it plays."
      }
    </span>
    <span
      class="meter-title"
      data-tip="How many of {forecast_queues} trial queues, dealt one after another, had something from the row"
    >
      "Gets a turn"
    </span>
  </div>
}

fn download() {
  Files.download(File([write_outline(library.outline)], "playlists.txt"))
}

action start_over(fresh: Outline) {
  skip if running

  has_own_music = not library.is_sample and library.outline.rows.size > 1
  if has_own_music or not library.recent.is_empty() {
    detail = "Your outline and your earlier queues will be cleared."
    if not await dialog.confirm("Start over?", detail, accept: "Start over", is_destructive: true) {
      return
    }
  }

  selection.select(top_id)
  library.start_over(fresh)
}
