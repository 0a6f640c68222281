// The half of the page that has the outline.
import icons { Icon }
import ./branches { Branches }
import ./inspector { Inspector }
import ./item_dialogs { NewFolderDialog }
import ./paste_dialog { PasteDialog }

type Dialog = paste | new_folder

pub view OutlinePane() {
  var dialog: Dialog? = none

  <section class="pane outline-pane" aria-label="Your music">
    <header class="pane-header">
      <h2>"Outline"</h2>
      <button on.click={@dialog = :paste}>
        <Icon name={icons.clipboard_paste}/>"Paste tracks"
      </button>
      <button on.click={@dialog = :new_folder}><Icon name={icons.folder_plus}/>"New folder"</button>
    </header>
    <Branches/>
    <Inspector/>
  </section>
  match @dialog {
    some(:paste) => <PasteDialog on.close={@dialog = none}/>
    some(:new_folder) => <NewFolderDialog on.close={@dialog = none}/>
    none => {}
  }
}
