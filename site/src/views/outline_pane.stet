// The half of the page that has the outline.
import icons { Icon }
import ./branches { Branches }
import ./inspector { Inspector }
import ./paste_dialog { PasteDialog }

pub view OutlinePane() {
  var is_pasting = false

  <section class="pane outline-pane" aria-label="Your music">
    <header class="pane-header">
      <h2>"Outline"</h2>
      <button on.click={@is_pasting = true}>
        <Icon name={icons.clipboard_paste}/>"Paste tracks"
      </button>
    </header>
    <Branches/>
    <Inspector/>
  </section>
  if @is_pasting { <PasteDialog on.close={@is_pasting = false}/> }
}
