// The half of the page that has the outline.
import ./branches { Branches }
import ./inspector { Inspector }

pub view OutlinePane() {
  <section class="pane outline-pane" aria-label="Your music">
    <header class="pane-header"><h2>"Outline"</h2></header>
    <Branches/>
    <Inspector/>
  </section>
}
