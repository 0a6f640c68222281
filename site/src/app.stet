import widgets/tooltips
import ./views/queue_pane { QueuePane }

view Page() {
  <div class="app">
    <header class="masthead">
      <hgroup>
        <h1>"Playlists Inside Playlists"</h1>
        <p>"Shuffle that keeps a symphony in one piece."</p>
      </hgroup>
    </header>
    <main><QueuePane/></main>
    <tooltips.Tooltips/>
  </div>
}
