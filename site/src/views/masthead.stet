// The page's name, and the buttons that act on all of it.
import icons { Icon }
import ../library

pub view Masthead() {
  <header class="masthead">
    <hgroup>
      <h1>"Playlists Inside Playlists"</h1>
      <p>"Shuffle that keeps a symphony in one piece."</p>
    </hgroup>
    <button
      class="ghost icon"
      aria-label="Undo"
      data-tip="Undo"
      disabled={not library.can_undo}
      on.click={library.undo_change()}
    >
      <Icon name={icons.undo_2}/>
    </button>
    <button
      class="ghost icon"
      aria-label="Redo"
      data-tip="Redo"
      disabled={not library.can_redo}
      on.click={library.redo_change()}
    >
      <Icon name={icons.redo_2}/>
    </button>
  </header>
}
