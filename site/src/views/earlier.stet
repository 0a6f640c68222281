// The queues that have been heard.
import icons { Icon }
import ../library
import ../music/history { recent_queues }
import ./track_list { TrackList, copy_tracks }
import ./wording { count_and_length }

pub view EarlierQueues() {
  if library.recent.is_empty() {
    <p class="empty">
      "When you've heard a queue, press “Heard it, deal the next”. It's kept here, and later queues favor what it left out."
    </p>
    return
  }

  for queue in library.recent.reversed() {
    <details class="earlier" name="earlier">
      <summary>
        <strong>"Queue {queue.number}"</strong>
        " "
        <span class="muted">{count_and_length(queue.tracks())}</span>
      </summary>
      <TrackList tracks={queue.tracks()}/>
      <button class="small" on.click={_ = await copy_tracks(queue.tracks())}>
        <Icon name={icons.clipboard_copy}/>"Copy queue {queue.number}"
      </button>
    </details>
  }
  <footer>
    <span class="muted">"The last {recent_queues} queues are remembered."</span>
    <button class="small" on.click={library.forget_earlier()}>"Forget them"</button>
  </footer>
}
