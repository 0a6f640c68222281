// The queues that have been heard.
import icons { Icon }
import widgets/toasts
import ../library
import ../music/history { recent_queues }
import ../music/lengths { clock }
import ../music/track { Track }
import ../music/track_line { write_track }

// Returns false if the browser refused.
pub fn copy_tracks(tracks: [Track]) -> Bool {
  is_copied = await Clipboard.write(tracks.map(track => write_track(track)).join("\n"))
  if is_copied {
    toasts.show("Copied {tracks.size.with_noun("track", "tracks")}.", kind: :success)
  } else {
    toasts.show("This browser wouldn't copy the queue.", kind: :error)
  }

  is_copied
}

// Such as "2 tracks, 20:00".
pub fn count_and_length(tracks: [Track]) -> Text {
  "{tracks.size.with_noun("track", "tracks")}, {clock(tracks.sum(it => Int(it.seconds)))}"
}

pub view TrackList(tracks: [Track]) {
  <ol>
    for i, track in tracks key i {
      <li>{track.title}" "<span class="muted">{track.artist}</span></li>
    }
  </ol>
}

pub view EarlierQueues() {
  if library.recent.is_empty() {
    <p class="empty">
      "When you've heard a queue, press “Heard it, deal the next”. It's kept here, and later queues favor what it left out."
    </p>
    return
  }

  for queue in library.recent.reversed() {
    <details class="earlier" name="earlier">
      <summary>
        <strong>"Queue {queue.number}"</strong>
        " "
        <span class="muted">{count_and_length(queue.tracks())}</span>
      </summary>
      <TrackList tracks={queue.tracks()}/>
      <button class="small" on.click={_ = await copy_tracks(queue.tracks())}>
        <Icon name={icons.clipboard_copy}/>"Copy queue {queue.number}"
      </button>
    </details>
  }
  <footer>
    <span class="muted">"The last {recent_queues} queues are remembered."</span>
    <button class="small" on.click={library.forget_earlier()}>"Forget them"</button>
  </footer>
}
