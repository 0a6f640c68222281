// A queue's tracks as a plain list, on the page or on the clipboard.
import widgets/toasts
import ../music/track { Track }
import ../music/track_line { write_track }

pub view TrackList(tracks: [Track]) {
  <ol>
    for i, track in tracks key i {
      <li>{track.title}" "<span class="muted">{track.artist}</span></li>
    }
  </ol>
}

// Returns false if the browser refused.
pub fn copy_tracks(tracks: [Track]) -> Bool {
  is_copied = await Clipboard.write(tracks.map(track => write_track(track)).join("\n"))
  if is_copied {
    toasts.show("Copied {tracks.size.with_noun("track", "tracks")}.", kind: :success)
  } else {
    toasts.show("This browser wouldn't copy the queue.", kind: :error)
  }

  is_copied
}
