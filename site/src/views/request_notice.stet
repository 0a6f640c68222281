// Names the track that has been asked for, and says if the rules keep it from coming first.
import ../library
import ../music/opening { describe_hitch }

pub view RequestNotice() {
  at = library.asked_at else return
  track = library.outline.rows[at].track() else return

  <div class="alert request">
    <div role="status">
      <p class="asked">
        "You asked to play first: "<strong>{track.title}</strong>
        if not track.artist.is_empty() { " by {track.artist}" }
      </p>
      if describe_hitch(library.crate, library.limit, at) is some(hitch) {
        <p class="hitch">{hitch}</p>
      }
    </div>
    <button class="small" on.click={library.drop_request()}>"Never mind"</button>
  </div>
}
