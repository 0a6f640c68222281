// The length of the commute, and how the queue fills it.
import widgets/toasts
import ../library { Minutes, longest_trip }
import ../music/lengths { clock }
import ./marks { lines_of }

const slider_end = 120

// A field whose text is refused goes back to the length that's in use.
fn choose(typed: Str) {
  if Minutes.of(typed.trim().to_int() else 0) is some(minutes) {
    library.set_minutes(minutes)
  } else {
    toasts.show("Give the commute in whole minutes, from 1 to {longest_trip}.", kind: :warning)
  }
}

pub view TripLength() {
  <div class="trip-length">
    <label>
      <span>"My commute is"</span>
      <input
        aria-label="Minutes"
        inputmode="numeric"
        value={"{library.minutes}"}
        on.change={choose(value)}
      />
      <span>
        if library.minutes == 1 { "minute" } else { "minutes" }
      </span>
    </label>
    <input
      type="range"
      aria-label="Length of commute"
      min="5"
      max={slider_end}
      step="5"
      value={"{min(library.minutes, slider_end)}"}
      on.input={choose(value)}
    />
  </div>
}

// The whole bar is the commute, and each track takes its part of it.
pub view TripBar() {
  live queue = library.deal.queue
  live lines = lines_of(library.outline)

  <div class="trip-bar" aria-hidden="true">
    for piece in @queue.pieces key piece.at {
      <div
        class="leg line-{@lines[piece.at]}"
        style.width="{percent_of(piece.seconds, @queue.limit)}%"
      >
        for i, track in piece.tracks key i {
          <span
            data-tip={track.title}
            style.width="{percent_of(track.seconds, piece.seconds)}%"
          ></span>
        }
      </div>
    }
  </div>
  <p class="trip-total" role="status">
    <span>
      <strong>{@queue.tracks.size.with_noun("track", "tracks")}</strong>", {clock(@queue.seconds)}"
    </span>
    " "
    <span class="muted">"{clock(@queue.seconds_left())} to spare"</span>
  </p>
}

fn percent_of(part: Int, whole: Int) -> F64 { 100.0 * F64(part) / F64(whole) }
