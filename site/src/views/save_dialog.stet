// Saves the queue as a playlist, and asks first if something would be left out.
import widgets/dialog
import widgets/toasts
import ../library
import ../music/history { Hearing }
import ../music/outline { Outline }
import ../music/playlist { write_playlist }
import ../music/saving { Fault, Saving, sort_out }
import ./wording { count_and_length }

// It has all that it needs, so that what's saved is what was agreed to, whatever another tab does.
pub data Draft { number: u32, outline: Outline, saving: Saving, dealt: Hearing }

// Saves the queue if all of it can be saved. Otherwise it returns a draft to ask about.
pub fn save_queue() -> Draft? {
  draft = Draft {
    number: library.queue_number,
    outline: library.outline,
    saving: sort_out(library.deal.queue.pieces),
    dealt: library.shown,
  }

  if not draft.saving.omissions.is_empty() { return draft }
  save(draft)
  none
}

fn save(draft: Draft) {
  tracks = draft.saving.tracks
  Files.download(
    Files.from_bytes("Queue {draft.number}.m3u8", "audio/x-mpegurl", write_playlist(tracks).bytes)
  )
  library.keep_copy(draft.dealt.without(draft.saving.unsaved))
  toasts.show("Saved {tracks.size.with_noun("track", "tracks")}.", kind: :success)
}

pub view SaveDialog(draft: Draft, on.close) {
  live rest = draft.saving.tracks
  live title = if @rest.is_empty() { "Nothing can be saved" } else { "Save the rest?" }

  <dialog.Dialog class="roomy" aria-label={@title} on.close={on.close()}>
    <div class="stack">
      <h2>{@title}</h2>
      <p>
        "A track needs a location of its own, which Edit or Paste tracks can give it. These would be left out:"
      </p>
      <ul class="omissions" tabindex="0" aria-label="Left out">
        for omission in draft.saving.omissions key omission.at {
          row = draft.outline.rows[omission.at]
          <li>
            if row.is_work() {
              <p><strong>{row.item.name()}</strong>" is unbroken, so all of it is left out."</p>
            }
            for i, fault in omission.faults key i { <Reason fault={fault}/> }
          </li>
        }
      </ul>
      if not @rest.is_empty() { <p class="rest">"That leaves {count_and_length(@rest)}."</p> }
    </div>
    <footer>
      // A second press of Enter mustn't agree to it.
      <button autofocus on.click={on.close()}>
        if @rest.is_empty() { "Close" } else { "Cancel" }
      </button>
      if not @rest.is_empty() {
        <button
          class="primary"
          on.click={
            save(draft)
            on.close()
          }
        >
          "Save the rest"
        </button>
      }
    </footer>
  </dialog.Dialog>
}

view Reason(fault: Fault) {
  <p>
    <strong>{fault.track.title}</strong>
    if not fault.track.artist.is_empty() { " by {fault.track.artist}" }
    if fault.sharer is some(other) and other.location is some(location) {
      " has the same location as {other.title}: "<span class="muted">{location}</span>
    } else {
      " has no location."
    }
  </p>
}
