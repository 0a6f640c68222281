// Asks which queue was heard, when the one that was copied isn't the one on the screen.
import widgets/dialog
import widgets/toasts
import ../library { Question }
import ../music/history { Hearing }
import ../music/track { Track }
import ./track_list { TrackList }
import ./wording { count_and_length }

pub view HeardDialog(question: Question, on.deal, on.close) {
  fn choose(heard: Hearing) {
    if library.answer(question, heard) {
      on.deal()
    } else {
      toasts.show("The copy has changed in another tab, so nothing was counted.", kind: :warning)
    }

    on.close()
  }

  <dialog.Dialog class="roomy" aria-label="Which queue did you hear?" on.close={on.close()}>
    <h2>"Which queue did you hear?"</h2>
    <div class="choices">
      <Choice
        title="Copied"
        tracks={question.copied.queue.tracks}
        label="I heard the copied one"
        on.choose={choose(question.copied.queue)}
      />
      <Choice
        title="On the screen"
        tracks={question.shown.tracks}
        label="I heard the one on the screen"
        on.choose={choose(question.shown)}
      />
    </div>
    // A second press of Enter mustn't answer the question.
    <footer><button autofocus on.click={on.close()}>"Cancel"</button></footer>
  </dialog.Dialog>
}

view Choice(title: Str, tracks: [Track], label: Str, on.choose) {
  <section class="choice">
    <hgroup><h3>{title}</h3><p>{count_and_length(tracks)}</p></hgroup>
    <div class="tracks"><TrackList tracks={tracks}/></div>
    <button disabled={tracks.is_empty()} on.click={on.choose()}>{label}</button>
  </section>
}
