// The half of the page that has the commute and its queues.
import icons { Icon }
import widgets/tabs
import widgets/toasts
import ../library { Question }
import ./earlier { EarlierQueues }
import ./heard_dialog { HeardDialog }
import ./request_notice { RequestNotice }
import ./route { Route }
import ./save_dialog { Draft, SaveDialog, save_queue }
import ./track_list { copy_tracks }
import ./trip { TripBar, TripLength }

type Shown = current | earlier

pub view QueuePane() {
  var shown = Shown.current

  fn show_current() {
    @shown = :current
    Window.scroll("queue-scroller", 0, 0)
  }

  <section class="pane queue-pane" aria-label="Your queue">
    <div class="trip">
      <TripLength/>
      <TripBar/>
      <QueueButtons on.deal={show_current()}/>
      <RequestNotice/>
    </div>
    <tabs.Tabs
      id="queues"
      class="queue-tabs"
      aria-label="Queues"
      items={Shown.all}
      selected={@shown}
      on.select={@shown = value}
    >
      view label(tab) {
        match tab {
          :current => "Queue {library.queue_number}"
          :earlier => "Earlier ({library.recent.size})"
        }
      }
    </tabs.Tabs>
    <div id="queue-scroller" class="scrolls">
      <tabs.Panel id="queues">
        match @shown {
          :current => <Route/>
          :earlier => <EarlierQueues/>
        }
      </tabs.Panel>
    </div>
  </section>
}

// Without a word, the same queue again would look like a button that doesn't work.
fn reshuffle() {
  before = copy library.shown.tracks
  library.reshuffle()
  if library.shown.tracks == before {
    toasts.show("That dealt the same queue. Folders that shuffle or pick give more choice.")
  }
}

action copy_queue() {
  skip if running

  queue = copy library.shown
  if await copy_tracks(queue.tracks) { library.keep_copy(queue) }
}

view QueueButtons(on.deal) {
  var question: Question? = none
  var draft: Draft? = none
  live tracks = library.deal.queue.tracks

  <div class="row">
    // A length that's being typed takes effect when its field loses the focus. That has to wait
    // until the queue on the screen has been kept.
    <button
      id="heard-it"
      class="primary"
      disabled={@tracks.is_empty() and not library.has_different_copy}
      on.mousedown={event.prevent_default()}
      on.click={
        @question = library.deal_next()
        Window.focus("heard-it")
        if @question is none { on.deal() }
      }
    >
      <Icon name={icons.skip_forward}/>"Heard it, deal the next"
    </button>
    <button
      disabled={@tracks.is_empty()}
      data-tip="Deal again, without counting this queue as heard"
      on.click={
        reshuffle()
        on.deal()
      }
    >
      <Icon name={icons.refresh_cw}/>"Reshuffle"
    </button>
    <button class="ghost end" disabled={@tracks.is_empty()} on.click={copy_queue()}>
      <Icon name={icons.clipboard_copy}/>"Copy"
    </button>
    <button class="ghost" disabled={@tracks.is_empty()} on.click={@draft = save_queue()}>
      <Icon name={icons.download}/>"Save playlist"
    </button>
  </div>
  if library.has_different_copy {
    <p class="alert copy-notice" role="status">
      "You copied a different queue, so Heard it will ask which you heard."
    </p>
  }
  if @question is some(question) {
    <HeardDialog question={question} on.deal={on.deal()} on.close={@question = none}/>
  }
  if @draft is some(draft) { <SaveDialog draft={draft} on.close={@draft = none}/> }
}
