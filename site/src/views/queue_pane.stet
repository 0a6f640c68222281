// The half of the page that has the commute and its queue.
import icons { Icon }
import ../library
import ./route { Route }
import ./trip { TripBar, TripLength }

pub view QueuePane() {
  <section class="pane queue-pane" aria-label="Your queue">
    <div class="trip">
      <TripLength/>
      <TripBar/>
      <div class="row">
        <button on.click={library.reshuffle()}><Icon name={icons.refresh_cw}/>"Reshuffle"</button>
      </div>
    </div>
    <div class="scrolls"><Route/></div>
  </section>
}
