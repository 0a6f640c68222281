// Keeps the forecast up to date in the background.
import ./library
import ./music/forecast { Forecast, Tally }
import ./music/standing

// The last tally stays on the screen until the next is ready, so the meters glide from one to it.
var tally = Tally {}
pub var is_stale = true

pub live standings = standing.standings(library.crate, library.limit, @tally)

task run_forecast {
  restart on library.outline, library.limit, library.recent

  @is_stale = true

  // A slider that's being dragged would only restart this again.
  await sleep(100ms)
  var forecast = Forecast(library.crate, library.waits)
  while not forecast.is_done() {
    pause_at = Clock.monotonic() + 12ms
    while not forecast.is_done() and Clock.monotonic() < pause_at {
      forecast.deal_one(library.crate, library.limit)
    }

    await sleep(1ms)
  }

  @tally = forecast.tally
  @is_stale = false
}
