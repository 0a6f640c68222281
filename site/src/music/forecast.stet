// Finds out how often each row gets a turn, by dealing the coming queues one after another, as if
// each had been heard.
import ./dealer
import ./outline { RowId }
import ./pieces { Crate }
import ./waits { Waits }

// With a hundred, a count is also a percentage.
pub const forecast_queues = 100

// For each row, the number of queues that have something from it.
pub data Tally { turns: Map<RowId, Int> = Map() }

pub type Forecast { waits: Waits, dealt: Int = 0, pub readonly tally: Tally = Tally {} }

pub fn Forecast.new(crate: Crate, waits: Waits) -> Forecast {
  Forecast { waits, tally: Tally { turns: Map.of(crate.outline.rows, row => (row.id, 0)) } }
}

pub fn Forecast.is_done(self) -> Bool { @dealt >= forecast_queues }

// This takes one queue at a time, so that a page can answer its user in between.
pub fn Forecast.deal_one(edit self, crate: Crate, limit: Size) {
  deal = dealer.deal(crate, limit, @waits, @dealt)
  var reached = Set<Size>()
  for piece in deal.queue.pieces {
    reached.extend(crate.outline.folders_above(piece.at))
    for at in piece.at..crate.outline.end_of(piece.at) { reached.add(at) }
  }

  for at in reached {
    @tally.turns.get_or_insert(crate.outline.rows[at].id, 0) += 1
  }

  @waits.hear_with_keys(deal.hearing, deal.queue.keys)
  @dealt += 1
}
