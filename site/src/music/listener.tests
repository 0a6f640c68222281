// Someone who hears queue after queue. Her history is kept just as the page keeps it.
import ./dealer { Deal, deal }
import ./history { EarlierQueue, Hearing }
import ./outline { RowId }
import ./pieces { Crate }
import ./track { Track }
import ./waits { Waits }

// Each trip is dealt with its own seed, which is the number of trips before it.
pub data Listener { history: List<EarlierQueue> = [], trips_taken: Int = 0 }

pub fn Listener.waits(self) -> Waits { Waits(@history) }

pub fn Listener.remember(edit self, crate: Crate, hearing: Hearing) {
  history.remember(edit @history, hearing, crate.outline)
}

// Deals a queue, and hears a playlist that has just some of its tracks.
pub fn Listener.hear_saved(
  edit self,
  crate: Crate,
  minutes: Int,
  asked: RowId?,
  is_saved: fn(Track) -> Bool,
) -> Deal {
  dealt = deal(crate, minutes * 60, @waits(), @trips_taken, asked: asked)
  var unsaved = Set<Size>()
  for place, track in dealt.queue.tracks {
    if not is_saved(track) { unsaved.add(place) }
  }

  @remember(crate, dealt.hearing.without(unsaved))
  @trips_taken += 1
  dealt
}

// Deals a queue, and hears all of it.
pub fn Listener.hear(edit self, crate: Crate, minutes: Int, asked: RowId? = none) -> Deal {
  @hear_saved(crate, minutes, asked, _ => true)
}

// Hears a queue for each of these lengths in minutes, and returns the titles in each.
pub fn Listener.trips(edit self, crate: Crate, lengths: [Int]) -> List<Text> {
  lengths.map(minutes => titles(@hear(crate, minutes)))
}

// The same, for a listener who has heard nothing yet.
pub fn first_trips(crate: Crate, lengths: [Int]) -> List<Text> {
  var listener = Listener {}
  listener.trips(crate, lengths)
}

pub fn titles(dealt: Deal) -> Text { dealt.queue.tracks.map(track => track.title).join("") }
