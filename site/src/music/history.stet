// The earlier queues, and how long each track has waited since it was in one.
import json { Json }
import ./track { Track, TrackKey }

// Older queues are forgotten.
pub const remembered_queues = 50

// All that it takes to count a queue as heard, whatever has become of the outline.
pub data Hearing { tracks: List<Track> }
pub Hearing is Json

// It has its own copy of the tracks, so later changes to the outline don't rewrite it. Queues are
// numbered from 1.
pub data EarlierQueue { key number: u32, tracks: List<Track> }
pub EarlierQueue is Json

pub fn next_number(earlier: [EarlierQueue]) -> u32 { (earlier.last()?.number else 0) + 1 }

pub fn remember(edit earlier: List<EarlierQueue>, tracks: [Track]) {
  earlier.push(EarlierQueue { number: next_number(earlier), tracks: tracks.list() })
  earlier = earlier.last_items(remembered_queues).list()
}

// How many queues in a row have left a piece out. If `was_heard`, the one before those had it.
pub data Wait { queues: Int, was_heard: Bool }

// A longer wait counts for much more, so that a shuffle gets round to everything.
pub fn Wait.weight(self) -> F64 { F64((1 + @queues) * (1 + @queues)) }

// `last_heard` has the count of queues as it was just after each track was last in one.
pub type Waits { queues: Int = 0, last_heard: Map<TrackKey, Int> = Map() }

pub fn Waits.new(earlier: [EarlierQueue] = []) -> Waits {
  var waits = Waits {}
  for queue in earlier { waits.hear(queue.tracks.map(track => track.key())) }
  waits
}

pub fn Waits.hear(edit self, keys: [TrackKey]) {
  @queues += 1
  for key in keys { @last_heard[key] = @queues }
}

// Several tracks have waited since any of them was last heard.
pub fn Waits.of(self, keys: [TrackKey]) -> Wait {
  latest = keys.map(key => @last_heard.get(key) else 0).max() else 0
  queues = min(@queues - latest, remembered_queues)
  Wait { queues, was_heard: latest > 0 and queues < remembered_queues }
}
