// The earlier queues, and how long each track has waited since it was in one.
import json { Json }
import ./track { Track, TrackKey }

// Older queues are forgotten.
pub const remembered_queues = 50

// All that it takes to count a queue as heard, whatever has become of the outline.
pub data Hearing { tracks: List<Track> }
pub Hearing is Json

// It has its own copy of the tracks, so later changes to the outline don't rewrite it. Queues are
// numbered from 1.
pub data EarlierQueue { key number: u32, tracks: List<Track> }
pub EarlierQueue is Json

pub fn next_number(earlier: [EarlierQueue]) -> u32 { (earlier.last()?.number else 0) + 1 }

pub fn remember(edit earlier: List<EarlierQueue>, tracks: [Track]) {
  earlier.push(EarlierQueue { number: next_number(earlier), tracks: tracks.list() })
  earlier = earlier.last_items(remembered_queues).list()
}

// How many queues in a row have left a piece out. If `was_heard`, the one before those had it.
pub data Wait { queues: Int, was_heard: Bool }

// A longer wait counts for much more, so that a shuffle gets round to everything.
pub fn Wait.weight(self) -> F64 { F64((1 + @queues) * (1 + @queues)) }

// A point in the heard queues, which count from 1, and in that queue's tracks, which count from 0.
pub data Turn { queue: Int = 0, track: Int = 0 }
pub Turn is Ordered

pub type Waits { queues: Int = 0, last_heard: Map<TrackKey, Turn> = Map() }

pub fn Waits.new(earlier: [EarlierQueue] = []) -> Waits {
  var waits = Waits {}
  for queue in earlier { waits.hear(queue.tracks.map(track => track.key())) }
  waits
}

pub fn Waits.hear(edit self, keys: [TrackKey]) {
  @queues += 1
  for track, key in keys { @last_heard[key] = Turn { queue: @queues, track } }
}

// Several tracks have waited since any of them was last heard.
pub fn Waits.last_heard_of(self, keys: [TrackKey]) -> Turn {
  keys.filter_map(key => @last_heard.get(key)).max() else Turn {}
}

pub fn Waits.queues_since(self, turn: Turn) -> Int { min(@queues - turn.queue, remembered_queues) }

pub fn Waits.of(self, keys: [TrackKey]) -> Wait {
  latest = @last_heard_of(keys)
  queues = @queues_since(latest)
  Wait { queues, was_heard: latest.queue > 0 and queues < remembered_queues }
}
