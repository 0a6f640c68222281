// How long each track has waited, which is all that the dealer needs to know of the heard queues.
// It's worked out from the history, and never stored.
import ./history { DealtTrack, EarlierQueue, FolderTag, Hearing, Miss, recent_queues }
import ./track { TrackKey }

// How many queues in a row have left a piece out. If `was_heard`, the one before those had it.
pub data Wait { queues: Int, was_heard: Bool }

// When something had its turn: in which heard queue, from 1, and at which of its dealt tracks, from
// 0. What was passed over on the way to that track counts up to it, from a `step` below zero, and
// what was reached after it counts on. The defaults mean never.
pub data TurnTime { queue: Int = 0, track: Int = 0, step: Int = 0 }
pub TurnTime is Ordered

// The `track` of a turn that came before its queue began.
pub const before_the_queue = -1

// The last time that a track came up, by each of three counts. Queue 0 is never.
data Latest {
  // The last queue in which it was heard, which its reason tells.
  heard: Int = 0,
  // The last that it was dealt in, saved or not. A draw goes by this, or what can't be saved would
  // take over.
  dealt: Int = 0,
  // When it was last dealt by its folders, and not by request. Resume goes by this.
  turn: TurnTime = TurnTime {},
}

pub type Waits {
  pub readonly queues: Int = 0,
  tracks: Map<TrackKey, Latest> = Map(),
  pub readonly last_missed: Map<(FolderTag, Miss), Map<TrackKey, TurnTime>> = Map(),
}

pub fn Waits.new(history: [EarlierQueue] = []) -> Waits {
  var waits = Waits {}
  for queue in history { waits.hear(queue.hearing.value) }
  waits
}

pub fn Waits.hear(edit self, hearing: Hearing) {
  @queues += 1
  for it in hearing.unlisted { @count(it, hearing, is_heard: false) }
  for it in hearing.listed() { @count(it, hearing, is_heard: true) }
  for it in hearing.missed {
    edit turns = @last_missed.get_or_insert((it.folder, it.how), Map())
    for i, key in it.keys {
      (track, step): (Int, Int) = match it.how {
        :passed_over => (it.track, i - it.keys.size)
        :unpicked | :early | :filled => (it.track, 0)
        :reached => (it.track, i + 1)
        :skipped => (before_the_queue, i)
        :rewound => (before_the_queue, i - it.keys.size)
      }

      turns[key] = TurnTime { queue: @queues, track, step }
    }
  }
}

fn Waits.count(edit self, dealt: DealtTrack, hearing: Hearing, is_heard: Bool) {
  edit latest = @tracks.get_or_insert(dealt.key, Latest {})
  latest.dealt = @queues
  if is_heard { latest.heard = @queues }
  if dealt.place >= hearing.requested {
    latest.turn = TurnTime { queue: @queues, track: dealt.place }
  }
}

// A work's tracks have waited since any of them last came up.
fn Waits.latest_queue(self, keys: [TrackKey], queue_of: fn(Latest) -> Int) -> Int {
  var queue = 0
  for key in keys {
    if @tracks.get(key) is some(latest) { queue = max(queue, queue_of(latest)) }
  }

  queue
}

pub fn Waits.of(self, keys: [TrackKey]) -> Wait {
  heard = @latest_queue(keys, it => it.heard)
  queues = min(@queues - heard, recent_queues)
  Wait { queues, was_heard: heard > 0 and queues < recent_queues }
}

// How much a draw favors these. A longer wait counts for much more, so that a shuffle gets round to
// everything.
pub fn Waits.weight_of(self, keys: [TrackKey]) -> F64 {
  queues = min(@queues - @latest_queue(keys, it => it.dealt), recent_queues)
  F64((1 + queues) * (1 + queues))
}

pub fn Waits.last_turn_of(self, keys: [TrackKey]) -> TurnTime {
  var turn = TurnTime {}
  for key in keys {
    if @tracks.get(key) is some(latest) and latest.turn > turn { turn = latest.turn }
  }

  turn
}
