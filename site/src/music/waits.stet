// How long each track has waited, which is all that the dealer needs to know of the heard queues.
// It's worked out from the history, and never stored.
import ./history { DealtTrack, EarlierQueue, Hearing, recent_queues }
import ./notes { Effect, FolderTag, Kind, Meaning, Note, Scope }
import ./track { TrackKey }
import ./turn_time { TurnTime, no_turn }

// How many queues in a row have left a piece out. If `was_heard`, the one before those had it.
pub data Wait { queues: Int, was_heard: Bool }

// The last time that a track came up, by each of three counts. Queue 0 is never.
data Latest {
  // The last queue in which it was heard, which its reason tells.
  heard: Int = 0,
  // The last that it was dealt in, saved or not. A draw goes by this, or what can't be saved would
  // take over.
  dealt: Int = 0,
  // When it was last dealt by its folders, and not by request. Resume goes by this.
  turn: TurnTime = no_turn,
}

// What a folder's notes of one kind do, and when they last did it to each track.
pub data Noted { effect: Effect, scope: Scope, times: Map<TrackKey, TurnTime> = Map() }

pub type Waits {
  pub readonly queues: Int = 0,
  tracks: Map<TrackKey, Latest> = Map(),
  pub readonly noted: Map<(FolderTag, Kind), Noted> = Map(),
}

pub fn Waits.new(history: [EarlierQueue] = []) -> Waits {
  var waits = Waits {}
  for queue in history { waits.hear(queue.hearing.value) }
  waits
}

pub fn Waits.hear(edit self, hearing: Hearing) { @hear_with_keys(hearing, hearing.keys()) }

// Keys are slow to work out, so a caller that already has `hearing.keys()` can pass them.
pub fn Waits.hear_with_keys(edit self, hearing: Hearing, keys: [TrackKey]) {
  @queues += 1
  for it in hearing.unlisted { @count_track(it, hearing, is_heard: false) }
  for it in hearing.placed(keys) { @count_track(it, hearing, is_heard: true) }
  for note in hearing.notes { @count_note(note) }
}

fn Waits.count_track(edit self, dealt: DealtTrack, hearing: Hearing, is_heard: Bool) {
  edit latest = @tracks.get_or_insert(dealt.key, Latest {})
  latest.dealt = @queues
  if is_heard { latest.heard = @queues }
  if dealt.place >= hearing.requested {
    latest.turn = TurnTime { queue: @queues, track: dealt.place }
  }
}

fn Waits.count_note(edit self, note: Note) {
  Meaning { effect, scope, times } = note.meaning(@queues)
  edit noted = @noted.get_or_insert((note.folder, note.event.kind()), Noted { effect, scope })
  for i, time in take times { noted.times[note.keys[i]] = time }
}

// A work's tracks have waited since any of them last came up.
fn Waits.latest_queue(self, keys: [TrackKey], queue_of: fn(Latest) -> Int) -> Int {
  var queue = 0
  for key in keys {
    if @tracks.get(key) is some(latest) { queue = max(queue, queue_of(latest)) }
  }

  queue
}

pub fn Waits.of(self, keys: [TrackKey]) -> Wait {
  heard = @latest_queue(keys, it => it.heard)
  queues = min(@queues - heard, recent_queues)
  Wait { queues, was_heard: heard > 0 and queues < recent_queues }
}

// How much a draw favors these. A longer wait counts for much more, so that a shuffle gets round to
// everything.
pub fn Waits.weight_of(self, keys: [TrackKey]) -> F64 {
  queues = min(@queues - @latest_queue(keys, it => it.dealt), recent_queues)
  F64((1 + queues) * (1 + queues))
}

pub fn Waits.last_turn_of(self, keys: [TrackKey]) -> TurnTime {
  var turn = no_turn
  for key in keys {
    if @tracks.get(key) is some(latest) and latest.turn > turn { turn = latest.turn }
  }

  turn
}
