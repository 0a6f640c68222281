// A point in the history, for telling which of two things has waited longer.

// Heard queues count from 1, and a queue's dealt tracks from 0. `step` orders the turns that were
// had around that track without playing: below zero if before it, and above zero if after it.
pub data TurnTime { queue: Int, track: Int, step: Int = 0 }
pub TurnTime is Ordered

// It's before all other times.
pub const no_turn = TurnTime { queue: 0, track: 0 }

// These stand for a `track`: before everything else in a queue, on the way to its first track, and
// after everything else.
pub const queue_start = -2
pub const lead_in = -1
pub const queue_end = Int.max_value()
