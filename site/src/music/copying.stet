// The queue that the listener took with her, which needn't be the one on the screen any more.
import json { Json }
import ./history { Hearing }

// Copies are numbered from 1.
pub data CopiedQueue { number: u32, queue: Hearing }
pub CopiedQueue is Json

// The queue that was heard, or none if only the listener can say.
pub fn heard_for_sure(copied: CopiedQueue?, shown: Hearing) -> Hearing? {
  // Once a queue has been copied, no other is counted without asking.
  claim if copied is some(it) and result is some(heard) { heard == it.queue }
  claim if copied is none { result == shown }
  claim (result is none) == (copied is some(it) and it.queue.tracks != shown.tracks)

  taken = copied?.queue else return shown
  if taken.tracks == shown.tracks { taken } else { none }
}
