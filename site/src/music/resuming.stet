// Where a folder that plays in order begins. Left alone it begins at the top, so the end of a long
// one is never reached. If it resumes, it begins at whatever has waited longest.
import ./history { Turn, Waits, remembered_queues }
import ./outline { Outline }
import ./pieces { Crate }

// A resuming folder's in-order folders resume too, as the sides of an album should.
pub fn is_resuming(outline: Outline, at: Size) -> Bool {
  is_in_order = outline.rows[at].folder() is some(folder) and folder.way == :in_order
  is_in_order and (outline.folders_above(at) + [at]).any(it => {
    outline.rows[it].folder() is some(outer) and outer.way == :in_order and outer.resumes
  })
}

// The position of the child that a resuming folder begins at, or none if nothing in it fits.
pub fn resume_at(crate: Crate, limit: Size, waits: Waits, folder_at: Size) -> Size? {
  waiting = crate.slots[folder_at..crate.outline.end_of(folder_at)].filter_map(slot => {
    if slot is :piece(it) and it.seconds <= limit {
      (it.at, waits.last_heard_of(it.keys))
    } else {
      none
    }
  })

  piece_at = try longest_waiting(waits, waiting)
  crate.outline.children_of(folder_at).filter(child => child <= piece_at).last()
}

// It's given the position of each piece, from the top down, and when that last had a turn.
fn longest_waiting(waits: Waits, waiting: [(Size, Turn)]) -> Size? {
  (oldest_at, oldest) = try waiting.min_by(it => it.1)
  longest = waits.queues_since(oldest)
  shortest = try waiting.map(it => waits.queues_since(it.1)).min()
  if longest == shortest { return waiting[0].0 }
  if longest < remembered_queues { return oldest_at }

  // A track from before the remembered queues looks like one that was never heard, so among those
  // it goes on from the latest.
  latest = try waiting.last_where(it => waits.queues_since(it.1) == shortest)?.0
  due = waiting.filter(it => waits.queues_since(it.1) == longest).map(it => it.0)
  due.first_where(at => at > latest) else due[0]
}
