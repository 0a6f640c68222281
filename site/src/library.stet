// What the page remembers, and the queue that follows from it.
import json { Json }
import storage
import extra/undo
import ./music/dealer
import ./music/history { EarlierQueue, Waits }
import ./music/outline { Outline }
import ./music/pieces { Crate }
import ./music/sample { sample_outline }

pub const longest_trip = 600

// With this seed, the sample's first queue has an unbroken work near its top.
const first_seed = 28

pub type Minutes = Int where 1 <= it <= longest_trip

// The queue itself isn't saved. It's dealt from these each time, so the one on the screen always
// keeps the rules of the outline on the screen.
pub data Library { outline: Outline, earlier: List<EarlierQueue> = [], seed: u32 = first_seed }
pub Library is Json

data Trip { minutes: Minutes = 45 }
Trip is Json

live sample = sample_outline()
var steps = undo.History<Library>.new(max_steps: 100)

// Undoing past another tab's change would erase it.
live saved =
  storage.slot("library", Library { outline: sample_outline() }, on.outside_change: @steps.clear())

live trip = storage.slot("trip", Trip {})

pub live outline = @saved.value.outline
pub live earlier = @saved.value.earlier
pub live minutes = @trip.value.minutes
pub live limit: Size = @minutes * 60

pub live is_sample = @outline == @sample
pub live is_unreadable = @saved.is_unreadable

pub live crate = Crate(@outline)
pub live waits = Waits(@earlier)
pub live deal = dealer.deal(@crate, @limit, @waits, @saved.value.seed)

pub fn set_minutes(chosen: Minutes) { @trip.set(Trip { minutes: chosen }) }

pub fn reshuffle() {
  seed = new_seed()
  change(it => it.seed = seed)
}

// Counts the queue on the screen as heard, and deals the one after it.
pub fn deal_next() {
  (tracks, seed) = (copy @deal.queue.tracks, new_seed())
  if tracks.is_empty() { return }
  change(it => {
    history.remember(edit it.earlier, tracks)
    it.seed = seed
  })
}

pub fn forget_earlier() { change(it => it.earlier.clear()) }

// Returns false, and changes nothing, if another tab has changed the outline since it was seen.
pub fn replace_outline(seen: Outline, replacement: Outline) -> Bool {
  change(it => {
    if it.outline != seen { return false }
    it.outline = replacement
    true
  })
}

pub fn start_over(fresh: Outline) { change(it => it = Library { outline: fresh }) }

// Saves a change, as one step that can be undone.
pub fn change<R: Owned>(make_change: pure fn(edit Library) -> R) -> R {
  @saved.read_again()
  before = copy @saved.value
  answer = @saved.change(make_change)
  if @saved.value != before { @steps.record(before) }
  answer
}

pub live can_undo = @steps.can_undo()
pub live can_redo = @steps.can_redo()

pub fn undo_change() {
  var library = copy @saved.value
  if @steps.undo(edit library) { @saved.set(library) }
}

pub fn redo_change() {
  var library = copy @saved.value
  if @steps.redo(edit library) { @saved.set(library) }
}

fn new_seed() -> u32 { u32(Random.below(1 << 32)) }
