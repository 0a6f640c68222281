// What the page remembers, and the queue that follows from it.
import json { Json }
import storage
import extra/undo
import ./music/copying { CopiedQueue, heard_for_sure }
import ./music/dealer
import ./music/filling
import ./music/history { EarlierQueue, Hearing, recent_queues }
import ./music/outline { Filing, Outline, RowId }
import ./music/pieces { Crate }
import ./music/request { Request }
import ./music/sample { sample_outline }
import ./music/waits { Waits }

pub const longest_trip = 600

// With this seed, the sample's first queue has an unbroken work near its top.
const first_seed = 28

pub type Minutes = Int where 1 <= it <= longest_trip

// The queue itself isn't saved. It's dealt from these each time, so the one on the screen always
// keeps the rules of the outline on the screen.
pub data Library {
  outline: Outline,
  // Every heard queue that still counts for something, from the oldest on.
  history: List<EarlierQueue> = [],
  seed: u32 = first_seed,
  // The copy that has this number no longer counts, and nor do those before it.
  forgotten_copy: u32 = 0,
  request: Request? = none,
}

pub Library is Json { history as "earlier" }

data Trip { minutes: Minutes = 45 }
Trip is Json

live sample = sample_outline()
var steps = undo.History<Library>.new(max_steps: 100)

// Undoing past another tab's change would erase it.
live saved =
  storage.slot("library", Library { outline: sample_outline() }, on.outside_change: @steps.clear())

live trip = storage.slot("trip", Trip {})

// It's kept apart from the library, so that Undo can take back the forgetting of a copy, but never
// the copy itself.
live last_copy = storage.slot<CopiedQueue?>("copied", none)
live copy_number = @last_copy.value?.number else 0

pub live outline = @saved.value.outline
pub live recent = @saved.value.history.last_items(recent_queues).list()
pub live queue_number = history.next_number(@saved.value.history)
pub live minutes = @trip.value.minutes
pub live limit: Size = @minutes * 60

live asked = @saved.value.request?.row
pub live asked_at = if @asked is some(id) { @outline.find(id) } else { none }

pub live is_sample = @outline == @sample
pub live is_unreadable = @saved.is_unreadable

pub live crate = Crate(@outline)
pub live waits = Waits(@saved.value.history)
pub live deal = dealer.deal(@crate, @limit, @waits, @saved.value.seed, asked: @asked)
pub live shown = @deal.hearing

live copied = if @copy_number > @saved.value.forgotten_copy { @last_copy.value } else { none }
pub live has_different_copy = heard_for_sure(@copied, @shown) is none

pub fn set_minutes(chosen: Minutes) { @trip.set(Trip { minutes: chosen }) }

pub fn reshuffle() {
  seed = new_seed()
  change(it => it.seed = seed)
}

pub fn ask_for(row: RowId) {
  change(it => if it.request?.row != row { it.request = Request { row } })
}

pub fn drop_request() { change(it => it.request = none) }

pub fn keep_copy(queue: Hearing) {
  forgotten = copy @saved.value.forgotten_copy
  @last_copy.change(it => it = CopiedQueue { number: max(it?.number else 0, forgotten) + 1, queue })
}

// The two queues that the listener may have heard.
pub data Question { copied: CopiedQueue, shown: Hearing }

// Counts a queue as heard, and deals the one after it. If there's a question, it changes nothing.
pub fn deal_next() -> Question? {
  seen = copy @shown
  read_again()
  heard = heard_for_sure(@copied, seen) else return Question { copied: try @copied, shown: seen }
  if not heard.tracks.is_empty() { hear(heard) }
  none
}

// Returns false, and changes nothing, if another tab has since forgotten or replaced the copy.
pub fn answer(question: Question, heard: Hearing) -> Bool {
  read_again()
  if @copied != question.copied { return false }
  hear(heard)
  true
}

fn hear(queue: Hearing) {
  (forgotten, seed) = (copy @copy_number, new_seed())
  change(it => {
    history.remember(edit it.history, queue, it.outline)
    if it.request?.is_met_by(queue.tracks, it.outline) == true { it.request = none }
    it.forgotten_copy = forgotten
    it.seed = seed
  })
}

// A tab that was asleep may not have heard what another has saved.
pub fn read_again() {
  @saved.read_again()
  @last_copy.read_again()
}

pub fn forget_earlier() { change(it => it.history.clear()) }

// Returns false, and changes nothing, if another tab has changed the outline since it was seen.
pub fn replace_outline(seen: Outline, replacement: Outline) -> Bool {
  change(it => {
    if it.outline != seen { return false }
    it.outline = replacement
    it.request = none
    true
  })
}

// Returns how many tracks got a location.
pub fn fill_in(entries: [Filing]) -> Int {
  change(it => {
    filled = filling.fill_in(it.outline, entries)
    it.outline = filled.outline
    filled.count
  })
}

pub fn start_over(fresh: Outline) {
  read_again()
  forgotten_copy = copy @copy_number
  change(it => it = Library { outline: fresh, forgotten_copy })
}

// Saves a change, as one step that can be undone. What it does to the request is part of that step.
pub fn change<R: Owned>(make_change: pure fn(edit Library) -> R) -> R {
  @saved.read_again()
  before = copy @saved.value
  answer = @saved.change(it => {
    made = make_change(edit it)
    it.request = it.request?.follow(it.outline)
    made
  })

  if @saved.value != before { @steps.record(before) }
  answer
}

pub live can_undo = @steps.can_undo()
pub live can_redo = @steps.can_redo()

pub fn undo_change() {
  var library = copy @saved.value
  if @steps.undo(edit library) { @saved.set(library) }
}

pub fn redo_change() {
  var library = copy @saved.value
  if @steps.redo(edit library) { @saved.set(library) }
}

fn new_seed() -> u32 { u32(Random.below(1 << 32)) }
