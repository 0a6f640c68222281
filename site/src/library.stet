// What the page remembers, and the queue that follows from it.
import json { Json }
import storage
import ./music/dealer
import ./music/history { EarlierQueue, Waits }
import ./music/outline { Outline }
import ./music/pieces { Crate }
import ./music/sample { sample_outline }

pub const longest_trip = 600

pub type Minutes = Int where 1 <= it <= longest_trip

// The queue itself isn't saved. It's dealt from these each time, so the one on the screen always
// keeps the rules of the outline on the screen.
pub data Library { outline: Outline, earlier: List<EarlierQueue> = [], seed: u32 = 1 }
pub Library is Json

data Trip { minutes: Minutes = 45 }
Trip is Json

live saved = storage.slot("library", Library { outline: sample_outline() })
live trip = storage.slot("trip", Trip {})

pub live outline = @saved.value.outline
pub live earlier = @saved.value.earlier
pub live minutes = @trip.value.minutes
pub live limit: Size = @minutes * 60

pub live crate = Crate(@outline)
pub live waits = Waits(@earlier)
pub live deal = dealer.deal(@crate, @limit, @waits, @saved.value.seed)

pub fn set_minutes(chosen: Minutes) { @trip.set(Trip { minutes: chosen }) }

pub fn reshuffle() {
  seed = new_seed()
  @saved.change(it => it.seed = seed)
}

fn new_seed() -> u32 { u32(Random.below(1 << 32)) }
