// Keeps an artist from coming round again too soon.
import ./pieces { Crate }
import ./queue { Queue }
import ./track { name_key }

// The number of other tracks that the dealer tries to put between two by one artist.
pub const wanted_gap = 3

// `kept` has the offered pieces whose artists have rested longest, which is for `gap` tracks or
// more. `held_back` names the artists of the others.
pub data Spaced { kept: List<Size>, gap: Int, held_back: List<Text> }

pub fn space_out(crate: Crate, queue: Queue, offered: [Size]) -> Spaced {
  claim every at in result.kept { offered.has(at) }
  claim result.kept.is_empty() == offered.is_empty()

  recent = queue.tracks.last_items(wanted_gap).reversed()
  recent_keys = recent.map(track => name_key(track.artist))
  gaps = offered.map(at => gap_before(crate.piece_at(at).artist_key, recent_keys))
  gap = gaps.max() else wanted_gap

  var kept = List<Size>(), held_back = List<Text>()
  for i, at in offered {
    invariant kept.is_empty() == not gaps[..i].has(gap)

    if gaps[i] == gap { kept.push(at) } else { held_back.push_unique(recent[gaps[i]].artist) }
  }

  Spaced { kept, gap, held_back }
}

// Tracks with no artist aren't taken to be by the same one.
fn gap_before(artist_key: Str, recent_keys: [Text]) -> Int {
  if artist_key.is_empty() { return wanted_gap }
  recent_keys.find(artist_key) else wanted_gap
}
