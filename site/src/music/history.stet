// The heard queues, as the page stores them.
import json { Json }
import ./outline { Outline, Row, RowId }
import ./track { Track, TrackKey }

// Earlier lists this many queues, and a shuffle looks back this far. Resume has no such limit.
pub const remembered_queues = 50

// A folder keeps its id when it's renamed, and its name when the outline is edited as text.
pub data FolderTag { id: RowId, name: Text }
pub FolderTag is Json

pub fn tag_of(row: Row) -> FolderTag { FolderTag { id: row.id, name: row.item.name() } }

pub fn FolderTag.find_in(self, outline: Outline) -> Size? {
  by_id = outline.find(@id)
  if by_id is some(at) and outline.rows[at].item.name() == @name { return at }
  by_name = outline.rows.find_where(row => row.item is :folder(it) and it.name == @name)
  if by_name is none { by_id } else { by_name }
}

pub type Miss =
  // It's as if they'd been heard just before the track.
  | passed_over
  // It's as if they'd been heard with the track.
  | unpicked
  // A request took them before the album had come to them, so their turn is still to come.
  | early
  // A request took them, and the album came to them just after the track.
  | reached
  // They were early, so the album began after them. That's between this queue and the last.
  | skipped
  // They all had their turns in one queue, so the album lined them up from its top. That's between
  // this queue and the last too, and before any were skipped.
  | rewound
  // They only filled the trip, beyond where the album had got to, so they're early too.
  | filled

pub Miss is Json

// Tracks in a folder that didn't play in their turn, which only Resume counts. `track` is a place
// in the queue.
pub data Missed { folder: FolderTag, how: Miss, track: Size, keys: List<TrackKey> }
pub Missed is Json

// A track that was dealt, but left out of the saved playlist. It has had its turn, unheard.
// `track` is where it stood. Like a miss's, that counts all the tracks that were dealt.
pub data Unsaved { track: Size, key: TrackKey }
pub Unsaved is Json

// All that it takes to count a queue as heard, whatever has become of the outline. `requested` is
// how many of the dealt tracks, from the first, were there by request.
pub data Hearing {
  tracks: List<Track>,
  missed: List<Missed>,
  unsaved: List<Unsaved> = [],
  requested: Size = 0,
}

pub Hearing is Json

// It has no locations, so that they can't make one queue differ from another.
pub fn Hearing.new(
  tracks: [Track],
  missed: [Missed],
  unsaved: [Unsaved] = [],
  requested: Size = 0,
) -> Hearing {
  Hearing {
    tracks: tracks.map(track => track.without_location()),
    missed: missed.list(),
    unsaved: unsaved.list(),
    requested,
  }
}

// It has its own copy of the tracks, so later changes to the outline don't rewrite it. Queues are
// numbered from 1. Once it's too old to be listed, it has no `tracks`, and those whose turns still
// matter are in `unsaved`.
pub data EarlierQueue {
  key number: u32,
  tracks: List<Track>,
  missed: List<Missed> = [],
  unsaved: List<Unsaved> = [],
  requested: Size = 0,
}

pub EarlierQueue is Json

pub fn next_number(earlier: [EarlierQueue]) -> u32 { (earlier.last()?.number else 0) + 1 }

pub fn remember(
  edit earlier: List<EarlierQueue>,
  tracks: [Track],
  missed: [Missed] = [],
  unsaved: [Unsaved] = [],
  requested: Size = 0,
) {
  number = next_number(earlier)
  earlier.push(EarlierQueue {
    number,
    tracks: tracks.list(),
    missed: missed.list(),
    unsaved: unsaved.list(),
    requested,
  })

  listed = earlier.split_off(max(earlier.size - remembered_queues, 0))
  keep_latest_turns(edit earlier)
  earlier.append(listed)
}

// Resume only needs each track's latest turn, so what's kept of old queues grows with the music,
// and not with the trips.
fn keep_latest_turns(edit queues: List<EarlierQueue>) {
  var later = Set<TrackKey>()
  for i in reverse 0..queues.size {
    edit queue = queues[i]
    for place, key in places_of(queue.tracks.map(track => track.key()), queue.unsaved) {
      queue.unsaved.push(Unsaved { track: place, key })
    }

    queue.tracks.clear()
    queue.unsaved.retain(it => it.track >= queue.requested and not later.has(it.key))
    later.extend(queue.unsaved.map(it => it.key))
  }

  queues.retain(queue => not queue.unsaved.is_empty() or not queue.missed.is_empty())
}

// Where each of the heard tracks stood among all that were dealt.
pub fn places_of(heard: [TrackKey], unsaved: [Unsaved]) -> Map<Size, TrackKey> {
  gaps = Set.of(unsaved.map(it => it.track))
  var places = Map<Size, TrackKey>()
  for place in 0..heard.size + gaps.size {
    if not gaps.has(place) and heard.get(places.size) is some(key) { places[place] = key }
  }

  places
}

// Only a track's latest miss in a folder counts, and fifty lists of a large Pick folder would fill
// the browser's storage.
pub fn forget_repeated_misses(edit earlier: List<EarlierQueue>, outline: Outline) {
  var later = Set<(Size?, Miss, TrackKey)>()
  for i in reverse 0..earlier.size {
    for edit it in earlier[i].missed {
      (at, how) = (it.folder.find_in(outline), copy it.how)
      it.keys.retain(key => not later.has((at, how, key)))
      later.extend(it.keys.map(key => (at, how, key)))
    }

    earlier[i].missed.retain(it => not it.keys.is_empty())
  }
}
