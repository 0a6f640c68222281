// The heard queues, as the page stores them.
import format { Flat }
import json { Json }
import ./notes { Kind, Note }
import ./outline { Outline }
import ./track { Track, TrackKey }

// Earlier lists this many queues, and a shuffle looks back this far. Resume has no such limit.
pub const recent_queues = 50

// A track, and where it stood among all that were dealt in its queue, from 0.
pub data DealtTrack { place: Size, key: TrackKey }
pub DealtTrack is Json { place as "track" }

// All that it takes to count a queue as heard, whatever has become of the outline. The queue on the
// screen, the copied one and the earlier ones are each one of these. The defaults are for those
// that were stored before a field was.
pub data Hearing {
  // What Earlier lists. They have no locations, so that those can't make one queue differ from
  // another.
  tracks: List<Track>,
  notes: List<Note> = [],
  // Tracks that were dealt too, but that Earlier doesn't list. Either the saved playlist left them
  // out, or the queue is no longer a recent one.
  unlisted: List<DealtTrack> = [],
  // How many of the dealt tracks, from the first, were there by request.
  requested: Size = 0,
}

pub Hearing is Json {
  notes as "missed"
  unlisted as "unsaved"
}

pub fn Hearing.keys(self) -> List<TrackKey> { @tracks.map(track => track.key()) }

// Where the listed tracks stood, given their keys. They had the places that the unlisted ones
// leave.
pub fn Hearing.placed(self, keys: [TrackKey]) -> List<DealtTrack> {
  taken = Set.of(@unlisted.map(it => it.place))
  var listed = List<DealtTrack>()
  for place in 0..keys.size + taken.size {
    if not taken.has(place) and keys.get(listed.size) is some(key) {
      listed.push(DealtTrack { place, key })
    }
  }

  listed
}

// The same queue, if a playlist leaves out the tracks in these places.
pub fn Hearing.without(self, places: Set<Size>) -> Hearing {
  var rest = Hearing { ..self, tracks: [] }
  for i, it in @placed(@keys()) {
    if places.has(it.place) { rest.unlisted.push(it) } else { rest.tracks.push(@tracks[i]) }
  }

  rest
}

// Queues are numbered from 1. A number is stored beside its hearing's fields.
pub data EarlierQueue { key number: u32, hearing: Flat<Hearing> }
pub EarlierQueue is Json

pub fn EarlierQueue.tracks(self) -> [Track] { @hearing.value.tracks }

pub fn next_number(queues: [EarlierQueue]) -> u32 { (queues.last()?.number else 0) + 1 }

// Adds a queue to the history, and drops from the others all that no longer counts. So what's
// stored grows with the music, and not with the trips.
pub fn remember(edit queues: List<EarlierQueue>, hearing: Hearing, outline: Outline) {
  queues.push(EarlierQueue { number: next_number(queues), hearing: Flat(hearing) })
  recent = queues.split_off(max(queues.size - recent_queues, 0))
  keep_latest_turns(edit queues)
  queues.append(recent)
  keep_latest_notes(edit queues, outline)
}

// Of the queues that are too old to be listed, Resume only needs each track's latest turn.
fn keep_latest_turns(edit queues: List<EarlierQueue>) {
  var later = Set<TrackKey>()
  for i in reverse 0..queues.size {
    edit hearing = queues[i].hearing.value
    hearing.unlisted += hearing.placed(hearing.keys())
    hearing.tracks.clear()
    hearing.unlisted.retain(it => it.place >= hearing.requested and not later.has(it.key))
    later.extend(hearing.unlisted.map(it => it.key))
  }

  queues.retain(
    it => not (it.hearing.value.unlisted.is_empty() and it.hearing.value.notes.is_empty())
  )
}

// Only a track's latest note of each kind in a folder counts, and fifty lists of a large Pick
// folder would fill the browser's storage.
fn keep_latest_notes(edit queues: List<EarlierQueue>, outline: Outline) {
  var later = Set<(Size?, Kind, TrackKey)>()
  for i in reverse 0..queues.size {
    edit notes = queues[i].hearing.value.notes
    for edit note in notes {
      (at, kind) = (note.folder.find_in(outline), note.event.kind())
      note.keys.retain(key => not later.has((at, kind, key)))
      later.extend(note.keys.map(key => (at, kind, key)))
    }

    notes.retain(note => not note.keys.is_empty())
  }
}
