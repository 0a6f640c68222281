// The notes that a heard queue leaves for Resume, and what each kind means. resuming.stet tells
// what they're for.
import json { Json }
import ./outline { Outline, RowId }
import ./pieces { Crate }
import ./track { TrackKey }
import ./turn_time { TurnTime, lead_in, queue_end, queue_start }

// A folder keeps its id when it's renamed, and its name when the outline is edited as text.
pub data FolderTag { id: RowId, name: Text }
pub FolderTag is Json

pub fn FolderTag.find_in(self, outline: Outline) -> Size? {
  by_id = outline.find(@id)
  if by_id is some(at) and outline.rows[at].item.name() == @name { return at }
  by_name = outline.rows.find_where(row => row.item is :folder(it) and it.name == @name)
  if by_name is none { by_id } else { by_name }
}

// What became of some tracks in a folder. A number is the place of one of the queue's dealt tracks.
pub type Event =
  // The folder went by them on the way to its first entry.
  | passed_over(before: Size)
  // A Pick folder chose others.
  | unpicked(first_entry: Size)
  // A request took them, and the album came to them in the same queue.
  | reached(after: Size)
  // A request took them, and the album has yet to come to them.
  | requested
  // They only filled the trip, beyond where the album had got to.
  | filled
  // They had played early, so the album began after them.
  | skipped
  // They had all had their turns in one queue, so the album lined them up from its top.
  | rewound

pub data Note { folder: FolderTag, event: Event, keys: List<TrackKey> }

pub fn Note.new(crate: Crate, folder_at: Size, event: Event, pieces: [Size]) -> Note {
  row = crate.outline.rows[folder_at]
  Note {
    folder: FolderTag { id: row.id, name: row.item.name() },
    event,
    keys: crate.keys_at(pieces),
  }
}

// What a note does to a track in an album's line.
pub type Effect =
  // It has had its turn, and goes to the back.
  | turn
  // It goes to the back too, but that's no turn, so it's still early if it was.
  | new_place
  // It's early until it next has a turn.
  | early_by_request
  | early_as_filler

// Which albums count a note: all that have its tracks in its folder, those that hold that folder,
// or just that folder.
pub type Scope = any_album | albums_above | own_album

// There's a time for each of the note's keys.
pub data Meaning { effect: Effect, scope: Scope, times: List<TurnTime> }

// What a note means, if its queue was this one of those heard.
pub fn Note.meaning(self, queue: Int) -> Meaning {
  count = @keys.size
  (effect, scope, times): (Effect, Scope, List<TurnTime>) = match @event {
    :passed_over(track) => (:turn, :any_album, in_a_row(count, queue, track, from: -count))

    // A side that wasn't picked keeps its own place.
    :unpicked(track) => (:turn, :albums_above, at_once(count, queue, track))
    :reached(track) => (:turn, :own_album, in_a_row(count, queue, track, from: 1))

    // Any turn in its own queue ends this.
    :requested => (:early_by_request, :own_album, at_once(count, queue, queue_start))

    // Other folders count a filler's playing as its turn, so only a later queue ends this.
    :filled => (:early_as_filler, :own_album, at_once(count, queue, queue_end))

    // An album is rewound before it skips anything.
    :skipped => (:turn, :own_album, in_a_row(count, queue, lead_in, from: 0))
    :rewound => (:new_place, :own_album, in_a_row(count, queue, lead_in, from: -count))
  }

  Meaning { effect, scope, times }
}

fn at_once(count: Size, queue: Int, track: Int) -> List<TurnTime> {
  List.filled(count, TurnTime { queue, track })
}

fn in_a_row(count: Size, queue: Int, track: Int, from: Int = 0) -> List<TurnTime> {
  List.filled_by(count, i => TurnTime { queue, track, step: from + i })
}

// The rest is how a note is stored, which is as every version of the page has stored it. That has a
// `track` for each kind, so it's 0 for an event that has no place.
pub type Kind = passed_over | unpicked | early | reached | skipped | rewound | filled
pub Kind is Json

pub data StoredNote { folder: FolderTag, how: Kind, track: Size, keys: List<TrackKey> }
pub StoredNote is Json

pub fn Event.kind(self) -> Kind { @stored().0 }

fn Event.stored(self) -> (Kind, Size) {
  match self {
    :passed_over(track) => (:passed_over, track)
    :unpicked(track) => (:unpicked, track)
    :reached(track) => (:reached, track)
    :requested => (:early, 0)
    :filled => (:filled, 0)
    :skipped => (:skipped, 0)
    :rewound => (:rewound, 0)
  }
}

pub Note is StandIn {
  fn stand_in(self) -> StoredNote {
    (how, track) = @event.stored()
    StoredNote { folder: @folder, how, track, keys: @keys }
  }

  fn from_stand_in(take stored: StoredNote) -> Note? {
    event: Event = match stored.how {
      :passed_over => :passed_over(stored.track)
      :unpicked => :unpicked(stored.track)
      :reached => :reached(stored.track)
      :early => :requested
      :filled => :filled
      :skipped => :skipped
      :rewound => :rewound
    }

    Note { folder: take stored.folder, event, keys: take stored.keys }
  }
}
