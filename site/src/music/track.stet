// A track, and what makes two filings of it the same track.
import json { Json }
import unicode

pub const longest_track = 24 * 60 * 60

pub type Seconds = Int where 1 <= it <= longest_track

// The artist is empty if it isn't known.
pub data Track { title: Text, artist: Text, seconds: Seconds }
pub Track is Json

// Two tracks are the same if their keys are. The length is left out, since two sources seldom agree
// on it to the second.
pub type TrackKey = Text

pub fn Track.key(self) -> TrackKey { "{name_key(@title)}\t{name_key(@artist)}" }

// Names match whatever their case, their spacing and the curl of their apostrophes.
pub fn name_key(name: Str) -> Text { unicode.name_key(tidy(name).replace("’", "'")) }

// Puts a name on one line, with single spaces between its words.
pub fn tidy(name: Str) -> Text { unicode.words(name).map(word => Text(word)).join(" ") }
