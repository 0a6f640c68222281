// A track, and what makes two filings of it the same track.
import json { Json }
import unicode

pub const longest_track = 24 * 60 * 60

pub type Seconds = Int where 1 <= it <= longest_track

// The path or address that a player knows a track by. A playlist gives it a line of its own, which
// would be a comment if it began with #.
pub type Location = Text
  where not it.is_empty() and not it.starts_with("#") and not it.has('\n') and not it.has('\r')

pub fn read_location(text: Str) -> Location? { Location.of(Text(unicode.trim(text))) }

// The artist is empty if it isn't known.
pub data Track { title: Text, artist: Text, seconds: Seconds, location: Location? = none }
pub Track is Json

pub fn Track.without_location(self) -> Track { Track { ..self, location: none } }

// Two tracks are the same if their keys are. The length is left out, since two sources seldom agree
// on it to the second.
pub type TrackKey = Text

// The title's size says where it ends and the artist begins. A key of two fields would be plainer,
// but makes dealing take nearly twice as long.
pub fn Track.key(self) -> TrackKey { joined(name_key(@title), name_key(@artist)) }

fn joined(title: Str, artist: Str) -> Text { "{title.size} {title}{artist}" }

// Two tracks are the same exactly when both their titles and their artists match.
pub proof fn only_names_make_a_key(a: Track, b: Track) {
  spec names_match =
    name_key(a.title) == name_key(b.title) and name_key(a.artist) == name_key(b.artist)
  claim (a.key() == b.key()) == names_match
}

// Names match whatever their case, their spacing and the way that their punctuation is set.
pub fn name_key(name: Str) -> Text {
  var typed = ""
  for c in name.chars {
    if as_typed(c) is some(mark) {
      typed.add(mark)
    } else if not unicode.is_default_ignorable(c) {
      typed.push_char(c)
    }
  }

  unicode.name_key(tidy(typed))
}

// What a keyboard has for a printer's mark.
table as_typed(c: Char) -> Str? {
  '\u{2018}'..='\u{201b}' or '\u{2bc}'  => "'"
  '\u{201c}'..='\u{201f}'               => `"`
  '\u{2010}'..='\u{2015}' or '\u{2212}' => "-"
  '…'                                   => "..."
  else                                  => none
}

// Puts a name on one line, with single spaces between its words. One that can't be seen is empty.
pub fn tidy(name: Str) -> Text {
  if name.chars.all(c => c.is_space() or unicode.is_default_ignorable(c)) { return "" }
  unicode.words(name).map(word => Text(word)).join(" ")
}
