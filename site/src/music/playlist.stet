// M3U, the playlists that a player writes and reads.
//
//     #EXTM3U
//     #EXTINF:371,David Bowie - Heroes
//     Bowie/03 Heroes.mp3
import unicode
import ./outline { Filing, Folder, Outline }
import ./track { Location, Seconds, Track, read_location, tidy }
import ./track_line { NameOrder }

const header = "#EXTM3U"
const entry_mark = "#EXTINF:"

// It has no text if it isn't UTF-8.
pub data PlaylistFile { name: Text, text: Text? }

// `line` is where the entry begins, counting from 1. Pasted text has no file.
pub data UnreadEntry { file: Text?, line: Int, text: Text }

pub data SkippedFile { name: Text, is_utf8: Bool }

// What was read from some playlists, and what couldn't be.
pub data Playlists {
  filings: List<Filing> = [],
  unread: List<UnreadEntry> = [],
  skipped: List<SkippedFile> = [],
}

pub fn is_playlist(text: Str) -> Bool {
  lines_of(text).any(line => line.starts_with(header) or line.starts_with(entry_mark))
}

pub fn read_pasted(text: Str, order: NameOrder, outline: Outline) -> Playlists {
  (tracks, unread) = read_entries(text, none, order)
  filings = tracks.map(track => Filing { depth: 0, item: :track(track) })
  Playlists { filings: with_known_names(filings, outline), unread }
}

pub fn read_files(files: [PlaylistFile], order: NameOrder, outline: Outline) -> Playlists {
  var found = Playlists {}
  for file in files {
    (tracks, unread) = read_entries(file.text else "", file.name, order)
    found.unread += unread
    if tracks.is_empty() {
      found.skipped.push(SkippedFile { name: file.name, is_utf8: file.text is not none })
      continue
    }

    folder = Folder { name: folder_name(file.name), way: :in_order }
    found.filings.push(Filing { depth: 0, item: :folder(folder) })
    found.filings += tracks.map(track => Filing { depth: 1, item: :track(track) })
  }

  Playlists { ..found, filings: with_known_names(found.filings, outline) }
}

pub fn write_playlist(tracks: [Track]) -> Text {
  var text = "{header}\n"
  for track in tracks {
    names = if track.artist.is_empty() { track.title } else { "{track.artist} - {track.title}" }
    location = track.location else panic("only a track with a location is saved")
    text.add("{entry_mark}{track.seconds},{names}\n{location}\n")
  }

  text
}

fn folder_name(file_name: Str) -> Text {
  name = tidy(file_name.cut_last('.').0)
  if name.is_empty() { "Playlist" } else { name }
}

// Gives each track the names of the first that has its location, so that one which the listener has
// renamed is still the same track.
fn with_known_names(filings: [Filing], outline: Outline) -> List<Filing> {
  var firsts = Map<Location?, Track>(), named = filings.list()
  for track in outline.tracks_in(0) { _ = firsts.get_or_insert(track.location, track) }
  for edit filing in named {
    if filing.item is :track(track) {
      filing.item =
        :track(Track { ..firsts.get_or_insert(track.location, track), seconds: track.seconds })
    }
  }

  named
}

// The lines lose the spaces at their starts. Those at the end of "Artist - " show that it has no
// title.
fn lines_of(text: Str) -> List<Text> {
  text
    .replace("\r\n", "\n")
    .replace("\r", "\n")
    .lines()
    .map(line => { Text(unicode.split_prefix_where(line, c => c.is_space()).1) })
}

// An entry begins at this line, counting from 1. It may lack either of its halves.
data Entry { line: Int, info: Text? = none, location: Location? = none }

fn entries_in(text: Str) -> List<Entry> {
  var entries = List<Entry>()
  for index, line in lines_of(text) {
    if line.strip_prefix(entry_mark) is some(info) {
      entries.push(Entry { line: index + 1, info })
    } else if read_location(line) is some(location) {
      if edit entries.last() is some(last) and last.location is none {
        last.location = location
      } else {
        entries.push(Entry { line: index + 1, location })
      }
    }
  }

  entries
}

fn read_entries(text: Str, file: Text?, order: NameOrder) -> (List<Track>, List<UnreadEntry>) {
  var tracks = List<Track>(), unread = List<UnreadEntry>()
  for entry in entries_in(text) {
    if entry.track(order) is some(track) {
      tracks.push(track)
    } else {
      shown = if entry.info is some(info) { "{entry_mark}{info}" } else { entry.location else "" }
      unread.push(UnreadEntry { file, line: entry.line, text: tidy(shown) })
    }
  }

  (tracks, unread)
}

fn Entry.track(self, order: NameOrder) -> Track? {
  (length, some(names)) = (try @info).cut(',') else return none
  (artist, title) = match order {
    :artist_first => if names.cut_text(" - ") is (before, some(after)) {
      (before, after)
    } else {
      ("", names)
    }
    :title_first => if names.cut_last_text(" - ") is (before, some(after)) {
      (after, before)
    } else {
      ("", names)
    }
  }

  if tidy(title).is_empty() { return none }
  Track {
    title: tidy(title),
    artist: tidy(artist),
    seconds: try read_seconds(length.trim()),
    location: try @location,
  }
}

// Reads "206.2" as 207. It goes by the digits, since a float could lose a small fraction.
fn read_seconds(text: Str) -> Seconds? {
  (whole, after_point) = text.cut('.')
  fraction = after_point else ""
  if not fraction.bytes.all(c => c.is_digit()) { return none }
  has_more = fraction.bytes.any(c => c != '0')
  Seconds.of(try (try "0{whole}".parse_digits(10)).checked_add(Int(has_more)))
}
