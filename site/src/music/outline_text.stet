// An outline as indented text, which is how music is pasted in and how it's saved to a file.
//
//     Jazz [pick 2]
//       So What - Miles Davis - 9:22
//       Naima - John Coltrane - 4:21  at <Jazz/Naima.mp3>
import unicode
import ./outline { Filing, Folder, Outline, PickCount, Way, usual_top }
import ./spreadsheet { with_tabs }
import ./track { Location, Track, read_location, tidy }
import ./track_line { NameOrder, read_track, write_track }

pub data UnreadLine { key number: Int, text: Text }
pub data Reading { filings: List<Filing>, unread: List<UnreadLine> }

// A folder that later lines may still belong to. It's flush if its tracks aren't indented, and then
// it ends at a blank line or at the next folder.
type OpenFolder { indent: Int, is_flush: Bool = false }

pub fn read_outline(text: Str, order: NameOrder = :title_first) -> Reading {
  var filings = List<Filing>(), unread = List<UnreadLine>()
  var open = List<OpenFolder>(), follows_folder = false
  for index, pasted in plain_lines(text) {
    (unlocated, location) = cut_location(pasted) else (pasted, none)
    line = with_tabs(unlocated)
    indent = line.size - line.trim_start().size
    if tidy(line).is_empty() {
      open.retain(folder => not folder.is_flush)
      follows_folder = false
    } else if read_track(line, order) is some(track) {
      if follows_folder and edit open.last() is some(last) { last.is_flush = last.indent == indent }
      open.retain(folder => folder.indent < indent or (folder.is_flush and folder.indent == indent))
      filings.push(Filing { depth: open.size, item: :track(Track { ..track, location }) })
      follows_folder = false
    } else if read_folder(tidy(line)) is some(heading) {
      open.retain(folder => folder.indent < indent)
      filings.push(Filing { depth: open.size, item: :folder(heading) })
      open.push(OpenFolder { indent })
      follows_folder = true
    } else {
      unread.push(UnreadLine { number: index + 1, text: tidy(pasted) })
    }
  }

  Reading { filings, unread }
}

// Besides a line feed, these end a line in text from some spreadsheets and word processors.
const line_breaks: List<Text> = ["\r\n", "\r", "\u{b}", "\u{c}", "\u{85}", "\u{2028}", "\u{2029}"]

// The text's lines, indented by plain spaces. A web page indents with no-break ones.
fn plain_lines(text: Str) -> List<Text> {
  var with_feeds = Text(text)
  for line_break in line_breaks { with_feeds = with_feeds.replace(line_break, "\n") }
  with_feeds.lines().map(line => {
    (indent, rest) = unicode.split_prefix_where(line, c => c.is_space())
    "{" ".repeat(indent.char_count())}{rest}"
  })
}

// No name has two spaces in a row, so the first of these is the end of the track, whatever is in
// its location.
const location_mark = "  at "

// Returns none unless the line is a track and then its location.
fn cut_location(line: Str) -> (Str, Location?)? {
  (_, some(written)) = line.trim_start().cut_text(location_mark) else return none
  track = line[..line.size - written.size - location_mark.size]
  if read_track(with_tabs(track), :title_first) is none { return none }
  text = match (try unicode.trim(written).strip_suffix(">")).cut('<') {
    ("", some(plain)) => Text(plain)
    ("%", some(encoded)) => try encoded.percent_decode()
    else => return none
  }

  (track, try read_location(text))
}

// A location may have one of the rarer line breaks, since they don't end a playlist's lines.
fn write_location(location: Location) -> Text {
  if not line_breaks.any(it => location.contains(it)) { return "{location_mark}<{location}>" }
  "{location_mark}%<{location.percent_encode()}>"
}

// Reads "Name [way]", with or without a colon after it, or "Name:" for a folder that shuffles.
pub fn read_folder(line: Str) -> Folder? {
  heading = line.strip_suffix(":") else return with_named_way(line)
  if with_named_way(heading.trim()) is some(folder) { folder } else { with_way(heading, "shuffle") }
}

fn with_named_way(line: Str) -> Folder? {
  (name, some(way)) = (try line.strip_suffix("]")).cut_last('[') else return none
  with_way(name, way.trim().lower_ascii())
}

fn with_way(untidy_name: Str, words: Str) -> Folder? {
  name = tidy(untidy_name)
  if name.is_empty() { return none }
  if words == "in order, resuming" { return Folder { name, way: :in_order, resumes: true } }
  if words.strip_prefix("pick ") is some(count) {
    return Folder { name, way: :pick, picks: try PickCount.of(try count.to_int()) }
  }

  Folder { name, way: try Way.from_name(words.replace(" ", "_")) }
}

// If one folder holds all the filings, it's the top folder.
pub fn as_outline(filings: [Filing]) -> Outline {
  if filings.first()?.item is some(:folder(top)) and filings[1..].all(it => it.depth > 0) {
    return Outline(top, filings[1..].map(it => Filing { ..it, depth: it.depth - 1 }))
  }

  Outline(usual_top, filings)
}

pub fn write_outline(outline: Outline) -> Text {
  var text = ""
  for at, row in outline.rows {
    text.add("  ".repeat(row.depth))
    match row.item {
      :track(track) =>
        text.add("{write_track(track)}{track.location.map(it => write_location(it)) else ""}\n")
      :folder(folder) => {
        text.add("{write_folder(folder)}\n")

        // Without a blank line, an empty folder would take in the tracks after it.
        if outline.end_of(at) == at + 1 { text.add("\n") }
      }
    }
  }

  text
}

// If the name has commas that would be taken to divide columns, a tab shows that they don't.
fn write_folder(folder: Folder) -> Text {
  way = "[{folder.way_label().lower_ascii()}]"
  spaced = "{folder.name} {way}"
  reads_back = with_tabs(spaced) == spaced and read_track(spaced, :title_first) is none
  if reads_back { spaced } else { "{folder.name}\t{way}" }
}
