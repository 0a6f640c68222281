// One track on one line, in the forms that people are likely to paste.
import csv
import unicode
import ./lengths { clock, read_length }
import ./spreadsheet { with_tabs }
import ./track { Seconds, Track, tidy }

pub type NameOrder = title_first | artist_first

pub fn NameOrder.reversed(self) -> NameOrder {
  if self == :title_first { :artist_first } else { :title_first }
}

// In the order of trust. A title may well have a comma or a dash in it, but seldom a bar.
const separators: List<Text> = [" | ", " — ", " – ", " - ", ";", ","]

// Returns none if the line has no length, or nothing but a length. A row that was saved with commas
// has to go through `with_tabs` first.
pub fn read_track(line: Str, order: NameOrder) -> Track? {
  (names, seconds) = try if cells_of(line) is some(cells) {
    read_cells(cells)
  } else {
    read_words(line)
  }

  first = try names.first()
  second = names.get(1) else return Track { title: first, artist: "", seconds }
  match order {
    :title_first => Track { title: first, artist: second, seconds }
    :artist_first => Track { title: second, artist: first, seconds }
  }
}

// Dashes are easier to read, but only tabs keep the names apart whatever is in them.
pub fn write_track(track: Track) -> Text {
  cells = [track.title, track.artist, clock(track.seconds)].filter(cell => not cell.is_empty())
  dashed = cells.join(" - ")
  if read_track(with_tabs(dashed), :title_first) == track.without_location() { return dashed }

  // Only one track number is dropped, so a title that looks like one is safe behind another.
  number = if is_dotted_number(track.title) { "1.\t" } else { "" }
  "{number}{cells.join("\t")}"
}

// Returns none unless the line has tabs, or is typed as CSV, with quotes around a name.
fn cells_of(line: Str) -> List<Text>? {
  if line.trim().has('\t') { return line.split('\t').list().map(cell => Text(cell)) }
  if not line.contains(`",`) and not line.contains(`,"`) { return none }
  rows = csv.rows(line.trim(), ',') catch _ { return none }
  cells = rows.flatten()
  if cells.any(cell => read_length(tidy(cell)) is not none) { cells } else { none }
}

// A row from a spreadsheet or a music player may have a track number first, the length anywhere,
// and other columns after the two names.
fn read_cells(row: [Text]) -> (List<Text>, Seconds)? {
  var cells = row.map(cell => tidy(cell)).filter(cell => not cell.is_empty())
  length_at = try cells.find_last_where(cell => read_length(cell) is not none)
  seconds = try read_length(cells.remove(length_at))

  // Bare digits may well be a title, so it takes two more names to show that they aren't.
  if (cells.size > 1 and is_dotted_number(cells[0]))
      or (cells.size > 2 and is_track_number(cells[0])) {
    cells.remove(0)
  }

  (cells, seconds)
}

// A typed line ends with its length, which may be in brackets.
fn read_words(line: Str) -> (List<Text>, Seconds)? {
  text = tidy(line)
  bare = text.strip_suffix(")") else (text.strip_suffix("]") else text)
  (start, length) = unicode.split_suffix_where(bare, c => c.is_digit() or c == ':')
  seconds = try read_length(length)
  (names, _) = unicode.split_suffix_where(start, c => " |—–-;,([".chars.any(it => it == c))
  (split_names(without_number(names), start[names.size..]), seconds)
}

// If the mark before the length is found earlier too, then that's what the line is divided by.
fn split_names(names: Str, last_mark: Str) -> List<Text> {
  likeliest = separators.filter(separator => last_mark.starts_with(separator)) + separators
  separator = likeliest.first_where(it => names.contains(it)) else "\t"
  var parts = names.split_text(separator).list().map(part => tidy(part))
  last = parts.pop() else ""
  [parts.join(if separator.size == 1 { "{separator} " } else { separator }), last].filter(
    name => not name.is_empty()
  )
}

// Drops the "12. " from a numbered list.
fn without_number(names: Str) -> Str {
  (number, some(rest)) = names.cut_text(". ") else return names
  if is_track_number(number) { rest } else { names }
}

fn is_track_number(text: Str) -> Bool { text.size <= 3 and text.parse_digits(10) is not none }

fn is_dotted_number(text: Str) -> Bool {
  text.strip_suffix(".") is some(number) and is_track_number(number)
}
