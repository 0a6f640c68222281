// Tells a spreadsheet's row that was saved with commas from a typed line whose names have commas.
import unicode
import ./lengths { read_length }
import ./outline_text { read_folder }
import ./track { tidy }
import ./track_line { read_track }

// Returns such a row as it would be pasted, with tabs between its columns. Any other line is
// returned as it is.
pub fn with_tabs(line: Str) -> Text {
  unindented = line.trim_start()
  if unindented.has('\t') or not unindented.has(',') { return line }
  columns = cut_at_commas(unicode.trim(line))
  if not is_row(line, columns) { return line }
  "{line[..line.size - unindented.size]}{columns.join("\t")}"
}

fn is_row(line: Str, columns: [Text]) -> Bool {
  [_, .., last] = columns else return false
  filled = columns.map(column => tidy(column)).filter(column => not column.is_empty())
  if filled.any(column => read_length(column) is not none) { return true }
  if filled is [only] and read_folder(only) is not none { return true }

  // A line that ends with a comma, as a blank row does, would otherwise be skipped.
  last.is_empty() and read_track(line, :title_first) is none
}

// Cuts at each comma that has no space after it, unless it's in quotes that open a column. The csv
// library would cut at every comma.
fn cut_at_commas(text: Str) -> List<Text> {
  var columns = List<Text>(), rest = text
  loop {
    quoted = quoted_size(rest)
    var end = quoted else 0
    while end < rest.size and not is_divider(rest, end) { end += 1 }
    columns.push(if end == quoted { rest[1..end - 1].replace(`""`, `"`) } else { rest[..end] })
    if end == rest.size { return columns }
    rest = rest[end + 1..]
  }
}

fn is_divider(text: Str, at: Size) -> Bool {
  if text[at] != ',' { return false }
  var after = text[at + 1..]
  not (after.next_char() is some(next) and next.is_space())
}

// The size of the part in quotes that the text begins with. Inside it, a quote is written twice.
fn quoted_size(text: Str) -> Size? {
  if not text.starts_with(`"`) { return none }
  var end = 0
  while text[end..].starts_with(`"`) { end += 2 + try text[end + 1..].bytes.find('"') }
  end
}
