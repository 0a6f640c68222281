// Shows how some text has been read, before anything is changed.
import fields
import extra/data_table
import ../music/lengths { clock }
import ../music/outline { Filing }
import ../music/outline_text { UnreadLine }
import ../music/playlist { Playlists }

const unread_lines_shown = 4

data Line { number: Int, depth: Int, is_folder: Bool, name: Text, artist: Text, length: Text }
Line is fields.Fields

fn line_of(number: Int, filing: Filing) -> Line {
  (artist, length) = match filing.item {
    :track(track) => (track.artist, clock(track.seconds))
    :folder(folder) => (folder.way_label(), "")
  }

  is_folder = filing.item is :folder(_)
  Line { number, depth: filing.depth, is_folder, name: filing.item.name(), artist, length }
}

pub view Preview(filings: [Filing]) {
  live lines = List.filled_by(filings.size, i => line_of(i, filings[i]))
  live columns = [
    data_table.column("name", "Title", sortable: false, cell_class: "wrap"),
    data_table.column("artist", "Artist or way", sortable: false, cell_class: "wrap"),
    data_table.column("length", "Length", sortable: false, width: 72, numeric: true),
  ]
  live table = data_table.table(@lines, line => "{line.number}", @columns, is_paged: false)

  if not @lines.is_empty() {
    <data_table.Table
      table={@table}
      label="Preview"
      class="preview"
      cards={false}
      style.max-height="13rem"
    >
      view cell(line, field) {
        if field == "name" {
          <div class.heading={line.is_folder} style.padding-left="{min(line.depth, 8)}rem">
            {line.name}
          </div>
        } else {
          "{@table.cell_text(line, field)}"
        }
      }
    </data_table.Table>
  }
}

// The first few lines that couldn't be read.
pub view UnreadLines(lines: [UnreadLine]) {
  if lines.is_empty() { return }
  <div class="alert warning unread">
    <div>
      <strong>"A track needs a title and a length, such as 3:45. These can't be read:"</strong>
      for line in lines.first_items(unread_lines_shown) {
        <div class="unread-line">"Line {line.number}: {line.text}"</div>
      }
      if lines.size > unread_lines_shown {
        <div class="unread-line">"and {lines.size - unread_lines_shown} more"</div>
      }
    </div>
  </div>
}

// The files and the entries that couldn't be read.
pub view UnreadEntries(playlists: Playlists) {
  if playlists.skipped.is_empty() and playlists.unread.is_empty() { return }
  <div class="alert warning unread">
    <div class="unread-entries" tabindex="0" role="group" aria-label="What can't be read">
      for i, file in playlists.skipped key i {
        <div class="skipped-file">
          <strong>"Skipped {file.name}"</strong>
          if file.is_utf8 { ", which has no readable entry." } else { ", which isn't in UTF-8." }
        </div>
      }
      if not playlists.unread.is_empty() {
        <strong>"An entry needs a length, a title and a location. These can't be read:"</strong>
      }
      for i, entry in playlists.unread key i {
        <div class="unread-entry">
          if entry.file is some(name) { "{name}, line" } else { "Line" }
          " {entry.line}: {entry.text}"
        </div>
      }
    </div>
  </div>
}
