// What Paste tracks would do with what it has been given. Each job has its own preview and button.
import ../library
import ../music/filling { Filled }
import ../music/outline { Filing, RowId }
import ../music/outline_text { Reading }
import ../music/playlist { Playlists }
import ../selection
import ./preview { Preview, UnreadLines }
import ./wording { count_of }

pub type Job =
  | add_lines(Reading)
  | add_entries(Playlists)
  | fill_in(entries: List<Filing>, outcome: Filled)
  // Locations are to be filled in, but there's no playlist to take them from.
  | wait_for_playlist

pub view JobPreview(job: Job) {
  match job {
    :add_lines(reading) => {
      <UnreadLines lines={reading.unread}/>
      <Preview filings={reading.filings}/>
    }
    :add_entries(playlists) => <Preview filings={playlists.filings}/>
    :fill_in(_, outcome) => {
      <p class="alert filling" role="status">
        "{outcome.count.with_noun("track", "tracks")} will be filled in, and {outcome.missing.with_commas()} will still have no location."
      </p>
    }
    :wait_for_playlist => {
      <p class="alert filling" role="status">"Paste or open a playlist to take locations from."</p>
    }
  }
}

pub view JobButton(job: Job) {
  match job {
    :add_lines(it) => <AddButton
      filings={it.filings}
      unread={it.unread.size}
      one="line"
      many="lines"
    />
    :add_entries(it) => <AddButton
      filings={it.filings}
      unread={it.unread.size}
      one="entry"
      many="entries"
    />
    :fill_in(_, outcome) => <FillButton count={outcome.count}/>
    :wait_for_playlist => <FillButton count={0}/>
  }
}

// `one` and `many` are the words for what's unread.
view AddButton(filings: [Filing], unread: Int, one: Str, many: Str) {
  <button class="primary" disabled={filings.is_empty()}>
    if filings.is_empty() { "Add" } else { "Add {count_of(filings)}" }
    if unread > 0 { ", and skip {unread.with_noun(one, many)}" }
  </button>
}

view FillButton(count: Int) {
  <button class="primary" disabled={count == 0}>"Fill in {count_of_locations(count)}"</button>
}

fn count_of_locations(count: Int) -> Text { count.with_noun("location", "locations") }

// Returns what to tell the listener, or none if nothing was done.
pub fn carry_out(job: Job, folder_id: RowId) -> Text? {
  match job {
    :add_lines(reading) => add(reading.filings, folder_id)
    :add_entries(playlists) => add(playlists.filings, folder_id)
    :fill_in(entries, _) => "Filled in {count_of_locations(library.fill_in(entries))}."
    :wait_for_playlist => none
  }
}

fn add(filings: [Filing], folder_id: RowId) -> Text? {
  if not selection.add(folder_id, filings) { return none }

  // The next paste belongs beside a folder that was just pasted, and not in it.
  if selection.row.item is :folder(_) { selection.select(folder_id) }
  "Added {count_of(filings)}."
}
