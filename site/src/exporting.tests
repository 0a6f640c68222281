import test_tabs { BrowserTab, css, open_tab }
import ./helpers {
  add_mix, branch, heard, heard_it, locations, open_with, queued, set_location, set_minutes,
  stored_library,
}

with test_tabs

// The locations in the latest download.
fn saved(tab: BrowserTab) -> Text {
  text = tab.downloads().last()?.text() else panic("something was downloaded")
  text.lines().filter(line => not line.starts_with("#")).map(line => Text(line)).join(" ")
}

fn left_out(tab: BrowserTab) -> List<Text> { tab.texts(css(".omissions p")) }

// Saves what can be saved of the queue, and hears that.
fn save_and_hear(tab: BrowserTab) {
  tab.click("Save playlist")
  is_partial = tab.is_visible("Save the rest")
  if is_partial { tab.click("Save the rest") }
  tab.click(heard_it)
  if is_partial { tab.click("I heard the copied one") }
}

const mix_as_saved = """
  #EXTM3U
  #EXTINF:371,David Bowie - Heroes
  Bowie/03 Heroes.mp3
  #EXTINF:207,The Beatles - Hello, Goodbye - Remastered
  Beatles\\Hello,  Goodbye - 3:27 [shuffle].flac
  #EXTINF:95,Intro
  Björk/intro #1.ogg
  """

test "a playlist is saved the same after a reload, and after the outline has been a file" {
  set_time_limit(120s)
  tab = open_with(:in_order, "")
  expect tab.is_disabled("Save playlist")
  add_mix(tab)
  tab.click("Save playlist")
  tab.reload()
  tab.click("Save playlist")
  for button in ["More", "Download the outline", "More", "Start over, empty", "Start over"] {
    tab.click(button)
  }

  tab.add_file("playlists.txt", "text/plain", tab.downloads()[2].body)
  for button in ["More", "Edit as text, or open a file"] { tab.click(button) }
  tab.type(css("input[type=file]"), "playlists.txt")
  for button in ["Replace the outline", "Save playlist"] { tab.click(button) }
  for i in [0, 1, 3] {
    file = tab.downloads()[i]
    expect file.name == "Queue 1.m3u8" and file.body == "{mix_as_saved}\n".bytes
  }
}

test "a whole playlist counts as a copy, and the next has the next number" {
  tab = open_with(:in_order, "a 20:00  at <a>\nb 20:00  at <b>")
  save_and_hear(tab)
  tab.click("Save playlist")
  expect tab.downloads().map(file => file.name) == ["Queue 1.m3u8", "Queue 2.m3u8"]
  set_minutes(tab, "20")
  tab.click(heard_it)
  tab.click("I heard the copied one")
  expect heard(tab) == ["ab", "ab"]
}

const with_work =
  "a 5:00  at <a>\nW [unbroken]\n  w 5:00  at <w>\n  x 5:00\nb 5:00  at <b>\nc 5:00  at <c>"

test "what would be left out is listed first, and only what's then saved counts as copied" {
  set_time_limit(120s)
  tab = open_with(:in_order, with_work)
  tab.click("Save playlist")
  expect left_out(tab) == ["W is unbroken, so all of it is left out.", "x has no location."]
  expect tab.is_focused("Cancel") and tab.is_visible("That leaves 3 tracks, 15:00.")
  if each(false, true) { tab.press("escape") } else { tab.click("Cancel") }
  expect tab.downloads().is_empty() and tab.stored(:local, "copied") is none
  tab.click("Save playlist")
  tab.click("Save the rest")
  expect saved(tab) == "a b c"
  tab.click(heard_it)
  expect tab.texts(css("dialog hgroup"))
    == ["Copied 3 tracks, 15:00", "On the screen 5 tracks, 25:00"]
}

test "tracks that share a location are both left out, and an empty playlist isn't saved" {
  set_time_limit(120s)
  tab = open_with(:in_order, with_work)
  tab.click(branch("W"))
  tab.press("right")
  set_location(tab, "x", "b")
  tab.click("Save playlist")
  expect left_out(tab)[1..]
    == ["x has the same location as b: b", "b has the same location as x: b"]
  tab.click("Save the rest")
  expect saved(tab) == "a c"

  set_location(tab, "x", "")
  for title in ["a", "b", "c"] {
    tab.click(branch(title))
    tab.click("Delete")
  }

  tab.click("Save playlist")
  expect tab.is_visible("Nothing can be saved")
    and tab.texts(css("dialog footer button")) == ["Close"]
  tab.click("Close")
  tab.click(heard_it)
  expect tab.downloads().size == 1 and tab.texts(css("dialog ol")) == ["a c", "w x"]
}

test "what's saved is what was listed, though another tab has changed the queue since" {
  tab = open_with(:in_order, with_work)
  tab.click("Save playlist")
  set_location(open_tab("/"), "a", "")
  tab.click("Save the rest")
  expect saved(tab) == "a b c"
}

const album = """
  Album [in order, resuming]
    a 4:00  at <a>
    b 4:00
    c 4:00  at <c>
    d 4:00  at <d>
    e 4:00  at <e>
    f 4:00  at <f>
  """

test "a track that wasn't saved hasn't been heard, but has had its turn" {
  tab = open_with(:in_order, album)
  set_minutes(tab, "12")
  expect queued(tab) == ["a", "b", "c"]
  save_and_hear(tab)
  tab.reload()
  expect heard(tab) == ["ac"] and queued(tab) == ["d", "e", "f"]
  tab.click(heard_it)
  expect queued(tab) == ["a", "b", "c"]
  expect tab.texts(css(".why summary")).map(it => Text(it.cut_last_text(" · ").1 else ""))
    == ["left out of the last queue", "left out of the last 2 queues", "left out of the last queue"]
}

test "it has had its turn even if nothing from its folder was saved" {
  tab = open_with(:in_order, "News 20:00  at <news>\n{album}")
  set_minutes(tab, "24")
  for letter in ["a", "b", "c"] {
    expect queued(tab) == ["News", letter]
    save_and_hear(tab)
  }

  expect heard(tab) == ["Newsc", "News", "Newsa"]
}

test "tracks with no location don't crowd out a shuffle's playlists, and are never in Earlier" {
  set_time_limit(240s)
  tracks = List.filled_by(100, i => if i < 12 { "lost{i} 4:00" } else { "t{i} 4:00  at <{i}>" })
  tab = open_with(:shuffle, tracks.join("\n"))
  for _ in 0..60 { save_and_hear(tab) }
  earlier = stored_library(tab).history
  expect earlier.last_items(30).sum(queue => queue.tracks().size) >= 30 * 9
  expect earlier.all(queue => queue.tracks().all(track => track.title.starts_with("t")))
}

test "a request that wasn't saved has had its turn in a shuffle, but hasn't been heard" {
  set_time_limit(120s)
  tab = open_with(:shuffle, "a 4:00\nb 4:00  at <b>\nc 4:00  at <c>\nd 4:00  at <d>")
  set_minutes(tab, "8")
  for button in [branch("a"), "Play first"] { tab.click(button) }
  other = queued(tab)[1]
  save_and_hear(tab)
  expect heard(tab) == [other] and tab.texts(css(".request strong")) == ["a"]
  tab.click("Never mind")

  // Of a weight of ten, a and the one that was heard have one each, and the others four.
  var openers = Set<Text>()
  for _ in 0..200 {
    if openers.size == 4 { break }
    first = queued(tab)[0]
    if not openers.has(first) {
      tab.click(css(".entry:first-child summary"))
      chance = if first == "a" or first == other { 10 } else { 40 }
      expect tab.texts(css(".entry:first-child .why li")).last()
        == "It won a draw of 4, with a chance of {chance}%"
      expect tab.texts(css(".why summary"))[0].ends_with(
        if first == other { "also in the last queue" } else { "left out of the last queue" }
      )
      tab.click(css(".entry:first-child summary"))
    }

    openers.add(first)
    tab.click("Reshuffle")
  }

  expect openers.size == 4
}

test "a playlist of 5,000 entries with long locations outlasts a reload, and its queue saves" {
  set_time_limit(240s)
  places = List.filled_by(5000, i => "Björk/{i}.flac".pad_start(150, fill: 'x'))
  entries = List.filled_by(5000, i => "#EXTINF:240,Artist {i % 300} - Track {i}\n{places[i]}\n")
  tab = open_with(:in_order, "")
  tab.click("Paste tracks")
  tab.add_file("All.m3u8", "audio/x-mpegurl", "#EXTM3U\n{entries.join("")}".bytes)
  tab.type(css("input[type=file]"), "All.m3u8")
  tab.click("Add 5,000 tracks and 1 folder")
  tab.reload()
  expect locations(tab) == places
  tab.click("Save playlist")
  expect tab.downloads()[0].text() == "#EXTM3U\n{entries[..11].join("")}"
}

fn expect_to_fit(tab: BrowserTab, target: Str) {
  box = tab.bounding_box(css(target))
  expect box.x >= 0.0 and box.x + box.width <= 390.0
  expect not tab.overflows_horizontally(css(target)) and not tab.overflows_horizontally(css("html"))
}

test "the queue's buttons and the dialogs fit a phone, however long a location is" {
  set_time_limit(120s)
  long = "x".repeat(2000)
  tab = open_with(:in_order, "a 1:00  at <{long}>\nb 1:00  at <{long}>\nc 1:00  at <c>\nd 1:00")
  tab.resize(390, 800)
  expect_to_fit(tab, ".trip")
  tab.click("Save playlist")
  for target in ["dialog", ".omissions"] { expect_to_fit(tab, target) }
  for button in ["Save the rest", heard_it] { tab.click(button) }
  expect_to_fit(tab, "dialog")
  for button in ["Cancel", "Outline", branch("a"), "Edit"] { tab.click(button) }
  expect_to_fit(tab, "dialog")
  for button in ["Cancel", "More", "Edit as text, or open a file"] { tab.click(button) }
  expect_to_fit(tab, "dialog")
  for button in ["Cancel", "Paste tracks"] { tab.click(button) }
  name = "{long[..200]}.m3u"
  tab.add_file(name, "audio/x-mpegurl", "{long}\n{"lost\n#EXTINF:60,d\nd\n".repeat(1000)}".bytes)
  tab.type(css("input[type=file]"), name)
  for _ in 0..2 {
    for target in ["dialog", "dialog .primary", ".files", ".unread-entries"] {
      expect_to_fit(tab, target)
    }

    tab.click("Only fill in locations")
  }
}
