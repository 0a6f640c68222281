import ./fixtures { Name, outline_of, spelled }
import ./outline_text { read_outline }

// Each track as "title/artist/seconds/location" and each folder as "name/way", with a dot for each
// level, and then what was unread or skipped.
fn described(found: Playlists) -> List<Text> {
  filed = found.filings.map(
    filing => ".".repeat(filing.depth) + match filing.item {
      :track(it) => "{it.title}/{it.artist}/{it.seconds}/{it.location else ""}"
      :folder(it) => "{it.name}/{it.way_label()}"
    }
  )

  unread = found.unread.map(it => "unread {it.file else ""}:{it.line}")
  filed + unread + found.skipped.map(it => "skipped {it.name}")
}

fn read(text: Str, order: NameOrder = :artist_first, filed: Str = "") -> List<Text> {
  described(read_pasted(text, order, outline_of(:in_order, read_outline(filed).filings)))
}

fn opened(files: [(Text, Text?)]) -> Playlists {
  read_files(
    files.map(((name, text)) => PlaylistFile { name, text }),
    :artist_first,
    outline_of(:in_order, []),
  )
}

test "text is a playlist if any line begins as a playlist's do" {
  expect is_playlist(each("#EXTM3U", "\u{feff}#EXTM3U", "a\r#EXTINF:1,b", "  #EXTINF:"))
  expect not is_playlist(each("", "#1 Crush - Garbage - 4:52", "a #EXTM3U 1:00", "#EXTINF 1:00"))
}

test "a length is in seconds, and any fraction rounds up" {
  (length, seconds) = each(
    ("206", 206),
    ("206.000", 206),
    (" 206.2 ", 207),
    ("206.00000000000000000001", 207),
    (".1", 1),
    ("86400", 86400),
  )
  expect read("#EXTINF:{length},a\nx") == ["a//{seconds}/x"]
}

test "an entry without a usable length is unread, and its location goes with it" {
  length = each(
    "",
    ".",
    "0",
    "0.0",
    "-1",
    "-0.5",
    "86400.1",
    "3:45",
    "1e3",
    "NaN",
    "1.2.3",
    "9223372036854775807.5",
    "99999999999999999999",
  )
  expect read("#EXTINF:{length},a\nx\n#EXTINF:1,b\ny") == ["b//1/y", "unread :1"]
}

test "an entry without a title is unread" {
  expect read("#EXTINF:1{each("", ",", ", ", ",Ann - ", ",\u{200b}")}\nx") == ["unread :1"]
  expect read("#EXTINF:1, - Ann\nx", :title_first) == ["unread :1"]
}

test "an entry without a location doesn't take the next one's, and a second location is unread" {
  expect read("#EXTINF:1,a\n#EXTINF:2,b\n\n #c\nx\ny\n#EXTINF:3,d")
    == ["b//2/x", "unread :1", "unread :6", "unread :7"]
}

test "the artist is before the first dash, or after the last" {
  expect read("#EXTINF:1,a - b, c - d\nx") == ["b, c - d/a/1/x"]
  expect read("#EXTINF:1,a - b, c - d\nx", :title_first) == ["a - b, c/d/1/x"]
  expect read("#EXTINF:1, a-ha  – b\nx", each(:title_first, :artist_first)) == ["a-ha – b//1/x"]
  expect read("#EXTINF:1, - a\nx") == ["a//1/x"]
}

test "only LF, CRLF and CR end a line" {
  end = each("\n", "\r\n", "\r")
  expect read(["#EXTM3U", "", "#EXTINF:1,a", " x\u{85}\u{2028}\ty ", "z"].join(end))
    == ["a//1/x\u{85}\u{2028}\ty", "unread :5"]
}

test "an entry takes the names of the first track that has its location, and keeps its length" {
  filed = "loose 1:00\nOld - Ann - 1:00  at <x>\nOlder - Bo - 1:00  at <x>"
  text = "#EXTINF:5,a\nx\n#EXTINF:-1,b\ny\n#EXTINF:6,Cy - c\ny\n#EXTINF:7,d\ny\n#EXTINF:8,e\nX"
  expect read(text, filed: filed) == ["Old/Ann/5/x", "c/Cy/6/y", "c/Cy/7/y", "e//8/X", "unread :3"]
}

test "each file that has an entry is a folder, and names carry on from one file to the next" {
  found = opened([
    ("Vol. 2.m3u", "#EXTINF:1,a\nx\nlost"),
    ("Old.m3u", none),
    ("Bare.m3u", "#EXTM3U\ny"),
    ("Mix", "#EXTINF:2,b\nx"),
    (".m3u8", "#EXTINF:3,c\ny"),
  ])

  expect described(found) == [
    "Vol. 2/In order", ".a//1/x", "Mix/In order", ".a//2/x", "Playlist/In order", ".c//3/y",
    "unread Vol. 2.m3u:3", "unread Bare.m3u:2", "skipped Old.m3u", "skipped Bare.m3u",
  ]
  expect found.skipped.map(it => it.is_utf8) == [false, true]
}

type Drawn = whole(title: Name) | no_length | no_location | bare | comment | blank

test "whatever is around an entry, it's read with its own location, or else listed at its line" (
  parts: [Drawn],
) {
  var lines = List<Text>(), tracks = List<Text>(), unread = List<Text>(), is_open = false
  for i, part in parts {
    // A bare location would complete the entry before it.
    if part is :bare and is_open { continue }
    if part is :no_length | :no_location | :bare { unread.push("unread :{lines.size + 1}") }
    if part is :whole(title) { tracks.push("{spelled(title)}/Ann/{i + 1}/{i}.mp3") }
    if part is not :comment | :blank { is_open = part is :no_location }
    lines += match part {
      :whole(title) => ["#EXTINF:{i}.5,Ann - {spelled(title)}", "#EXTGRP:g", "{i}.mp3"].list()
      :no_length => ["#EXTINF:-1,a", "{i}.mp3"].list()
      :no_location => [Text("#EXTINF:1,a")].list()
      :bare => ["{i}.mp3"].list()
      :comment => [Text("# a")].list()
      :blank => [Text(" ")].list()
    }
  }

  expect read(lines.join(each("\n", "\r\n", "\r"))) == tracks + unread
}

test "a written playlist reads back as its tracks" (drawn: [(Name, Bool, Seconds, Text)]) {
  var tracks = List<Track>()
  for i, (title, has_artist, seconds, place) in drawn {
    location = read_location("{place}/{i}.mp3") else continue
    artist = if has_artist or spelled(title).contains(" - ") { "Björk" } else { "" }
    tracks.push(Track { title: spelled(title), artist, seconds, location })
  }

  found = read_pasted(write_playlist(tracks), :artist_first, outline_of(:in_order, []))
  expect found
    == Playlists { filings: tracks.map(track => Filing { depth: 0, item: :track(track) }) }
}
