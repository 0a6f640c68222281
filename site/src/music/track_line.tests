import ./fixtures { Name, spelled }

fn read(line: Str, order: NameOrder = :title_first) -> Text {
  track = read_track(line, order) else return "no track"
  "{track.title}/{track.artist}/{track.seconds}"
}

test "the usual ways of listing a track all read alike" {
  line = each(
    "So What - Miles Davis - 9:22",
    "So What\tMiles Davis\t9:22",
    "3\tSo What\t9:22\tMiles Davis\tKind of Blue",
    "  So What | Miles Davis | 9:22 ",
    "So What, Miles Davis, 9:22",
    `"So What","Miles Davis","9:22"`,
    "So What;Miles Davis;9:22",
    "01. So What — Miles Davis (9:22)",
    "So What – Miles Davis [9:22]",
  )
  expect read(line) == "So What/Miles Davis/562"
  expect read(line, :artist_first) == "Miles Davis/So What/562"
}

test "punctuation and numbers inside a name are left there" {
  expect read("September - Earth, Wind & Fire - 3:35") == "September/Earth, Wind & Fire/215"
  expect read("Help! - Live - The Beatles - 2:18") == "Help! - Live/The Beatles/138"
  expect read("Help! - Live, The Beatles, 2:18") == "Help! - Live/The Beatles/138"
  expect read("Hello, Goodbye, The Beatles, 3:27") == "Hello, Goodbye/The Beatles/207"
  expect read("5:15\tThe Who\t5:00") == "5:15/The Who/300"
  expect read("22\tTaylor Swift\t3:52") == "22/Taylor Swift/232"
  expect read("Mr. Blue Sky - ELO (1977) 5:03") == "Mr. Blue Sky/ELO (1977)/303"
}

test "a typed title may begin with words in quotes and a comma" {
  expect read(`"Eroica", I. Allegro - Beethoven - 14:46`) == `"Eroica", I. Allegro/Beethoven/886`
}

test "a line that's typed with dashes is never skipped, whatever its names" (
  title: Name,
  artist: Name,
) {
  line = "{spelled(title)} x - {spelled(artist)} x - 4:17"
  seconds = read_track(with_tabs(line), :title_first)?.seconds

  // A column that's just a length makes the line a spreadsheet's row.
  in_columns = line.split(',').list().filter_map(column => read_length(column))
  expect seconds is some(found) and (found == 257 or in_columns.has(found))
}

test "a track may have no artist, but needs a title and a length" {
  expect read(each("Birdsong 1:00", "Birdsong\t\t1:00"), :artist_first) == "Birdsong//60"
  expect read(each("", "3:45", "- 3:45", "Song - Band", "Song - Band - 3:75", "A\tB")) == "no track"
}

test "any line is read or refused, and a track always has a title" (line: Text) {
  if read_track("{line}{each("", " 1:00")}", :title_first) is some(track) {
    expect not track.title.is_blank()
  }
}

test "a track that's written reads back, whatever its names" (
  title: Text,
  artist: Text,
  seconds: Seconds,
) {
  track = Track {
    title: tidy("{each("1. a", "a - b", "5:15")}{title}"),
    artist: tidy(artist),
    seconds,
  }

  expect read_track(write_track(track), :title_first) == track
}
