import csv
import random
import ./fixtures {
  Few, Line, Name, Scrap, folder, generated_outline, outline_of, shape, song, spelled,
}
import ./lengths { clock }
import ./trees { drawn_commutes }

fn shape_of(text: Str) -> Text { shape(outline_of(:shuffle, read_outline(text).filings)) }

test "indenting nests tracks and folders, by any number of spaces or tabs" {
  expect shape_of("Pop:\n    a 1:00\n    Old:\n     b 1:00\n  c 1:00\nd 1:00")
    == "Pop .a .Old ..b .c d"
  expect shape_of("Pop:\r\n\ta 1:00\r\n\r\n\tb 1:00\r\n") == "Pop .a .b"
  expect shape_of("a 1:00\n    b 1:00") == "a b"
}

test "no-break spaces, as a web page or an e-mail has, indent a work's movements" {
  text = "Suite [unbroken]\n\u{a0} Act 1:\n\u{a0} \u{a0} a 1:00\n\n\u{a0} b 1:00\nKiss 3:00"
  expect shape_of(text) == "Suite .Act 1 ..a .b Kiss"
}

test "a file whose lines end with a carriage return alone keeps all its tracks" {
  expect read("a,Ann,1:00\rb,Bo,2:00\rc,Cy,3:00\r") == ["a/Ann/60", "b/Bo/120", "c/Cy/180"]
}

test "tracks straight under a heading belong to it, up to a blank line or the next heading" {
  text = "Suite [unbroken]\na 1:00\nb 1:00\nPop:\nc 1:00\n\nd 1:00"
  expect shape_of(text) == "Suite .a .b Pop .c d"
}

test "a heading names its way of playing" {
  expect read_folder("Mix [Live] [In Order]") == Folder { name: "Mix [Live]", way: :in_order }
  expect read_folder("Jazz [pick 3]") == Folder { name: "Jazz", way: :pick, picks: 3 }
  expect read_folder("Pop:") == Folder { name: "Pop", way: :shuffle }
  expect read_folder(each("Jazz [pick 0]", "Jazz [loud]", "[shuffle]", ":", "Jazz")) is none
}

test "a work's heading may end with a colon too" {
  expect read("Suite [unbroken]:\n  a 1:00") == ["Suite/Unbroken", ".a//60"]
}

test "a heading plays in the way that it names, however that's typed" (name: Name, way: Way) {
  meant = Folder { name: spelled(name), way }
  label = meant.way_label()
  words = each(label, " {label.upper_ascii()} ")
  expect read_folder("{meant.name} [{words}]{each("", ":", " :")}") == meant
}

test "lines that can't be read are listed by number, and the rest are kept" {
  reading = read_outline("Title\tArtist\tTime\na 1:00\n\n  b - Band")
  expect reading.filings.size == 1
  expect reading.unread.map(line => "{line.number} {line.text}")
    == ["1 Title Artist Time", "4 b - Band"]
}

test "an outline that's written reads back" (way: Way, lines: [Line]) {
  outline = generated_outline(way, lines)
  reading = read_outline(write_outline(outline))
  expect reading.unread.is_empty() and reading.filings.size == outline.rows.size
  for at, filing in reading.filings {
    row = outline.rows[at]
    expect filing.depth == row.depth and filing.item.name() == row.item.name()
    match filing.item {
      :track(track) => expect row.track() == track
      :folder(folder) => expect row.folder()?.way_label() == folder.way_label()
    }
  }
}

// All that Unicode counts as a line break, and as a space within a line.
const line_ends: List<Text> = [
  "\n",
  "\r\n",
  "\r",
  "\u{b}",
  "\u{c}",
  "\u{85}",
  "\u{2028}",
  "\u{2029}",
]

const blanks = " \t\u{a0}\u{1680}\u{2000}\u{2001}\u{2002}\u{2003}\u{2004}\u{2005}\u{2006}\u{2007}\u{2008}\u{2009}\u{200a}\u{202f}\u{205f}\u{3000}"

test "an outline reads the same, whatever ends its lines and whatever indents them" (seed: Int) {
  (outline, line_end) = (drawn_commutes(seed, 1)[0].top.outline(), each(line_ends))
  spaces = blanks.chars.list()
  var rng = random.new(seed), plain = "", odd = ""
  for row in outline.rows {
    line = match row.item {
      :track(track) =>
        "t{row.id}{[" - Band - ", ",Band,", "\tBand\t"][rng.below(3)]}{clock(track.seconds)}"
      :folder(folder) => "{folder.name} [{folder.way_label()}]"
    }

    for _ in 0..row.depth { odd.push_char(spaces[rng.below(spaces.size)]) }
    odd.add("{line}{line_end}")
    plain.add("{" ".repeat(row.depth)}{line}\n")
  }

  expect read_outline(plain).filings.size == outline.rows.size
  expect read(odd) == read(plain)
}

test "a whole outline gets a top folder unless it has one" {
  expect shape(as_outline(read_outline("Mine:\n  Pop:\n    a 1:00").filings)) == "Pop .a"
  expect shape(as_outline(read_outline("Pop:\n  a 1:00\nb 1:00").filings)) == "Pop .a b"
  expect as_outline([]) == Outline(usual_top)
}

test "any indenting makes a well-formed outline" (lines: [(u8, Bool?)]) {
  text = lines.map(((indent, is_folder)) => match is_folder {
    none => ""
    some(true) => "{" ".repeat(indent % 4)}f:"
    some(false) => "{" ".repeat(indent % 4)}t 1:00"
  })

  outline = outline_of(:shuffle, read_outline(text.join("\n")).filings)
  expect outline.rows.size == 1 + text.count(line => not line.is_empty())
}

test "a folder whose name looks like a table's row comes back as a folder" {
  outline = outline_of(:shuffle, [folder(0, `"Live", 3:00, encore`, :unbroken), song(1, "a")])
  expect as_outline(read_outline(write_outline(outline)).filings) == outline
}

test "a saved outline comes back the same, whatever its names" (
  top: Name,
  groups: [(Name, Way, [(Name, Name?)])],
) {
  var contents = List<Filing>()
  for (name, way, tracks) in groups {
    contents.push(folder(0, spelled(name), way))
    for (title, artist) in tracks {
      contents.push(song(1, spelled(title), artist.map(it => spelled(it)) else ""))
    }
  }

  outline = Outline(Folder { name: spelled(top), way: :in_order, resumes: true }, contents)
  expect as_outline(read_outline(write_outline(outline)).filings) == outline
}

// Each track as "title/artist/seconds" and each folder as "name/way", with a dot for each level,
// and then the numbers of the lines that were skipped.
fn read(text: Str, order: NameOrder = :title_first) -> List<Text> {
  reading = read_outline(text, order)
  filed = reading.filings.map(
    filing => ".".repeat(filing.depth) + match filing.item {
      :track(track) => "{track.title}/{track.artist}/{track.seconds}"
      :folder(folder) => "{folder.name}/{folder.way_label()}"
    }
  )

  filed + reading.unread.map(line => "skipped {line.number}")
}

test "a row saved with commas may have other columns, and its length anywhere" {
  expect read("Dreams,Fleetwood Mac,Rumours,4:17") == ["Dreams/Fleetwood Mac/257"]
  expect read(each("Kiss,Prince,3:46,1986", "7,Kiss,Prince,Parade,3:46")) == ["Kiss/Prince/226"]
  expect read("Prince,Kiss,Parade,3:46", :artist_first) == ["Kiss/Prince/226"]
}

test "a heading may have empty columns, which indent a row or leave it blank as tabs would" {
  suite: List<Text> = ["Suite/Unbroken", ".Prelude/Bach/151", ".Gigue/Bach/91"]
  expect read("Suite [unbroken],,\nPrelude,Bach,2:31\nGigue,Bach,1:31") == suite
  expect read("Suite [unbroken],,\nPrelude,Bach,2:31\nGigue,Bach,1:31\n,,\nKiss,Prince,3:46")
    == suite + ["Kiss/Prince/226"]
  expect read("\u{feff}\"A [in order, resuming]\",,\r\n,B:,\r\n,,b,1:00\r\n,a,1:00\r\nc,1:00,")
    == ["A/In order, resuming", ".B/Shuffle", "..b//60", ".a//60", "c//60"]
}

test "a comma stays in a name if a space follows it, it's in quotes, or the line isn't a row" {
  hello = each(
    "Hello, Goodbye, The Beatles, 3:27",
    "Hello,\u{a0}Goodbye,\u{a0}The Beatles,\u{a0}3:27",
    "Hello, Goodbye,The Beatles,Magical Mystery Tour,3:27",
    `"Hello, Goodbye",The Beatles,Magical Mystery Tour,3:27`,
    `"Hello, Goodbye", The Beatles, 3:27`,
    `"Hello, Goodbye",The Beatles, 3:27,`,
  )
  expect read(hello) == ["Hello, Goodbye/The Beatles/207"]
  expect read("Trouble Me - 10,000 Maniacs - 3:13") == ["Trouble Me/10,000 Maniacs/193"]
  expect read(`Trouble Me,"10,000 Maniacs",3:13`) == ["Trouble Me/10,000 Maniacs/193"]
  expect read("10,000 Maniacs [pick 1]") == ["10,000 Maniacs/Pick 1"]
}

test "a quote that doesn't enclose a whole column is part of its name" {
  expect read(`Kiss (12" mix),Prince,Parade,7:16`) == [`Kiss (12" mix)/Prince/436`]
  expect read(`"Heroes" (live),David Bowie,Stage,6:19`) == [`"Heroes" (live)/David Bowie/379`]
  expect read(`"Heroes,David Bowie,Stage,6:19`) == [`"Heroes/David Bowie/379`]
  expect read(`"""Heroes""",David Bowie,Stage,6:19`) == [`"Heroes"/David Bowie/379`]
}

type SheetRow =
  | track(before: [Name?], after: [Name?])
  | heading(name: Name, way: Way)
  | notes(cells: [Name?])
  | typed(title: Name)

fn cells_in(names: [Name?]) -> List<Text> {
  names.first_items(3).map(name => name.map(it => spelled(it)) else "")
}

// A row with no length is narrower than the sheet, so it ends with an empty column.
fn SheetRow.cells(self) -> List<Text> {
  match self {
    :track(before, after) => cells_in(before) + ["4:17"] + cells_in(after)
    :heading(name, way) => ["{spelled(name)} [{way.label}]", ""]
    :notes(cells) => cells_in(cells) + ["", ""]
    :typed(title) => ["{spelled(title)} - Band - 4:17", ""]
  }
}

test "a spreadsheet reads the same with tabs as with commas" (
  rows: [(Few, Few, SheetRow)],
  order: NameOrder,
) {
  var tabbed = "", saved = csv.Writer.for_programs(',')
  for (spaces, empty_columns, row) in rows {
    var cells = List.filled(empty_columns, Text("")) + row.cells()
    if empty_columns == 0 { cells[0] = "{" ".repeat(spaces)}{cells[0]}" }
    tabbed.add("{cells.join("\t")}\n")
    saved.write_row(cells)
  }

  expect read(saved.take_text(), order) == read(tabbed, order)
}

test "a name that can't be seen is no name" {
  expect read("\u{200d} 1:00\n\u{200b}:\n\u{200e}\tKiss\tPrince\t3:46")
    == ["Kiss/Prince/226", "skipped 1", "skipped 2"]
}

test "a line that's skipped is shown as it was pasted" {
  expect read_outline("Title,Artist,Time,\n,4:17,").unread.map(line => line.text)
    == ["Title,Artist,Time,", ",4:17,"]
}

test "a numbered listing keeps its titles" {
  dreams = each("2.\tDreams\tFleetwood Mac\t4:17", "2.,Dreams,Fleetwood Mac,4:17")
  expect read(dreams) == ["Dreams/Fleetwood Mac/257"]
  expect read(dreams, :artist_first) == ["Fleetwood Mac/Dreams/257"]
  expect read("6.\tSongbird\t3:20") == ["Songbird//200"]
}

test "a title that only looks like a track number is kept" {
  expect read("22\tTaylor Swift\t3:52") == ["22/Taylor Swift/232"]
  expect read("2.\t\t3:20") == ["2.//200"]
  title = each("1999.", ".", "2..", "2.5", "a.")
  expect read("{title}\tBand\tAlbum\t3:20") == ["{title}/Band/200"]
}

test "a track that really is called 2. comes back from a saved outline" {
  outline = outline_of(:shuffle, [song(0, "2.", each("", "Band", "3."))])
  expect as_outline(read_outline(write_outline(outline)).filings) == outline
}

type TrackNumber = Int where 0 <= it <= 999

test "a row with a track number gives the names that follow it, whatever they are" (
  number: TrackNumber,
  title: Name,
  artist: Name?,
) {
  names = [spelled(title), artist.map(it => spelled(it)) else ""]
  cells = ["{number.zero_pad(each(1, 3))}."].list() + names.list() + ["4:17"]
  var saved = csv.Writer.for_programs(',')
  saved.write_row(cells)
  for row in [cells.join("\t"), saved.take_text()] {
    expect read(row) == ["{names[0]}/{names[1]}/257"]
  }
}

test "a location ends its track's line" {
  text = "All [in order]\n  a - Ann - 1:00  at <A/a.mp3>\n  b - 1:00\n  c - 1:00  at %<c%0C.mp3>\n"
  outline = as_outline(read_outline(text).filings)
  expect outline.tracks_in(0).map(it => Text(it.location else "")) == ["A/a.mp3", "", "c\u{c}.mp3"]
  expect write_outline(outline) == text
}

test "a location isn't dropped or taken for a name if it's wrong, or has no track" {
  line = each(
    "a 1:00  at <#1>",
    "a 1:00  at <>",
    "a 1:00  at <x",
    "a 1:00 at <x>",
    "A:  at <x>",
    "at <x>",
  )
  expect read(line) == ["skipped 1"]
}

test "a title that only looks as if it had a location is kept" {
  expect read("Live  at <Leeds> - The Who - 3:00") == ["Live at <Leeds>/The Who/180"]
}

// With the scraps, these are the bits of text that could mislead the reader of a location.
table Trap    | text: Str {
  mark        | "  at <"
  spaced_mark | " at %<"
  close       | ">"
  tab         | "\t"
  percent     | "%41"
  feed        | "\u{c}"
  next_line   | "\u{85}"
  separator   | "\u{2028}"
  hidden      | "\u{200b}"
}

fn trapped(bits: [(Scrap?, Trap?)]) -> Text {
  bits.map(((scrap, trap)) => "{scrap?.text else ""}{trap?.text else ""}").join("")
}

test "a saved outline comes back with its locations, whatever is in them or in its names" (
  tracks: [([(Scrap?, Trap?)], Name?, [(Scrap?, Trap?)])],
) {
  var contents = List<Filing>()
  for (bits, artist, location) in tracks {
    title = tidy(trapped(bits))
    if title.is_empty() { continue }
    track = Track {
      title,
      artist: artist.map(it => spelled(it)) else "",
      seconds: 60,
      location: read_location(trapped(location)),
    }

    contents += [folder(0, title), Filing { depth: 1, item: :track(track) }]
  }

  outline = outline_of(:in_order, contents)
  expect as_outline(read_outline(write_outline(outline)).filings) == outline
}
