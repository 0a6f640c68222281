// Small outlines for the tests.
import ./history { Hearing }
import ./outline { Filing, Folder, Outline, RowId, Way }
import ./pieces { Crate }
import ./track { Track, tidy }
import ./waits { Waits }

pub fn song(depth: Size, title: Str, artist: Str = "", minutes: Int = 1) -> Filing {
  Filing { depth, item: :track(Track { title, artist, seconds: minutes * 60 }) }
}

pub fn folder(
  depth: Size,
  name: Str,
  way: Way = :shuffle,
  picks: Int = 2,
  resumes: Bool = false,
) -> Filing {
  Filing { depth, item: :folder(Folder { name, way, picks, resumes }) }
}

pub fn outline_of(way: Way, contents: [Filing]) -> Outline {
  Outline(Folder { name: "Top", way }, contents)
}

// The last row that has this name.
pub fn named(crate: Crate, name: Str) -> RowId? {
  crate.outline.rows.last_where(row => row.item.name() == name)?.id
}

// The rows below the top one, with a dot for each level, as in "Pop .a .b Jazz".
pub fn shape(outline: Outline) -> Text {
  outline.rows[1..].map(row => "{".".repeat(row.depth - 1)}{row.item.name()}").join(" ")
}

// The ids are Pop 1, a 2, Suite 3, b 4, c 5, Empty 6 and d 7.
pub fn small_outline() -> Outline {
  outline_of(:shuffle, [
    folder(0, "Pop"),
    song(1, "a"),
    folder(1, "Suite", :unbroken),
    song(2, "b"),
    song(2, "c"),
    folder(0, "Empty"),
    song(0, "d"),
  ])
}

// Few titles, artists and lengths, so that tracks are often filed twice and works often overlap.
pub type Few = Int where 0 <= it <= 3

pub type Line =
  | track(title: Few, artist: Few, minutes: Few)
  | open(way: Way, picks: Few, resumes: Bool)
  | close

pub fn generated_outline(way: Way, lines: [Line]) -> Outline {
  var contents = List<Filing>(), depth = 0
  for line in lines {
    match line {
      :track(title, artist, minutes) => {
        contents.push(song(depth, "t{title}", "a{artist}", minutes + 1))
      }
      :open(inner, picks, resumes) => {
        contents.push(folder(depth, "f{contents.size}", inner, picks + 1, resumes))
        depth += 1
      }
      :close => depth = max(depth - 1, 0)
    }
  }

  outline_of(way, contents)
}

// The title and artist of each track in each queue.
pub type Heard = List<List<(Few, Few)>>

pub fn generated_waits(heard: Heard) -> Waits {
  var waits = Waits()
  for queue in heard {
    tracks =
      queue.map(((title, artist)) => Track { title: "t{title}", artist: "a{artist}", seconds: 60 })
    waits.hear(Hearing { tracks })
  }

  waits
}

// The bits of text that mean something to the reader of pasted lines.
pub table Scrap | text: Str {
  word          | "é"
  space         | " "
  comma         | ","
  pause         | ", "
  quote         | `"`
  quoted        | `"q", `
  length        | "3:00"
  column        | "3:00, "
  bare_column   | ",3:00,"
  digits        | "22"
  number        | "2."
  dash          | " - "
  bar           | " | "
  semicolon     | ";"
  colon         | ":"
  way           | "[unbroken]"
  bracket       | ")"
}

// Up to three scraps, so that a name is often one alone.
pub type Name = (Scrap, Scrap?, Scrap?)

pub fn spelled(name: Name) -> Text {
  text = tidy("{name.0.text}{name.1?.text else ""}{name.2?.text else ""}")
  if text.is_empty() { "a" } else { text }
}
