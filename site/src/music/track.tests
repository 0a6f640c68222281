import random { Rng }

fn key_of(title: Str, artist: Str, seconds: Seconds = 200) -> TrackKey {
  Track { title, artist, seconds }.key()
}

test "a track is the same however it's typed, and whatever length it's given" {
  key = key_of("Don't Stop", "Beyoncé")
  expect key_of("  DON’T   stop ", "BEYONCE\u{301}") == key
  expect key_of("Don't\u{a0}Stop", "Beyoncé", seconds: 201) == key
}

test "another title or another artist makes another track" {
  expect key_of("Hurt", "Johnny Cash") != key_of("Hurt", "Nine Inch Nails")
  expect key_of("One", "U2") != key_of("Two", "U2")
  expect key_of("a b", "c") != key_of("a", "b c")
  expect key_of("a\tb", "c") != key_of("a", "b\tc")
}

test "an apostrophe may curl either way, as a word processor's does before a word" {
  expect key_of("Rock ‘n’ Roll", "") == key_of("Rock 'n' Roll", "")
  expect key_of("‘Round Midnight", "") == key_of("’Round Midnight", "")
}

test "names that differ by only an accent, a mark or a letter of another script stay apart" {
  titles = ["Resume", "Résumé", "Resume?", "Re sume", "Resume (live)", "春", "秋", "Весна", "Осень"]
  expect Set.of(titles.map(title => key_of(title, ""))).size == titles.size
}

// Each has a keyboard's mark, and then the ways in which it's set in print.
const marks: List<List<Text>> = [
  ["'", "‘", "’", "‚", "‛", "ʼ"],
  [`"`, "“", "”", "„", "\u{201f}"],
  ["-", "\u{2010}", "\u{2011}", "‒", "–", "—", "―", "−"],
  ["...", "…"],
  ["é", "e\u{301}"],
  ["k"],
]

const invisibles: List<Text> = [
  "",
  "",
  "\u{ad}",
  "\u{200b}",
  "\u{200e}",
  "\u{202a}",
  "\u{2060}",
  "\u{fe0f}",
]

type Mark = Int where 0 <= it <= 5
type Marks = List<Mark> where it.size <= 3

fn printed(name: [Mark], edit rng: Rng) -> Text {
  var text = ""
  for mark in name {
    hidden = invisibles[rng.below(invisibles.size)]
    text.add("{hidden} {marks[mark][rng.below(marks[mark].size)]}{hidden} ")
  }

  text
}

test "two names match just when they have the same marks, however those are set" (
  one: Marks,
  other: Marks,
  seed: Int,
) {
  var rng = random.new(seed)
  key = name_key(printed(one, edit rng))
  expect name_key(printed(one, edit rng)) == key
  expect (name_key(printed(other, edit rng)) == key) == (other == one)
}

test "a location is one line that isn't a comment, and only loses the spaces at its ends" {
  expect read_location(" \tBjörk\\a  #1\t.ogg\u{a0}") == "Björk\\a  #1\t.ogg"
  expect read_location(each("", " ", "#a", " #a", "a\nb", "a\rb")) is none
}
