fn key_of(title: Str, artist: Str, seconds: Seconds = 200) -> TrackKey {
  Track { title, artist, seconds }.key()
}

test "a track is the same however it's typed, and whatever length it's given" {
  key = key_of("Don't Stop", "Beyoncé")
  expect key_of("  DON’T   stop ", "BEYONCE\u{301}") == key
  expect key_of("Don't\u{a0}Stop", "Beyoncé", seconds: 201) == key
}

test "another title or another artist makes another track" {
  expect key_of("Hurt", "Johnny Cash") != key_of("Hurt", "Nine Inch Nails")
  expect key_of("One", "U2") != key_of("Two", "U2")
  expect key_of("a b", "c") != key_of("a", "b c")
  expect key_of("a\tb", "c") != key_of("a", "b\tc")
}

test "an apostrophe may curl either way, as a word processor's does before a word" {
  expect key_of("Rock ‘n’ Roll", "") == key_of("Rock 'n' Roll", "")
  expect key_of("‘Round Midnight", "") == key_of("’Round Midnight", "")
}

test "names that differ by only an accent, a mark or a letter of another script stay apart" {
  titles = ["Resume", "Résumé", "Resume?", "Re sume", "Resume (live)", "春", "秋", "Весна", "Осень"]
  expect Set.of(titles.map(title => key_of(title, ""))).size == titles.size
}
