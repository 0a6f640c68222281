fn key_of(title: Str, artist: Str, seconds: Seconds = 200) -> TrackKey {
  Track { title, artist, seconds }.key()
}

test "a track is the same however it's typed, and whatever length it's given" {
  key = key_of("Don't Stop", "Beyoncé")
  expect key_of("  DON’T   stop ", "BEYONCE\u{301}") == key
  expect key_of("Don't\u{a0}Stop", "Beyoncé", seconds: 201) == key
}

test "another title or another artist makes another track" {
  expect key_of("Hurt", "Johnny Cash") != key_of("Hurt", "Nine Inch Nails")
  expect key_of("One", "U2") != key_of("Two", "U2")
  expect key_of("a b", "c") != key_of("a", "b c")
  expect key_of("a\tb", "c") != key_of("a", "b\tc")
}
