// Lengths of time, as people read and write them.
import ./track { Seconds, Track }

pub fn total_seconds(tracks: [Track]) -> Int { tracks.sum(track => Int(track.seconds)) }

// Reads "3:45" or "1:02:03".
pub fn read_length(text: Str) -> Seconds? {
  parts = text.trim().split(':').list()
  if not 2 <= parts.size <= 3 or parts[0].size > 4 { return none }
  var total = try parts[0].parse_digits(10)
  for part in parts[1..] {
    sixtieths = try part.parse_digits(10)
    if part.size != 2 or sixtieths >= 60 { return none }
    total = total * 60 + sixtieths
  }

  Seconds.of(total)
}

// Writes "3:45" or "1:02:03".
pub fn clock(seconds: Int) -> Text {
  (minutes, rest) = (seconds / 60, (seconds % 60).zero_pad(2))
  if minutes < 60 { return "{minutes}:{rest}" }
  "{minutes / 60}:{(minutes % 60).zero_pad(2)}:{rest}"
}
