import ./fixtures { folder, outline_of, shape }
import ./outline { Filing }
import ./outline_text { read_outline }

test "only the namesakes in the chosen row are retitled, along with their true copies" {
  text = "One [unbroken]\n  a 1:00\n  b 1:00\nTwo [unbroken]\n  a 2:00\n  b 1:00\n  c 1:00\nA 1:00"
  var outline = outline_of(:shuffle, read_outline(text).filings)
  tell_apart(edit outline, 1)
  expect shape(outline) == "One .a (1:00) .b Two .a .b .c A (1:00)"
  expect every_namesake(outline).is_empty()
}

fn every_namesake(outline: Outline) -> List<Track> {
  crate = Crate(outline)
  List.filled_by(outline.rows.size, at => namesakes_in(crate, at)).flatten()
}

test "namesakes that are a second apart can be told apart, and each copy goes with the nearer" {
  text = "One [unbroken]\n  a 1:00\n  b 1:00\nTwo [unbroken]\n  a 1:01\na 0:59\na 1:02\nb 1:09"
  var outline = outline_of(:shuffle, read_outline(text).filings)
  tell_apart(edit outline, 4)
  expect shape(outline) == "One .a .b Two .a (1:01) a a (1:01) b"
}

// There are six recordings, two to a title, and a source may make one a second or two longer.
type Recording = Int where 0 <= it <= 5
type Error = Int where 0 <= it <= 2
type Filed = List<(Recording, Error)> where it.size <= 6

fn filing_of(depth: Size, recording: Int, error: Int) -> Filing {
  title = ["Allegro", "Adagio", "Presto"][recording / 2]
  Filing {
    depth,
    item: :track(Track { title, artist: "M", seconds: 60 * (recording + 1) + error }),
  }
}

fn recording_of(track: Track) -> Int { track.seconds / 60 - 1 }

test "a work's namesakes are told apart, and the copies of a recording stay one track" (
  errors: (Error, Error),
  more: Filed,
  other_work: Filed,
  loose: Filed,
) {
  var movements = Map<Int, Int>()
  (movements[0], movements[1]) = (errors.0, errors.1)
  for (recording, error) in more { movements[recording] = error }

  before = outline_of(
    :shuffle,
    [folder(0, "Sonata", :unbroken)].list()
      + movements.map((recording, error) => filing_of(1, recording, error))
      + [folder(0, "Other", :unbroken)]
      + other_work.map(it => filing_of(1, it.0, it.1))
      + loose.map(it => filing_of(0, it.0, it.1)),
  )

  var after = copy before
  tell_apart(edit after, 1)
  expect Set.of(after.tracks_in(1).map(track => track.key())).size == movements.size
  tracks = after.tracks_in(0)
  for i, track in tracks {
    recording = recording_of(track)
    is_namesake = movements.has(recording) and movements.has(recording ^ 1)
    expect (track != before.tracks_in(0)[i]) == is_namesake
    expect tracks.all(it => recording_of(it) != recording or it.key() == track.key())
  }
}
