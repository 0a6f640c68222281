import ./dealer { deal }
import ./fixtures { outline_of }
import ./outline_text { read_outline }

// The titles in each of several queues that are heard one after another.
fn queues(text: Str, minutes: Int, count: Int) -> List<Text> {
  crate = Crate(outline_of(:shuffle, read_outline(text).filings))
  var waits = Waits(), heard = List<Text>()
  for seed in 0..count {
    queue = deal(crate, minutes * 60, waits, seed).queue
    waits.hear(queue.keys)
    heard.push(queue.tracks.map(track => track.title).join(""))
  }

  heard
}

const album = """
  Album [in order, resuming]
    One [in order]
      a 1:00
      b 1:00
      c 1:00
    Two [in order]
      long 9:00
      d 1:00
      e 1:00
  """

test "a resuming folder goes on through its sides, past what never fits, and starts again" {
  expect queues(album, 2, 4) == ["ab", "cd", "e", "ab"]
  expect queues(album.replace(", resuming", ""), 2, 2) == ["ab", "ab"]
}

test "a folder that outlasts the remembered queues still gets to its end" {
  tracks = List.filled_by(60, i => "  t{i} 1:00").join("\n")
  expect queues("Long [in order, resuming]\n{tracks}", 1, 62)
    == List.filled_by(62, i => "t{i % 60}")
}
