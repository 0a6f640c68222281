import ./dealer { deal }
import ./fixtures { outline_of }
import ./outline_text { read_outline }
import ./queue { Queue }
import ./reasons { describe_step }

// The titles in each of several queues that are heard one after another.
fn queues(text: Str, minutes: Int, count: Int) -> List<Text> {
  crate = Crate(outline_of(:shuffle, read_outline(text).filings))
  var waits = Waits(), heard = List<Text>()
  for seed in 0..count {
    queue = deal(crate, minutes * 60, waits, seed).queue
    waits.hear(queue.keys)
    heard.push(titles(queue))
  }

  heard
}

const album = """
  Album [in order, resuming]
    One [in order]
      a 1:00
      b 1:00
      c 1:00
    Two [in order]
      long 9:00
      d 1:00
      e 1:00
  """

test "a resuming folder goes on through its sides, past what never fits, and starts again" {
  expect queues(album, 2, 4) == ["ab", "cd", "ea", "bc"]
  expect queues(album.replace(", resuming", ""), 2, 2) == ["ab", "ab"]
}

test "a folder that outlasts the remembered queues still gets to its end" {
  tracks = List.filled_by(60, i => "  t{i} 1:00").join("\n")
  expect queues("Long [in order, resuming]\n{tracks}", 1, 62)
    == List.filled_by(62, i => "t{i % 60}")
}

fn titles(queue: Queue) -> Text { queue.tracks.map(track => track.title).join("") }

fn in_order(text: Str) -> Crate { Crate(outline_of(:in_order, read_outline(text).filings)) }

// Each of `heard` is a queue, with a letter for each of its tracks.
fn after_hearing(crate: Crate, heard: [Text]) -> Waits {
  var waits = Waits()
  for letters in heard {
    tracks = crate.outline.tracks_in(0).filter(track => letters.contains(track.title))
    waits.hear(tracks.map(track => track.key()))
  }

  waits
}

const six = "Six [in order, resuming]\na 4:00\nb 4:00\nc 4:00\nd 4:00\ne 4:00\nf 4:00\n"

test "a resuming folder that reaches its end goes on from its top" {
  expect queues(six, 20, 3) == ["abcde", "fabcd", "efabc"]
}

test "a side doesn't start again before its album does" {
  text = album
    .replace("    long 9:00\n", "")
    .replace("Two [in order", each("Two [in order", "Two [in order, resuming"))
  expect queues(text, 4, 3) == ["abcd", "eabc", "deab"]
}

test "a resuming folder finishes its round before the folder above moves on" {
  crate = in_order("{six}\nKiss 4:00")
  expect titles(deal(crate, 20 * 60, Waits(), 0).queue) == "abcde"
  expect titles(deal(crate, 28 * 60, after_hearing(crate, ["abcde"]), 1).queue) == "fabcdeKiss"
}

test "a side that's reached from the album's top plays from its own, and doesn't say it resumed" {
  crate = in_order("Album [in order, resuming]\n One [in order]\n  a 3:00\n  b 1:00\n c 2:00")
  waits = after_hearing(crate, ["b", "a"])
  expect titles(deal(crate, 6 * 60, waits, 0).queue) == "cab"

  dealt = deal(crate, 4 * 60, waits, 0)
  expect titles(dealt.queue) == "cb"
  expect dealt.reasons.flat_map(
    reason => reason.steps[1..].map(step => describe_step(crate.outline, step, is_last: false))
  )
    == [
      "Album resumed at c, number 2 of 2",
      "Album reached One in order, number 1 of 2",
      "One reached b in order, number 2 of 2",
    ]
}

test "a shuffle or a pick inside a resuming folder is part of its round" {
  text = "Album [in order, resuming]\n a 1:00\n Box [{each("shuffle", "alternate", "pick 1")}]\n  Side [in order]\n   b 1:00\n   c 1:00"
  expect queues(text, 2, 3) == ["ab", "ca", "bc"]
}

test "in a shuffle, a resuming folder's chance follows all that it has to give" {
  crate = Crate(outline_of(:shuffle, read_outline("{six}\nx 4:00\ny 4:00").filings))
  waits = after_hearing(crate, ["abcdexy"])
  for seed in 0..20 {
    dealt = deal(crate, 4 * 60, waits, seed)

    // The folder has six to give, and f counts fourfold for having waited.
    expect dealt.reasons[0].chance
      == if titles(dealt.queue) == "f" { 24.0 / 26.0 } else { 1.0 / 26.0 }
  }
}
