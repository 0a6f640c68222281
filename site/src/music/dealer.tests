import codec
import json
import sha256
import ./fixtures { Heard, Line, folder, generated_outline, generated_waits, outline_of, song }
import ./outline { Filing, Outline, Way }
import ./trees { after_the_news, drawn_commutes }

fn titles(outline: Outline, minutes: Int, seed: Int) -> Text {
  deal(Crate(outline), minutes * 60, Waits(), seed).queue.tracks.map(track => track.title).join("")
}

// Every queue that 200 seeds deal, in alphabetical order.
fn outcomes(way: Way, contents: [Filing], minutes: Int = 60) -> List<Text> {
  outline = outline_of(way, contents)
  Set.of(List.filled_by(200, seed => titles(outline, minutes, seed))).into_list().sorted()
}

// A folder that has a one-minute track for each letter.
fn letters(way: Way, names: Str, picks: Int = 2) -> List<Filing> {
  var contents: List<Filing> = [folder(0, names, way, picks)]
  for letter in names.chars { contents.push(song(1, "{letter}")) }
  contents
}

test "in order plays each child through, and passes over what doesn't fit" {
  expect outcomes(:in_order, letters(:shuffle, "ab") + [song(0, "c")]) == ["abc", "bac"]
  contents = [song(0, "a"), song(0, "b", minutes: 3), song(0, "c"), song(0, "d"), song(0, "e")]
  expect outcomes(:in_order, contents, minutes: 3) == ["acd"]
}

test "a shuffle can fall inside a folder that's in order, but not inside a work" {
  expect outcomes(:shuffle, letters(:in_order, "ab") + [song(0, "x")]) == ["abx", "axb", "xab"]
  expect outcomes(:shuffle, letters(:unbroken, "ab") + [song(0, "x")]) == ["abx", "xab"]
}

test "alternating takes a track or a work from each child, and goes on when one runs out" {
  contents = letters(:in_order, "abcd") + letters(:unbroken, "mn") + letters(:in_order, "xy")
  expect outcomes(:alternate, contents) == ["amnxbycd"]
}

test "a pick takes that many children, and plays all of each" {
  expect outcomes(:in_order, letters(:pick, "abc")) == ["ab", "ac", "ba", "bc", "ca", "cb"]
  expect outcomes(:in_order, letters(:pick, "ab", picks: 9)) == ["ab", "ba"]
  albums = [folder(0, "P", :pick, 1)].list()
    + (letters(:in_order, "abc") + letters(:in_order, "xy")).map(it => Filing {
      ..it,
      depth: it.depth + 1,
    })

  expect outcomes(:in_order, albums) == ["abc", "xy"]
}

test "a pick isn't spent on a track that's too long or has played" {
  contents = [song(0, "a")].list() + letters(:pick, "ab", picks: 1) + [song(1, "c", minutes: 9)]
  expect outcomes(:in_order, contents, minutes: 5) == ["ab"]
}

// Each level halves the share of the next, until it's too small for a float.
test "the only track that spacing allows is drawn, however small its share" {
  var contents: List<Filing> = [song(0, "first", "Ann")]
  for depth in 0..1100 {
    contents += [folder(depth, "P", :pick, 1), song(depth + 1, "t{depth}", "Ann")]
  }

  contents.push(song(1100, "last", "Bo"))
  expect titles(outline_of(:in_order, contents), 60, 0) == "firstlast"
}

test "a work that doesn't fit is left out, and not cut short" {
  expect outcomes(:in_order, letters(:unbroken, "abc") + [song(0, "x")], minutes: 2) == ["x"]
  expect outcomes(:in_order, letters(:unbroken, "abc") + [song(0, "x")], minutes: 3) == ["abc"]
}

test "an empty outline, or no time, deals an empty queue" {
  expect outcomes(each(Way.all), []) == [""]
  expect outcomes(:shuffle, [song(0, "a")], minutes: 0) == [""]
}

test "in a shuffle, a folder's chance follows how much it has to give" {
  crate = Crate(outline_of(:shuffle, letters(:in_order, "abc") + letters(:pick, "wxyz", picks: 1)))
  for seed in 0..20 {
    dealt = deal(crate, 60, Waits(), seed)
    expect dealt.reasons[0].drawn_among == 5
    expect dealt.reasons[0].chance == if dealt.queue.tracks[0].title == "a" { 0.75 } else { 0.0625 }
  }
}

test "an artist rests for three tracks if anyone else can play, even from another folder" {
  contents = [
    folder(0, "One"),
    song(1, "a", "Ann"),
    song(1, "x"),
    folder(0, "Two"),
    song(1, "b", "ANN"),
    song(1, "y"),
    song(1, "z"),
  ]
  queues = outcomes(:shuffle, contents)
  expect queues.all(queue => queue.size == 5)
  for queue in queues.filter(it => it[0] is 'a' | 'b') { expect queue[4] is 'a' | 'b' }
}

test "with too few artists the gap is as long as it can be, and order comes before spacing" {
  contents = [song(0, "a", "Ann"), song(0, "b", "Ann"), song(0, "x", "Bo")]
  expect outcomes(:shuffle, contents) == ["axb", "bxa", "xab", "xba"]
  expect outcomes(:in_order, contents) == ["abx"]
}

test "a reason says who was held back, and when an artist had to come round early" {
  contents = [song(0, "a", "Ann"), folder(0, "Rest"), song(1, "b", "Ann"), song(1, "x", "Bo")]
  reasons = deal(Crate(outline_of(:in_order, contents)), 600, Waits(), 1).reasons
  expect reasons.map(reason => (reason.artist_gap, reason.held_back.join("")))
    == [(3, ""), (3, "Ann"), (1, "")]
}

test "a track that two queues left out is nine times as likely as one from the last" {
  crate = Crate(outline_of(:shuffle, [song(0, "a"), song(0, "b")]))
  var waits = Waits()
  for _ in 0..2 { waits.hear(Hearing { tracks: crate.piece_at(1).tracks }) }
  deals = List.filled_by(1000, seed => deal(crate, 60, waits, seed))
  wins = deals.filter(dealt => dealt.queue.tracks[0].title == "b")
  expect 870 <= wins.size <= 930
  expect wins[0].reasons[0].chance == 0.9
  expect wins[0].reasons[0].wait == Wait { queues: 2, was_heard: false }
}

type Minutes = Int where 0 <= it <= 30

// This checks the three rules by name and artist, with none of the dealer's helpers.
test "any outline's queue keeps the rules" (way: Way, lines: [Line], minutes: Minutes, seed: u8) {
  outline = generated_outline(way, lines)
  tracks = deal(Crate(outline), minutes * 60, Waits(), seed).queue.tracks
  names = tracks.map(track => "<{track.title}{track.artist}>")
  expect tracks.sum(track => Int(track.seconds)) <= minutes * 60
  expect Set.of(names).size == names.size
  for at, row in outline.rows {
    if not row.is_work() { continue }
    var work = List<Text>()
    for inner in outline.rows[at + 1..] {
      if inner.depth <= row.depth { break }
      if inner.item is :track(track) { work.push("<{track.title}{track.artist}>") }
    }

    expect not work.any(name => names.has(name)) or names.join("").contains(work.join(""))
  }
}

test "a nested outline's queue keeps the rules, however its copies are spelled" (seed: Int) {
  for commute in drawn_commutes(seed, 9) {
    queue = deal(Crate(commute.top.outline()), commute.limit, Waits(commute.earlier), seed).queue
    expect commute.top.allows(queue.tracks, commute.limit)
    entries = commute.top.entries()
    for piece in queue.pieces {
      expect entries.first_where(entry => entry.id == piece.at)?.tracks() == piece.tracks
    }
  }
}

// Whether a folder above the row has spent all its picks on other children.
fn is_unpicked(outline: Outline, queue: Queue, at: Size) -> Bool {
  outline.folders_above(at).any(above => {
    picker = outline.rows[above].folder() else panic("only a folder holds a row")
    picked = outline.children_of(above).filter(child => {
      queue.pieces.any(piece => child <= piece.at < outline.end_of(child))
    })

    picker.way == :pick
      and picked.size == picker.picks
      and not picked.any(child => child <= at < outline.end_of(child))
  })
}

test "whatever was heard, only a pick leaves out a piece that would have fit" (
  lines: [Line],
  minutes: Minutes,
  heard: Heard,
  seed: u8,
) {
  in_a_round: List<Line> = if each(false, true) { [:open(:in_order, 0, true)] } else { [] }
  crate = Crate(generated_outline(each(Way.all), in_a_round + lines.list()))
  queue = deal(crate, minutes * 60, generated_waits(heard), seed).queue
  for at, slot in crate.slots {
    if slot is :piece(piece) and queue.accepts(piece) {
      expect is_unpicked(crate.outline, queue, at)
    }
  }
}

test "locations never affect which queue is dealt" (seed: Int) {
  for commute in drawn_commutes(seed, 3) {
    (waits, located) = (Waits(commute.earlier), commute.top.located(seed))
    plain = deal(Crate(commute.top.outline()), commute.limit, waits, seed)
    dealt = deal(Crate(located.outline()), commute.limit, waits, seed)
    expect dealt.queue.pieces.map(it => it.at) == plain.queue.pieces.map(it => it.at)
    expect dealt.hearing == plain.hearing
  }
}

// Only a change to the rules may change the digest.
test "with nothing asked for, these queues and their notes stay as they are" {
  set_time_limit(120s)
  var record = ""
  for commute in drawn_commutes(1, 90) {
    for top in [commute.top, after_the_news(commute.top)] {
      crate = Crate(top.outline())
      var waits = Waits(commute.earlier)
      for seed in 0..4 {
        dealt = deal(crate, commute.limit, waits, seed)
        record.add(dealt.queue.pieces.map(piece => "{piece.at} ").join(""))
        record.add(json.encode(dealt.hearing.notes))
        waits.hear(dealt.hearing)
      }
    }
  }

  expect codec.hex(sha256.sha256(record))[..16] == "9410ef2f6bae9023"
}
