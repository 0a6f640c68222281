import random
import ./albums { is_resuming }
import ./dealer { deal }
import ./fixtures { Few, Heard, Line, folder, generated_outline, generated_waits, outline_of, song }
import ./history { Hearing }
import ./listener { Listener, first_trips, titles }
import ./needle { Needle }
import ./outline { Filing, Folder, Outline, Way }
import ./outline_text { read_outline }
import ./reasons { describe_step }
import ./track { Track }

fn queues(text: Str, minutes: Int, count: Int) -> List<Text> {
  first_trips(Crate(outline_of(:shuffle, read_outline(text).filings)), List.filled(count, minutes))
}

const album = """
  Album [in order, resuming]
    One [in order]
      a 1:00
      b 1:00
      c 1:00
    Two [in order]
      long 9:00
      d 1:00
      e 1:00
  """

test "a resuming folder goes on through its sides, past what never fits, and starts again" {
  expect queues(album, 2, 4) == ["ab", "cd", "ea", "bc"]
  expect queues(album.replace(", resuming", ""), 2, 2) == ["ab", "ab"]
}

test "a folder that takes more than 50 queues to play gets to its end, and starts again" {
  tracks = List.filled_by(60, i => "  t{i} 1:00").join("\n")
  expect queues("Long [in order, resuming]\n{tracks}", 1, 62)
    == List.filled_by(62, i => "t{i % 60}")
}

// A resuming folder of "t1 ", "t2 " and so on, each with its length in seconds.
fn numbered(lengths: [Int]) -> Crate {
  Crate(
    Outline(
      Folder { name: "All", way: :in_order, resumes: true },
      List.filled_by(lengths.size, i => {
        Filing {
          depth: 0,
          item: :track(Track { title: "t{i + 1} ", artist: "", seconds: lengths[i] }),
        }
      }),
    )
  )
}

fn count_played(heard: [Text]) -> Int { Set.of(heard.join("").words().list()).size }

test "a short track far down a long folder doesn't make it skip what's before that" {
  set_time_limit(120s)
  crate = numbered(List.filled_by(500, i => if i + 1 == 250 { 60 } else { 240 }))
  heard = first_trips(crate, List.filled(167, 13))
  expect heard[49..51] == ["t148 t149 t150 t250 ", "t151 t152 t153 t250 "]
  expect count_played(heard) == 500
}

test "2,000 tracks of mixed lengths have all played within 250 queues" {
  set_time_limit(240s)
  var rng = random.new(1)
  var lengths = List.filled_by(2000, i => 150 + i * 181 / 2000)
  rng.shuffle(edit lengths)
  expect count_played(first_trips(numbered(lengths), List.filled(250, 45))) == 2000
}

test "however long a folder is and whatever was heard, it begins where it had got to" (seed: Int) {
  set_time_limit(120s)
  var rng = random.new(seed), listener = Listener {}
  size = rng.between(60, 150)
  lengths = List.filled_by(size, _ => rng.between(60, 300))
  crate = numbered(lengths)
  var needle = Needle { lengths }
  for day in 0..2 * size {
    if day % 100 == 0 {
      for _ in 0..rng.below(60) {
        tracks: List<Track> = [Track { title: "Other", artist: "", seconds: 60 }]
        listener.remember(crate, Hearing { tracks })
      }
    }

    minutes = rng.between(5, 8)
    heard = titles(listener.hear(crate, minutes)).words().filter_map(it => it[1..].to_int())
    rooms = List.filled_by(heard.size, i => minutes * 60 - heard[..i].sum(it => lengths[it - 1]))
    expect heard == needle.play(none, rooms).map(it => it + 1)
  }
}

// This needs no needle. Each queue moves an album on, and a track is only skipped just after it has
// played, so none waits for as many queues as two rounds have tracks.
test "whatever the lengths of the tracks and the trips, every track keeps coming round" (
  seed: Int,
) {
  set_time_limit(120s)
  var rng = random.new(seed)
  size = rng.between(2, 12)
  crate = numbered(List.filled_by(size, _ => rng.between(30, 300)))
  longest_trip = rng.between(5, 40)
  heard = first_trips(crate, List.filled_by(80, _ => rng.between(5, longest_trip)))
  for from in 0..=heard.size - 2 * size {
    expect count_played(heard[from..from + 2 * size]) == size
  }
}

fn in_order(text: Str) -> Crate { Crate(outline_of(:in_order, read_outline(text).filings)) }

// Each of `heard` is a queue, with a letter for each of its tracks.
fn after_hearing(crate: Crate, heard: [Text]) -> Listener {
  var listener = Listener {}
  for letters in heard {
    tracks = crate.outline.tracks_in(0).filter(track => letters.contains(track.title))
    listener.remember(crate, Hearing { tracks })
  }

  listener
}

const six = "Six [in order, resuming]\na 4:00\nb 4:00\nc 4:00\nd 4:00\ne 4:00\nf 4:00\n"

test "a resuming folder that reaches its end goes on from its top" {
  expect queues(six, 20, 3) == ["abcde", "fabcd", "efabc"]
}

test "of the tracks that were last heard in one queue, the first has waited longest" {
  expect first_trips(in_order(six), [20, 12, 12, 12, 12]) == ["abcde", "fab", "cde", "fab", "cde"]
}

// The slow model restates which track has waited longest. This says what that rule is for.
test "however an album is cut into sides and trips, each queue goes on where the last one ended" (
  seed: Int,
) {
  var rng = random.new(seed), contents = [folder(0, "Album", :in_order, resumes: true)].list()
  var depth = 1
  size = rng.between(2, 12)
  for i in 0..size {
    depth = rng.between(1, depth)
    if rng.chance(0.4) {
      contents.push(folder(depth, "Side", :in_order, resumes: rng.chance(0.5)))
      depth += 1
    }

    contents.push(song(depth, "{i} "))
  }

  // Trips that hold the whole album are in needle.tests.
  lengths = List.filled_by(12, _ => rng.between(1, size - 1))
  expect first_trips(Crate(outline_of(:in_order, contents)), lengths).join("")
    == List.filled_by(lengths.sum(), i => "{i % size} ").join("")
}

test "a folder that was all heard in one queue begins at its top" {
  expect first_trips(in_order(six), [8, 24, 24]) == ["ab", "cdefab", "abcdef"]
}

test "a track that's passed over later in a queue keeps its claim" {
  expect first_trips(in_order(six.replace("c 4:00", "c 6:00")), [12, 14]) == ["abd", "cde"]
}

test "a trip doesn't hold a whole round if the rest of the album had only filled trips" {
  crate = in_order("Three [in order, resuming]\na 1:00\nb 4:00\nc 3:00")
  expect first_trips(crate, [4, 5, 4, 4]) == ["ac", "ba", "b", "ca"]
}

test "a folder doesn't stop at what a resuming album inside it began after" {
  crate = in_order("News 6:00\n{six.replace("a 4:00", "a 10:00")}")
  dealt = deal(crate, 14 * 60, after_hearing(crate, ["a"]).waits(), 0)
  expect titles(dealt) == "Newsbc" and dealt.hearing.notes.is_empty()
}

// The news leaves ten minutes of thirty, so the work that's put between b and c never gets room.
fn news_and_album(between: Str) -> Crate {
  after = "\n c 5:00\n d 5:00\n e 5:00\n f 5:00"
  in_order("News 20:00\nAlbum [in order, resuming]\n a 5:00\n b 5:00\n{between}{after}")
}

const work = " W [unbroken]\n  W1 12:30\n  W2 12:30"

fn after_news(crate: Crate, lengths: [Int]) -> List<Text> {
  first_trips(crate, lengths)
    .map(queue => Text(queue.strip_prefix("News") else panic("it comes first")))
}

test "a work that never gets room doesn't keep its album from going round" {
  crate = news_and_album(each(work, "{work}\n{work.replace("W", "X")}"))
  expect after_news(crate, List.filled(6, 30)) == ["ab", "cd", "ef", "ab", "cd", "ef"]
}

test "a work that was passed over comes up again with the next round" {
  expect after_news(news_and_album(work), [30, 30, 30, 30, 45, 30])
    == ["ab", "cd", "ef", "ab", "W1W2", "cd"]
}

test "what a pick didn't choose doesn't keep its album from going round" {
  eight = List.filled_by(8, i => "  {i} 4:00\n").join("")
  crate = in_order(six.replace("c 4:00", "P [pick 1]\n{eight}c 4:00").replace("\n", "\n "))
  heard = first_trips(crate, List.filled(5, 12))
  expect heard.map(queue => queue.chars.map(c => if c.is_digit() { "?" } else { "{c}" }).join(""))
    == ["ab?", "cde", "fab", "?cd", "efa"]
}

test "what never gets room doesn't hold up its album from inside a folder of any way" {
  way = each("in order", "shuffle", "alternate", "pick 1")
  crate = news_and_album(" Box [{way}]\n  long 25:00")
  expect after_news(crate, List.filled(6, 30)) == ["ab", "cd", "ef", "ab", "cd", "ef"]
}

test "a track that fits, but is always put second, doesn't keep its album from going round" {
  crate = news_and_album(" Box [alternate]\n  x 10:00\n  y 10:00")
  expect after_news(crate, List.filled(6, 30)) == ["ab", "x", "x", "cd", "ef", "ab"]
}

test "a shuffle in an album is still played out before the album goes on" {
  crate = news_and_album(" Box [shuffle]\n  x 10:00\n  y 10:00\n  z 10:00")
  heard = after_news(crate, List.filled(12, 30))
  before_cd = heard[..heard.find("cd") else panic("the album goes on")]
  expect Set.of(before_cd).into_list().sorted() == ["ab", "x", "y", "z"]
}

test "a side keeps its own place while a pick chooses another" {
  side = "One [in order]\n   a 1:00\n   b 1:00\n   c 1:00\n   d 1:00"
  crate = in_order("All [in order, resuming]\n P [pick 1]\n  {side}\n  x 1:00")
  heard = first_trips(crate, List.filled(20, 1)).join("")
  expect heard.contains("x") and heard.replace("x", "").starts_with("abcdab")
}

test "a side that has come to a work with no room can still be picked" {
  side = "One [in order]\n   p 5:00\n   long 25:00"
  crate = in_order("News 20:00\nAll [in order, resuming]\n P [pick 1]\n  {side}\n  x 5:00\n z 5:00")
  expect after_news(crate, List.filled(20, 30))[10..].has("pz")
}

// The work fits until the first pop song has played. The outer folder always begins for one of
// those, since they're the first that have never been heard.
test "an album that alternates with something long goes round by itself" {
  pop = List.filled_by(40, i => "   -{i}- 10:00\n").join("")
  names = each(["a", "W", "b", "c"], ["a", "b", "c", "W"])
  record = names.map(it => "   {it} {if it == "W" { 25 } else { 10 }}:00\n").join("")
  crate = in_order(
    "All [in order, resuming]\n Mix [alternate]\n  Pop [in order]\n{pop}  Album [in order]\n{record}"
  )

  letters = first_trips(crate, List.filled(12, 30)).join("").chars.filter(c => c is 'a'..='z')
  expect letters.map(c => "{c}").join("").starts_with("abcabcabc")
}

test "a side keeps its place if a pick comes up when there's no room for any of it" {
  side = "One [in order]\n   a 5:00\n   b 5:00\n   c 5:00"
  crate = in_order("All [in order, resuming]\n P [pick 1]\n  {side}\n  x 1:00")
  var listener = after_hearing(crate, ["a", "x"])
  expect listener.trips(crate, [1, 5]) == ["x", "b"]
}

test "a turn that's missed in one folder isn't missed where else the track is filed" {
  best = "Best [in order, resuming]\n P [pick 1]\n  x 4:00\n  a 9:00\n"
  expect first_trips(in_order("{best}\n{six}"), [4, 8]) == ["x", "xa"]
}

// An album with folders of every way inside it, to follow Ann's news. Its short tracks always have
// room to open it. The others never have, or only have if they aren't held back for being Ann's.
fn drawn_album(seed: Int) -> Outline {
  var rng = random.new(seed), depth = 1
  var contents = [song(0, "News", "Ann", 20), folder(0, "Album", :in_order, resumes: true)].list()
  for i in 0..rng.between(4, 12) {
    if rng.chance(0.4) { depth = rng.between(1, depth) }
    while rng.chance(0.3) {
      way = [Way.in_order, :in_order, :shuffle, :alternate, :pick][rng.below(5)]
      contents.push(folder(depth, "F{contents.size}", way, rng.between(1, 2), rng.chance(0.5)))
      depth += 1
    }

    contents.push(match rng.below(5) {
      0 => song(depth, "long {i};", minutes: 25)
      1 => song(depth, "late {i};", "Ann", 8)
      else => song(depth, "short {i};", minutes: 5)
    })
  }

  outline_of(:in_order, contents)
}

// An Alternate folder always starts with its first child, so there may never be room for the rest.
// And a Pick folder may never choose a side whose next track is held back for its artist.
fn may_never_be_reached(outline: Outline, at: Size) -> Bool {
  above = outline.folders_above(at).map(it => (it, outline.rows[it].folder()?.way))
  above.any(it => it.1 == :alternate) or above.any(((side, way)) => {
    way == :in_order
      and outline.tracks_in(side).any(track => track.artist == "Ann")
      and above.any(it => it.0 < side and it.1 == :pick)
  })
}

// The seeds are fixed, since luck alone could keep a pick from choosing a track.
test "whatever never gets room, each track that has room keeps coming round" {
  set_time_limit(120s)
  outline = drawn_album(each(0..150))
  lately = first_trips(Crate(outline), List.filled(160, 30))[60..].join("")
  for at, row in outline.rows {
    if row.item.name().starts_with("short") and not may_never_be_reached(outline, at) {
      expect lately.contains(row.item.name())
    }
  }
}

test "of the tracks that have never had a turn, the topmost comes first" {
  crate = in_order(six)
  waits = after_hearing(crate, List.filled(each(1, 49, 200), Text("f")) + ["ac"]).waits()
  expect titles(deal(crate, 4 * 60, waits, 0)) == "b"
}

test "an album keeps its place and its missed turns through any number of other queues" {
  crate = news_and_album(work)
  var listener = Listener {}
  for letters in ["ab", "cd", "ef", "ab", "cd", "ef"] {
    expect listener.trips(crate, [30]) == ["News{letters}"]
    expect listener.trips(crate, List.filled(60, 20)).all(it => it == "News")
  }
}

test "a side doesn't start again before its album does" {
  text = album
    .replace("    long 9:00\n", "")
    .replace("Two [in order", each("Two [in order", "Two [in order, resuming"))
  expect queues(text, 4, 3) == ["abcd", "eabc", "deab"]
}

test "a resuming folder finishes its round before the folder above moves on" {
  crate = in_order("{six}\nKiss 4:00")
  expect titles(deal(crate, 20 * 60, Waits(), 0)) == "abcde"
  expect titles(deal(crate, 28 * 60, after_hearing(crate, ["abcde"]).waits(), 1)) == "fabcdeKiss"
}

test "a side that's reached from the album's top plays from its own, and doesn't say it resumed" {
  crate = in_order("Album [in order, resuming]\n One [in order]\n  a 3:00\n  b 1:00\n c 2:00")
  waits = after_hearing(crate, ["b", "a"]).waits()
  expect titles(deal(crate, 6 * 60, waits, 0)) == "cab"

  dealt = deal(crate, 4 * 60, waits, 0)
  expect titles(dealt) == "cb"
  expect dealt.reasons.flat_map(
    reason => reason.steps[1..].map(step => describe_step(crate.outline, step, is_last: false))
  )
    == [
      "Album resumed at c, number 2 of 2",
      "Album reached One in order, number 1 of 2",
      "One reached b in order, number 2 of 2",
    ]
}

test "a shuffle or a pick inside a resuming folder is part of its round" {
  text = "Album [in order, resuming]\n a 1:00\n Box [{each("shuffle", "alternate", "pick 1")}]\n  Side [in order]\n   b 1:00\n   c 1:00"
  expect queues(text, 2, 3) == ["ab", "ca", "bc"]
}

test "in a shuffle, a resuming folder's chance follows all that it has to give" {
  crate = Crate(outline_of(:shuffle, read_outline("{six}\nx 4:00\ny 4:00").filings))
  waits = after_hearing(crate, ["abcdexy"]).waits()
  for seed in 0..20 {
    dealt = deal(crate, 4 * 60, waits, seed)

    // The folder has six to give, and f counts fourfold for having waited.
    expect dealt.reasons[0].chance == if titles(dealt) == "f" { 24.0 / 26.0 } else { 1.0 / 26.0 }
  }
}

// The pieces in a row, in the order in which its folders come to them if all play in order. Each is
// marked true if it's come to on the way from where a resuming folder began to its end.
fn running_order(crate: Crate, places: [Place?], at: Size) -> List<(Size, Bool)> {
  outline = crate.outline
  if crate.slots[at] is not :folder {
    return if crate.slots[at] is :piece(_) { [(at, false)] } else { [] }
  }

  if outline.rows[at].folder()?.resumes != true {
    return outline.children_of(at).flat_map(child => running_order(crate, places, child))
  }

  pieces = crate.slots[at..outline.end_of(at)].filter_map(slot => if slot is :piece(it) {
    it.at
  } else {
    none
  })

  ahead = pieces.filter(piece => outline.folders_above(piece)
    .all(above => { above < at or piece >= (places[above]?.child_at else 0) }))

  ahead.map(piece => (piece, true)) + pieces.map(piece => (piece, false))
}

test "folders in order play one round, and only say they resumed where they did" (
  lines: [Line],
  fives: Few,
  heard: Heard,
) {
  ordered = lines.map(line => {
    if line is :open(way, picks, resumes) and way != :unbroken {
      Line.open(:in_order, picks, resumes)
    } else {
      line
    }
  })

  outer: List<Line> = [:open(:in_order, 0, each(false, true))]
  crate = Crate(generated_outline(:in_order, outer + ordered))
  (limit, waits) = ((fives + 1) * 5 * 60, generated_waits(heard))
  var expected = List<(Size, Bool)>(), keys = List<Text>(), seconds = 0
  places = resume_places(crate, limit, waits)
  for (at, is_ahead) in running_order(crate, places, 0) {
    piece = crate.piece_at(at)
    if seconds + piece.seconds <= limit and not piece.keys.any(key => keys.has(key)) {
      expected.push((at, is_ahead))
      keys.extend(piece.keys)
      seconds += piece.seconds
    }
  }

  dealt = deal(crate, limit, waits, 0)
  expect dealt.queue.pieces.map(piece => piece.at) == expected.map(it => it.0)

  var begun = Set<Size>()
  for i, reason in dealt.reasons {
    for step in reason.steps {
      children = crate.outline.children_of(step.folder_at)
      number = 1 + children.count(child => child < step.child_at)
      is_start = expected[i].1
        and is_resuming(crate.outline, step.folder_at)
        and places[step.folder_at]?.child_at == step.child_at
      has_resumed = is_start and number > 1 and not begun.has(step.folder_at)
      expect step.choice
        == if has_resumed {
          :resumed(number, children.size)
        } else {
          :in_order(number, children.size)
        }

      begun.add(step.folder_at)
    }
  }
}
