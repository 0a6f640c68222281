import ./dealer { deal }
import ./fixtures { named, outline_of }
import ./history { Hearing }
import ./listener { Listener, titles }
import ./outline { Way }
import ./outline_text { read_outline }
import ./reasons { describe_draw, in_short }
import ./waits { Waits }

fn crate_of(way: Way, text: Str) -> Crate { Crate(outline_of(way, read_outline(text).filings)) }

// Every queue that 60 seeds deal, in alphabetical order.
fn outcomes(crate: Crate, minutes: Int, name: Str) -> List<Text> {
  queues = List.filled_by(60, seed => {
    titles(deal(crate, minutes * 60, Waits(), seed, asked: named(crate, name)))
  })

  Set.of(queues).into_list().sorted()
}

const six = "a 4:00\nb 4:00\nc 4:00\nd 4:00\ne 4:00\nf 4:00"

test "a folder in order begins where it would have, and passes over what was asked for" {
  crate = crate_of(:in_order, six)
  expect outcomes(crate, 12, "e") == ["eab"] and outcomes(crate, 12, "b") == ["bac"]
  expect outcomes(crate, 24, "e") == ["eabcdf"] and outcomes(crate, 4, "e") == ["e"]
}

test "in an Alternate folder it takes its child's turn, however deep it is" {
  sides = "One [in order]\n a 4:00\n b 4:00\n c 4:00\nTwo [in order]\n d 4:00\n e 4:00\n f 4:00"
  crate = crate_of(:alternate, sides)
  expect outcomes(crate, 16, "b") == ["bdae"] and outcomes(crate, 16, "f") == ["fadb"]
  inside = crate_of(:in_order, "x 4:00\nMix [alternate]\n {sides.replace("\n", "\n ")}")
  expect outcomes(inside, 16, "b") == ["bxda"]
}

test "in a Pick folder its child is one of the picks" {
  expect outcomes(crate_of(:pick, "a 1:00\nb 1:00\nc 1:00"), 9, "c") == ["ca", "cb"]
  albums = "P [pick 1]\n One [in order]\n  a 1:00\n  b 1:00\n x 1:00\nz 1:00"
  expect outcomes(crate_of(:in_order, albums), 9, "b") == ["baz"]
}

test "artists are spaced from it, and no other filing of it plays" {
  songs = "k - Prince - 1:00\np - Prince - 1:00\nx 1:00\nx 1:00\nk - PRINCE - 1:00"
  expect outcomes(crate_of(:shuffle, songs), 9, "k") == ["kxp"]
}

const suite = "a 1:00\nSuite [unbroken]\n m 2:00\n Inner [shuffle]\n  n 2:00\n"

test "a movement brings its whole work, and so does a loose copy of it" {
  crate = crate_of(:in_order, "{suite}{each("", "n 2:00")}")
  expect outcomes(crate, 9, each("m", "n")) == ["mna"]
}

test "of two filings of a work, a movement brings its own" {
  crate = crate_of(:in_order, "{suite}{suite}")
  expect opener_for(crate, 600, named(crate, "n")) == Opener { asked_at: 10, piece_at: 7 }
}

test "nothing opens the queue for what's too long or can't play, or for a folder or a lost row" {
  expect outcomes(crate_of(:in_order, suite), 3, "n") == ["a"]
  expect outcomes(crate_of(:in_order, "a 1:00\nb 1:00\nb 9:00"), 3, "b") == ["ab"]
  overlapping = "{suite}Other [unbroken]\n n 2:00\n o 2:00"
  expect outcomes(crate_of(:in_order, overlapping), 60, "n") == ["a"]
  expect outcomes(crate_of(:in_order, suite), 9, "Suite") == ["amn"]
  expect opener_for(crate_of(:in_order, suite), 600, 99) is none
}

test "its reason says that it was asked for, however lately it was heard" {
  crate = crate_of(:in_order, suite)
  var waits = Waits()
  waits.hear(Hearing { tracks: crate.piece_at(1).tracks })
  (name, words) = each(
    ("a", "You asked for it · also in the last queue"),
    ("n", "You asked for n, which is part of it · left out of the last queue"),
  )

  reason = deal(crate, 600, waits, 0, asked: named(crate, name)).reasons[0]
  expect in_short(crate.outline, reason) == words
  expect describe_draw(reason) == ["It opens the queue without a draw"]
}

// The queues that are heard of a resuming album. Each trip has its minutes, and a name to ask for.
fn album_trips(text: Str, asked: [(Int, Text)]) -> List<Text> {
  crate = crate_of(:in_order, "Album [in order, resuming]\n {text.replace("\n", "\n ")}")
  var listener = Listener {}
  asked.map(((minutes, name)) => titles(listener.hear(crate, minutes, named(crate, name))))
}

test "a request keeps its place in an album, and nothing is passed over on the way to it" {
  expect album_trips(six, [(12, ""), (12, "a"), (12, "")]) == ["abc", "ade", "fab"]
  expect album_trips(six, [(12, "e"), (16, "")]) == ["eab", "cdef"]
  expect album_trips(six, [(12, ""), (4, "f"), (8, "")]) == ["abc", "f", "de"]
}

test "what has no room on the way to the folder's own first entry has had its turn, as usual" {
  long = six.replace("a 4:00", "a 8:00").replace("e 4:00", "e 8:00")
  expect album_trips(long, [(12, "e"), (8, "")]) == ["eb", "cd"]
}

test "what a folder began for keeps its claim if a request takes or jumps its turn" {
  mix = "Mix [alternate]\n a 4:00\n b 4:00\n c 4:00\nd 4:00"
  expect album_trips(mix, [(8, "b"), (4, "")]) == ["bc", "a"]
  sides = "Mix [alternate]\n One [in order]\n  a 4:00\n  b 4:00\n  c 4:00\n x 4:00"
  expect album_trips(sides, [(8, "b"), (4, "")]) == ["bx", "a"]
}

test "a Pick folder that played a request has had its turn, and its sides keep their places" {
  album = "P [pick 1]\n One [in order]\n  p 8:00\n  q 8:00\n  r 1:00\n x 9:00\na 4:00\nb 4:00"
  expect album_trips(album, [(13, "x"), (4, ""), (8, "")]) == ["xa", "b", "p"]
}

test "an Alternate folder doesn't pass over the rest of a side that a request has jumped" {
  side = "One [in order]\n  a 1:00\n  b 4:00"
  album = "Mix [alternate]\n {side}\n x 1:00\n y 1:00"
  expect album_trips(album, [(1, ""), (2, "x"), (4, "")]) == ["a", "xy", "b"]
}

// This says what the rule is for, without the slow model.
test "a request that fills the queue doesn't move an album on, or back" {
  heard = each(1..5)
  expect album_trips(six, [(4 * heard, ""), (4, each("a", "f")), (4, "")])[2]
    == "abcdef"[heard..heard + 1]
}

fn one_by_one(edit listener: Listener, crate: Crate, count: Int) -> Text {
  listener.trips(crate, List.filled(count, 4)).join("")
}

test "a request stays in order if Resume is turned on later, for its album or the folder above" {
  (name, first) = each(("a", "abc"), ("b", "bac"), ("c", "cab"))
  plain = "All [in order]\n Album [in order]\n  {six.replace("\n", "\n  ")}"
  resuming = plain.replace("Album [in order", "Album [in order, resuming")
  (before, after) = each(
    (plain, resuming),
    (resuming, resuming.replace("All [in order", "All [in order, resuming")),
    (plain, plain.replace("All [in order", "All [in order, resuming")),
  )

  var listener = Listener {}
  crate = crate_of(:in_order, before)
  expect titles(listener.hear(crate, 12, named(crate, name))) == first
  expect one_by_one(edit listener, crate_of(:in_order, after), 12) == "defabcdefabc"
}

test "an album that comes to a request more than 50 queues later still skips it just once" {
  names = List.filled_by(60, i => "t{i}x")
  crate =
    crate_of(:in_order, "All [in order, resuming]\n{names.map(it => " {it} 4:00\n").join("")}")
  var listener = Listener {}
  expect titles(listener.hear(crate, 4, named(crate, "t55x"))) == "t55x"
  expect one_by_one(edit listener, crate, 119)
    == (names.filter(it => it != "t55x") + names).join("")
}

test "an album that skips one request puts the next in its place, though it comes round to both" {
  crate = crate_of(:in_order, "All [in order, resuming]\n {six.replace("\n", "\n ")}")
  var listener = Listener {}
  for (minutes, name, heard) in [(4, "b", "b"), (4, "c", "c"), (4, "", "a"), (20, "e", "edfab")] {
    expect titles(listener.hear(crate, minutes, named(crate, name))) == heard
  }

  expect one_by_one(edit listener, crate, 7) == "cdefabc"
}

test "an album that skips what's asked for again, and comes round to it, goes on past it" {
  crate = crate_of(:in_order, "All [in order, resuming]\n {six.replace("\n", "\n ")}")
  var listener = Listener {}
  for name in ["b", "c", "d", ""] { _ = listener.hear(crate, 4, named(crate, name)) }
  (minutes, heard, then) =
    each((16, "befa", "cdefabc"), (20, "befac", "defabcd"), (24, "befacd", "abcdefa"))
  expect titles(listener.hear(crate, minutes, named(crate, "b"))) == heard
  expect one_by_one(edit listener, crate, 7) == then
}

test "a request from a shuffle in an album doesn't bring the album back to it out of turn" {
  box = "Box [shuffle]\n  x 4:00\n  y 4:00\n c 4:00"
  crate = crate_of(
    :in_order,
    "All [in order, resuming]\n {six.replace("\n", "\n ").replace("c 4:00", box)}",
  )
  var listener = Listener {}
  _ = listener.hear(crate, 24)
  expect titles(listener.hear(crate, 4, named(crate, each("x", "y")))).size == 1
  heard = one_by_one(edit listener, crate, 30).replace("y", "x")
  expect heard.split('x').list().filter(it => not it.is_empty())[..3]
    == ["efab", "cdefab", "cdefab"]
}
