// The slow model restates what has waited longest. This says what that's for: an album of plain
// tracks and works goes round as a record does under a needle.
import random { Rng }
import ./fixtures { folder, named, outline_of, song }
import ./listener { Listener }
import ./outline { Filing, Way }
import ./pieces { Crate }
import ./track { Track }

// It only knows its place, and which entries have played before it came to them. The entries are
// numbered from 0, and each has its length.
pub data Needle { lengths: List<Int>, place: Int = 0, early: List<Int> = [] }

fn Needle.move_on(edit self) {
  place = copy @place
  @early.retain(it => it != place)
  @place = (place + 1) % @lengths.size
}

// `rooms` has the time that was left each time that the album took a turn, after any request.
pub fn Needle.play(edit self, asked: Int?, rooms: [Int]) -> List<Int> {
  if asked is none and rooms.is_empty() { return [] }
  var to_skip = copy @early
  if asked is some(it) { @early.push_unique(it) }
  while to_skip.has(@place) {
    to_skip.retain(it => it != @place)
    @move_on()
  }

  round = List.filled_by(@lengths.size, i => (@place + i) % @lengths.size)
  var played = List<Int>()
  for room in rooms {
    left = round.filter(it => it != asked and not played.has(it))
    played.push(left.first_where(it => @lengths[it] <= room) else panic("something has room"))
  }

  // It gets as far as the first thing that it leaves out after its first entry. What it plays
  // beyond that is early.
  first = round.find_where(it => it == played.first()) else 0
  stop = round[first..].find_where(it => it != asked and not played.has(it))
  reach = stop.map(it => first + it) else round.size
  for _ in 0..reach { @move_on() }
  for it in round[reach..].filter(it => played.has(it)) { @early.push_unique(it) }
  if reach == round.size { @place = 0 }
  played
}

// An entry's tracks are named after its number, and other music isn't.
fn entry_of(track: Track) -> Int? { track.title.cut('.').0.to_int() }

// Each entry is a track or a work, and may be in a side. So may what can't play.
fn drawn_album(edit rng: Rng, lengths: [Int]) -> List<Filing> {
  var contents = [folder(0, "Album", :in_order, resumes: true)].list(), depth = 1
  for i, minutes in lengths {
    depth = rng.between(1, depth)
    if rng.chance(0.3) {
      contents.push(folder(depth, "Side {i}", :in_order, resumes: rng.chance(0.5)))
      depth += 1
    }

    contents += match rng.below(12) {
      0 => [song(depth, "long {i}", minutes: 999)]
      1 => [folder(depth, "X{i}", :unbroken), song(depth + 1, "x{i}"), song(depth + 1, "x{i}")]
      else => []
    }

    contents += if minutes > 1 and rng.chance(0.2) {
      [
        folder(depth, "W{i}", :unbroken),
        song(depth + 1, "{i}.1"),
        song(depth + 1, "{i}.2", minutes: minutes - 1),
      ]
    } else {
      [song(depth, "{i}.1", minutes: minutes)]
    }
  }

  contents
}

// The album may share its trips with other music, in a folder of any way. Some trips hold all of
// it, some open with a request, and some tracks are left out of the saved playlist.
fn follow_album(edit rng: Rng, lengths: [Int]) {
  others = List.filled_by(rng.below(3), i => song(0, "News {i}", minutes: lengths[0]))
  way = [Way.in_order, :shuffle, :alternate, :pick][rng.below(4)]
  crate = Crate(outline_of(way, others + drawn_album(edit rng, lengths)))
  (longest, asking) = (lengths.max() else panic("it has entries"), [0.0, 0.2, 0.6][rng.below(3)])
  var needle = Needle { lengths: lengths.list() }, listener = Listener {}
  for _ in 0..rng.between(10, 70) {
    minutes = rng.between(longest, if rng.chance(0.3) { lengths.sum() + 9 } else { 3 * longest })
    asked: Int? = if rng.chance(asking) { rng.below(lengths.size) } else { none }
    row = if asked is some(it) { named(crate, "{it}.1") } else { none }
    dealt = listener.hear_saved(crate, minutes, row, _ => rng.chance(0.9))

    var entries = List<Int>(), rooms = List<Int>(), room = minutes
    for piece in dealt.queue.pieces {
      if entry_of(piece.tracks[0]) is some(entry) and entry != asked {
        entries.push(entry)
        rooms.push(room)
      }

      room -= piece.seconds / 60
    }

    expect entries == needle.play(asked, rooms)
  }
}

test "whatever the lengths of its trips, an album carries on from where it had got to" (seed: Int) {
  set_time_limit(120s)
  var rng = random.new(seed)
  lengths = List.filled(rng.between(1, 9), 4)
  follow_album(edit rng, lengths)
}

test "whatever the lengths of its tracks, an album carries on from where it had got to" (
  seed: Int,
) {
  set_time_limit(120s)
  var rng = random.new(seed)
  lengths = List.filled_by(rng.between(2, 14), _ => rng.between(1, 7))
  follow_album(edit rng, lengths)
}

// Each entry takes two minutes, and is a track or a work. It may be in a side, and have a copy
// after the album. A Pick folder stands for one entry too, whichever of its tracks it plays.
fn drawn_even_album(edit rng: Rng, size: Int) -> Crate {
  var contents = [folder(0, "Album", :in_order, resumes: true)].list(), copies = List<Filing>()
  var depth = 1
  for i in 0..size {
    depth = rng.between(1, depth)
    if rng.chance(0.3) {
      contents.push(folder(depth, "Side {i}", :in_order, resumes: rng.chance(0.5)))
      depth += 1
    }

    contents += match rng.below(6) {
      0 => [folder(depth, "W{i}", :unbroken), song(depth + 1, "{i}a"), song(depth + 1, "{i}b")]
      1 => [
        folder(depth, "P{i}", :pick, 1),
        song(depth + 1, "{i}a", minutes: 2),
        song(depth + 1, "{i}b", minutes: 2),
      ]
      2 => {
        copies.push(song(0, "{i}a", minutes: 2))
        [song(depth, "{i}a", minutes: 2)]
      }
      else => [song(depth, "{i}a", minutes: 2)]
    }
  }

  Crate(outline_of(:in_order, contents + copies))
}

test "whatever is asked for, an album goes round in order, and only skips a request once" (
  seed: Int,
) {
  set_time_limit(120s)
  var rng = random.new(seed), listener = Listener {}
  size = rng.between(2, 9)
  var needle = Needle { lengths: List.filled(size, 2) }
  crate = drawn_even_album(edit rng, size)
  for day in 0..rng.between(10, 70) {
    // No trip holds all of it, since an album that has a Pick folder isn't rewound.
    count = rng.between(1, size - 1)
    asked: Int? = if day < 20 and rng.chance(0.3) { rng.below(size) } else { none }
    row = if asked is some(it) { named(crate, "{it}a") } else { none }
    opening: List<Int> = if asked is some(it) { [it] } else { [] }
    rooms = List.filled_by(count - opening.size, i => 2 * (count - opening.size - i))
    dealt = listener.hear(crate, 2 * count, row)
    expect dealt.queue.pieces.filter_map(it => it.tracks[0].title[..1].to_int())
      == opening + needle.play(asked, rooms)
  }
}
