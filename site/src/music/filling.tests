import ./fixtures { Few, Line, generated_outline }
import ./outline { Way }

test "each track takes the nearest entry that has its names, or the first of the nearest" (
  way: Way,
  lines: [Line],
  earlier: [(Few, Few)],
  listed: [(Few, Few, Few)],
) {
  outline = fill_in(
    generated_outline(way, lines),
    earlier.map(((title, artist)) => entry(title, artist, 0, "old")),
  ).outline
  filled = fill_in(
    outline,
    List.filled_by(listed.size, i => entry(listed[i].0, listed[i].1, listed[i].2, "{i}")),
  )
  var count = 0, missing = 0
  for at, row in outline.rows {
    track = row.track() else continue
    var best: Text? = track.location.map(it => Text(it))
    for minutes_off in 0..=3 {
      for i, (title, artist, minutes) in listed {
        is_same = track.title == "t{title}" and track.artist == "a{artist}"
        if best is none and is_same and (minutes + 1 - track.seconds / 60).abs() == minutes_off {
          best = "{i}"
          count += 1
        }
      }
    }

    if best is none { missing += 1 }
    expect filled.outline.rows[at].track()?.location.map(it => Text(it)) == best
  }

  expect filled.count == count and filled.missing == missing
}

fn entry(title: Few, artist: Few, minutes: Few, location: Str) -> Filing {
  track = Track {
    title: "T{title}",
    artist: "A{artist}",
    seconds: (minutes + 1) * 60,
    location: Text(location),
  }

  Filing { depth: 0, item: :track(track) }
}
