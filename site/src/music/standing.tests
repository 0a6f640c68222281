import ./fixtures { outline_of }
import ./forecast { Forecast }
import ./listener { Listener }
import ./outline { RowId, Way }
import ./outline_text { read_outline }
import ./trees { drawn_commutes }

data Survey { crate: Crate, limit: Size, standings: List<Standing> }

fn survey(way: Way, minutes: Int, text: Str) -> Survey {
  (crate, limit) = (Crate(outline_of(way, read_outline(text).filings)), minutes * 60)
  var forecast = Forecast(crate, Waits())
  while not forecast.is_done() { forecast.deal_one(crate, limit) }
  Survey { crate, limit, standings: standings(crate, limit, forecast.tally) }
}

fn Survey.about(self, at: Size) -> Text { explain(@crate, @limit, @standings, at) }

fn tracks(count: Int) -> Text { List.filled_by(count, i => "  t{i} 1:00").join("\n") }

test "a folder counts each queue once, however many of its tracks are in it" {
  found = survey(:in_order, 2, "Early:\n  a 1:00\n  b 1:00\nLate:\n  c 1:00")
  expect found.standings == List.filled(4, Standing.regular(100)) + [:seldom(0), :seldom(0)]
  expect neglected_in(found.crate.outline, found.standings, 0) == [4]
  expect found.about(1) == "Gets a turn in about 100 of the next 100 queues."
  expect found.about(5)
    == "Got a turn in none of 100 trial queues. Top plays in order, and the commute tends to end before Late comes up. Turn on its Resume to get further."
}

// By luck alone, twenty tracks' counts would nearly always spread wider than this.
test "the forecast favors what its own queues have left out" {
  counts = survey(:shuffle, 5, tracks(20)).standings[1..].map(standing => turns_of(standing))
  expect counts.sum() == 500 and counts.all(count => 21 <= count <= 29)
}

test "a seldom turn is blamed on the folder that loses the most" {
  picking = survey(:in_order, 9, "Few [pick 1]\n{tracks(40)}")
  expect picking.about(2).ends_with("Few picks 1 of its 40 at a time.")
  shuffling = survey(:shuffle, 1, "One [in order]\n  a 1:00\nMany:\n{tracks(40)}")
  expect shuffling.about(1).ends_with("Top has a lot of other music to shuffle it with.")
  long = survey(:in_order, 9, "a 2:00\nb 8:00")
  expect long.about(2)
    .ends_with("It takes up most of the commute, so it only fits if it's drawn early.")
}

test "what can never play says why" {
  text = """
    Long [unbroken]
      a 2:00
      b 1:01
    Loose:
      a 2:00
    Twice [unbroken]
      c 1:00
      c 1:00
    Bare:

    d 3:00
    """
  found = survey(:shuffle, 3, text)
  expect neglected_in(found.crate.outline, found.standings, 0) == [1, 4, 6]
  expect found.about(1) == "It lasts 3:01, and the commute is only 3:00."
  expect found.about(2) == "Plays only as part of Long, which is unbroken."
  expect found.about(4) == "Nothing in it can play."
  expect found.about(5).starts_with("Playing it from here would break up Long,")
  expect found.about(6).starts_with("It lists c twice,")
  expect found.standings[9] == :empty and found.about(9) == "It has no tracks yet."
  expect found.standings[10] == :regular(100)
}

test "a second filing that's always beaten to it says so" {
  found = survey(:in_order, 9, "a 1:00\nAgain:\n  a 1:00")
  expect found.about(each(2, 3))
    .ends_with("What it has is filed elsewhere too, and may play from there first.")
}

test "a drawn outline's rows are marked, and their turns counted, as its tree says" (seed: Int) {
  for commute in drawn_commutes(seed, 3) {
    (top, limit, crate) = (commute.top, commute.limit, Crate(commute.top.outline()))
    var forecast = Forecast(crate, Waits(commute.earlier))
    var listener = Listener { history: commute.earlier }
    var queues = List<List<Size>>()
    for _ in 0..12 {
      forecast.deal_one(crate, limit)
      queues.push(listener.hear(crate, limit / 60).queue.pieces.map(piece => piece.at))
    }

    (found, entries) = (standings(crate, limit, forecast.tally), top.entries())
    for at, node in top.all() {
      turns = queues.count(queue => queue.any(entry => node.holds(RowId(entry))))
      expected: Standing = if entries.any(it => it.id != node.id and it.holds(node.id)) {
        :part_of_work
      } else if node.tracks().is_empty() {
        :empty
      } else if not node.entries().any(it => it.seconds() > 0 and top.allows(it.tracks(), limit)) {
        :cannot_play
      } else if turns < 10 {
        :seldom(turns)
      } else {
        :regular(turns)
      }

      expect found[at] == expected
      expect explain(crate, limit, found, at).trim().ends_with(".")
    }
  }
}
