// A slow model of the ways of playing, which follows a dealt queue entry by entry. It works on
// plain trees, and remembers nothing but the entries so far.
import ./dealer { Deal, Reason, deal }
import ./history { Wait, Waits }
import ./pieces { Crate }
import ./trees { Commute, Node, drawn_commutes, number_of, song_of }
import ./turns { Choice, Step }

// `playable` has the entries that would make a queue by themselves.
data Referee { commute: Commute, playable: List<Node>, played: List<Node> = [] }

fn Referee.new(commute: Commute) -> Referee {
  playable = commute.top.entries().filter(entry => {
    entry.seconds() > 0 and commute.top.allows(entry.tracks(), commute.limit)
  })

  Referee { commute, playable }
}

fn Referee.fits(self, entry: Node) -> Bool {
  songs = @played.flat_map(it => it.songs()) + entry.songs()
  @playable.any(it => it.id == entry.id)
    and Set.of(songs).size == songs.size
    and @played.sum(it => it.seconds()) + entry.seconds() <= @commute.limit
}

fn Referee.wait(self, entry: Node) -> Wait {
  songs = entry.songs()
  latest_first = @commute.earlier.reversed().first_items(50).list()
  since = latest_first.find_where(queue => queue.tracks.any(track => songs.has(song_of(track))))
  Wait { queues: since else latest_first.size, was_heard: since is not none }
}

// The number, from 0, of the child that each of a folder's entries so far came from.
fn Referee.turns(self, folder: Node) -> List<Size> {
  @played.filter_map(entry => folder.children.find_where(child => child.holds(entry.id)))
}

// How many queues ago an entry was last heard, and how far into that queue.
fn Referee.last_turn(self, entry: Node) -> (Int, Int) {
  wait = @wait(entry)
  if not wait.was_heard { return (wait.queues, 0) }
  tracks = @commute.earlier.reversed()[wait.queues].tracks
  (
    wait.queues,
    tracks.find_last_where(it => entry.songs().has(song_of(it))) else panic("it's there"),
  )
}

// The child that holds whatever has waited longest, unless it was all heard in one queue. If that's
// too long ago to remember, it's the next such entry after the one that was heard last.
fn Referee.start(self, folder: Node) -> Size {
  if folder.way() != :in_order { return 0 }
  waiting = @playable.filter(it => folder.holds(it.id)).map(it => (it.id, @last_turn(it)))
  longest = waiting.map(it => it.1.0).max() else return 0
  due = waiting.filter(it => it.1.0 == longest)
  latest = waiting.reversed().min_by(it => it.1.0)?.0 else panic("something is waiting")
  first = if due.size == waiting.size {
    due[0].0
  } else if longest < 50 {
    due.sorted_by(it => it.1.1)[0].0
  } else {
    due.first_where(it => it.0 > latest)?.0 else due[0].0
  }

  folder.children.find_where(child => child.holds(first)) else panic("the folder holds it")
}

// Where a folder stands in the round of a resuming folder, if it's in one.
type Lap = outside | ahead | from_the_top

// How many more entries each child is expected to give, if the folder lets it.
fn Referee.stocks(self, folder: Node, lap: Lap) -> List<F64> {
  stocks = folder.children.map(child => {
    if not child.is_entry() { return @stocks(child, lap).sum() }
    if @fits(child) { 1.0 } else { 0.0 }
  })

  if folder.item is :folder(picker) and picker.way == :pick {
    picked = Set.of(@turns(folder))
    others =
      List.filled_by(stocks.size, i => Size(i)).filter(i => stocks[i] > 0.0 and not picked.has(i))
    return List.filled_by(stocks.size, i => {
      if not others.has(i) { return stocks[i] }
      mean = others.sum(other => stocks[other]) / F64(others.size)
      mean * min(F64(picker.picks - picked.size) / F64(others.size), 1.0)
    })
  }

  start = if lap == :ahead { @start(folder) } else { 0 }
  List.filled_by(stocks.size, i => if i < start { 0.0 } else { stocks[i] })
}

data Offer { entry: Node, share: F64, steps: List<Step> }

fn Referee.offers(self, node: Node, outer_lap: Lap = :outside) -> List<Offer> {
  if node.is_entry() {
    return if @fits(node) { [Offer { entry: node, share: 1.0, steps: [] }] } else { [] }
  }

  :folder(folder) = node.item else panic("a track is an entry")
  begins_round = outer_lap == :outside and folder.way == :in_order and folder.resumes
  lap: Lap = if not begins_round {
    outer_lap
  } else if @stocks(node, :ahead).sum() > 0.0 {
    :ahead
  } else {
    :from_the_top
  }

  (stocks, turns, count) = (@stocks(node, lap), @turns(node), node.children.size)
  ready = List.filled_by(count, i => Size(i)).filter(i => stocks[i] > 0.0)
  chosen = match folder.way {
    :shuffle | :pick => ready
    :in_order | :unbroken => ready.first_items(1).list()
    :alternate => (ready.filter(i => i > (turns.last() else -1)) + ready).first_items(1).list()
  }

  chosen.flat_map(i => {
    choice: Choice = match folder.way {
      :in_order if lap == :ahead and turns.is_empty() and 0 < i == @start(node) =>
        :resumed(i + 1, count)
      :in_order | :unbroken => :in_order(i + 1, count)
      :shuffle => :drawn(chosen.size)
      :alternate => :took_turn
      :pick => {
        before = turns[..turns.find(i) else turns.size]
        :picked(Set.of(before).size + 1, min(folder.picks, count), count)
      }
    }

    step = Step { folder_at: node.id, child_at: node.children[i].id, choice }
    @offers(node.children[i], lap).map(offer => Offer {
      entry: offer.entry,
      share: offer.share * stocks[i] / chosen.sum(it => stocks[it]),
      steps: [step].list() + offer.steps,
    })
  })
}

fn artist_of(entry: Node) -> Int { song_of(entry.tracks()[0]).artist }

// How many tracks have played since the entry's artist did, up to three.
fn Referee.rest(self, entry: Node) -> Int {
  if artist_of(entry) == 0 { return 3 }
  latest_first = @played.flat_map(it => it.songs()).reversed()
  min(latest_first.find_where(song => song.artist == artist_of(entry)) else 3, 3)
}

// The offers whose artists have rested longest, each with its chance as its share.
fn Referee.draw(self, offers: [Offer]) -> List<Offer> {
  longest = offers.map(offer => @rest(offer.entry)).max()
  weighed = offers.filter(offer => @rest(offer.entry) == longest).map(offer => Offer {
    ..offer,
    share: offer.share * F64((1 + @wait(offer.entry).queues).pow(2)),
  })

  weighed.map(offer => Offer { ..offer, share: offer.share / weighed.sum(it => it.share) })
}

fn dealt_for(commute: Commute, seed: Int) -> Deal {
  deal(Crate(commute.top.outline()), commute.limit, Waits(commute.earlier), seed)
}

test "each entry is one that its folders offered, and its reason is true" (seed: Int) {
  set_time_limit(120s)
  for commute in drawn_commutes(seed, 6) {
    dealt = dealt_for(commute, seed)
    var referee = Referee(commute)
    for i, piece in dealt.queue.pieces {
      offers = referee.offers(commute.top)
      draw = referee.draw(offers)
      expect draw.map(offer => Size(offer.entry.id)).has(piece.at)

      winner = draw.first_where(offer => offer.entry.id == piece.at) else panic("it was found")
      (reason, rest) = (dealt.reasons[i], referee.rest(winner.entry))
      held_back = offers.map(it => it.entry).filter(it => referee.rest(it) < rest)
      expect reason.steps == winner.steps
      expect reason.wait == referee.wait(winner.entry)
      expect reason.artist_gap == rest
      expect reason.held_back.map(name => number_of(name))
        == Set.of(held_back.map(entry => artist_of(entry))).into_list()
      expect reason.drawn_among == draw.size
      expect (reason.chance - winner.share).abs() < 1e-12
      referee.played.push(copy winner.entry)
    }

    expect referee.offers(commute.top).is_empty()
  }
}

// A reason could give the right chance, and the draw ignore it. The seeds are fixed, since luck
// alone would now and then put a count four standard deviations out.
test "an entry opens the queue about as often as its chance says" {
  set_time_limit(120s)
  for commute in drawn_commutes(1, 24) {
    (crate, waits) = (Crate(commute.top.outline()), Waits(commute.earlier))
    firsts =
      List.filled_by(400, seed => deal(crate, commute.limit, waits, seed).queue.pieces.first()?.at)
    referee = Referee(commute)
    for offer in referee.draw(referee.offers(commute.top)) {
      (wins, expected) = (F64(firsts.count(at => at == Size(offer.entry.id))), 400.0 * offer.share)
      expect (wins - expected).abs() <= 4.0 * (expected * (1.0 - offer.share)).sqrt() + 1.0
    }
  }
}

// This looks only at the finished queue, as a listener would. A resuming folder's round has its own
// test, in resuming.tests.
test "a finished queue shows each folder's way" (seed: Int) {
  for commute in drawn_commutes(seed, 9) {
    played = dealt_for(commute, seed).queue.pieces.map(piece => commute.top.all()[piece.at])
    referee = Referee { commute, playable: [], played }
    rounds = commute.top.all()
      .filter(node => node.item is :folder(it) and it.way == :in_order and it.resumes)
    for node in commute.top.all() {
      :folder(folder) = node.item else continue
      turns = referee.turns(node)
      if folder.way == :pick { expect Set.of(turns).size <= folder.picks }
      if rounds.any(round => round.holds(node.id)) { continue }
      if folder.way == :in_order { expect turns == turns.sorted() }
      if folder.way == :alternate {
        // Every child has its first turn before any has its second, and so on.
        laps = List.filled_by(turns.size, i => (turns[..i].count(it => it == turns[i]), turns[i]))
        expect laps == laps.sorted()
      }
    }
  }
}
