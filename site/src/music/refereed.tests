// Compares the dealer with the referee, on drawn outlines and histories.
import random { Rng }
import ./dealer { Deal, deal }
import ./listener { Listener }
import ./notes { Note }
import ./pieces { Crate }
import ./referee { Referee, Skip, artist_of }
import ./trees {
  Commute, Node, Song, after_the_news, drawn_commutes, heard_queue, number_of, song_of,
}
import ./waits { Waits }

fn dealt_for(commute: Commute, seed: Int) -> Deal {
  deal(Crate(commute.top.outline()), commute.limit, Waits(commute.earlier), seed)
}

// Checks each entry and its reason, and returns the turns that the queue has missed.
fn follow(take referee: Referee, dealt: Deal) -> List<Skip> {
  top = copy referee.commute.top
  var drawn = List<Node>()
  expect dealt.reasons.first()?.opener?.piece_at == referee.opener.map(it => Size(it.id))
  for i, piece in dealt.queue.pieces {
    if i == 0 and referee.opener is some(opener) {
      expect piece.at == opener.id and dealt.reasons[0].wait == referee.wait(opener)
      continue
    }

    offers = referee.offers(top)
    draw = referee.draw(offers)
    expect draw.map(offer => Size(offer.entry.id)).has(piece.at)

    winner = draw.first_where(offer => offer.entry.id == piece.at) else panic("it was found")
    (reason, rest) = (dealt.reasons[i], referee.rest(winner.entry))
    held_back = offers.map(it => it.entry).filter(it => referee.rest(it) < rest)
    expect reason.steps == winner.steps and reason.opener is none
    expect reason.wait == referee.wait(winner.entry)
    expect reason.artist_gap == rest
    expect reason.held_back.map(name => number_of(name))
      == Set.of(held_back.map(entry => artist_of(entry))).into_list()
    expect reason.drawn_among == draw.size
    expect (reason.chance - winner.share).abs() < 1e-12
    drawn += draw.map(offer => offer.entry)
    referee.played.push(copy winner.entry)
  }

  expect referee.offers(top).is_empty()
  referee.skips_made(drawn)
}

test "each entry is one that its folders offered, and its reason is true" (seed: Int) {
  set_time_limit(120s)
  for commute in drawn_commutes(seed, 6) { _ = follow(Referee(commute), dealt_for(commute, seed)) }
}

fn any_track(edit rng: Rng, top: Node) -> Node? {
  tracks = top.all().filter(node => node.way() is none)
  if tracks.is_empty() { none } else { tracks[rng.below(tracks.size)] }
}

test "what's asked for comes first if it can, and the folders offer the rest as usual" (seed: Int) {
  set_time_limit(120s)
  var rng = random.new(seed)
  for commute in drawn_commutes(seed, 6) {
    track = any_track(edit rng, commute.top) else continue
    var referee = Referee(commute)
    referee.ask_for(track)
    (crate, waits) = (Crate(commute.top.outline()), Waits(commute.earlier))
    dealt = deal(crate, commute.limit, waits, seed, asked: track.id)
    expect commute.top.allows(dealt.queue.tracks, commute.limit)
    if referee.opener is none { expect dealt == dealt_for(commute, seed) }
    _ = follow(referee, dealt)
  }
}

// What a listener does besides hearing whole queues.
type Habit = only_listens | asks | saves_playlists

// Follows six queues from each commute. A wrong note seldom changes the next few queues, so the
// notes themselves are compared too.
fn follow_days(seed: Int, commutes: [Commute], habit: Habit) {
  var rng = random.new(seed)
  for drawn in commutes {
    var commute = Commute { ..drawn, top: after_the_news(drawn.top) }
    var listener = Listener { history: drawn.earlier }
    var skips = List<Skip>(), unheard = List<(u32, Song)>()
    crate = Crate(commute.top.outline())
    for day in 0..6 {
      (minutes, number) = (rng.between(4, 16), u32(100 + day))
      commute.limit = 60 * minutes
      var referee = Referee { ..Referee(commute, skips), unheard }
      asked = if habit == :asks and rng.chance(0.7) {
        any_track(edit rng, commute.top)
      } else {
        none
      }

      if asked is some(it) { referee.ask_for(it) }
      dealt = listener.hear_saved(crate, minutes, asked?.id, track => {
        is_saved = habit != :saves_playlists or rng.chance(0.6)
        if not is_saved { unheard.push((number, song_of(track))) }
        is_saved
      })

      made = follow(copy referee, dealt)
      expect_the_same(dealt.hearing.notes, made)
      skips += made
      requested = referee.opener?.tracks().size else 0
      commute.earlier.push(heard_queue(number, dealt.queue.tracks, requested))
    }
  }
}

// They have to be about the same tracks, in the same folders, and at the same places in the queue.
fn expect_the_same(notes: [Note], skips: [Skip]) {
  noted = notes
    .map(note => note.stand_in())
    .flat_map(note => { note.keys.map(key => (note.folder.id, Int(note.track), key)) })

  modeled = skips.flat_map(skip => {
    skip.entry.tracks().map(track => (skip.folder.id, max(skip.when.1, 0), track.key()))
  })

  expect noted.sorted() == modeled.sorted()
}

test "queue after queue, Resume begins where the turns that were had and missed put it" (
  seed: Int,
) {
  set_time_limit(120s)
  follow_days(seed, drawn_commutes(seed, 3), :only_listens)
}

test "what was asked for has its turn once its album comes to it, and nothing on the way to it has" (
  seed: Int,
) {
  set_time_limit(120s)
  follow_days(seed, drawn_commutes(seed, 3), :asks)
}

// The same tree, with every folder but a work in order.
fn in_order(node: Node) -> Node {
  if node.is_entry() { return node }
  var item = copy node.item
  if edit item is :folder(folder) { folder.way = :in_order }
  Node { id: node.id, item, children: node.children.map(child => in_order(child)) }
}

fn follow_plain_album(seed: Int) {
  drawn = drawn_commutes(seed, 3)[seed.floor_mod(3)]
  follow_days(seed, [Commute { ..drawn, top: in_order(drawn.top) }], :asks)
}

// Unlike the needle's, these albums have copies, a history in any order, and tracks that are too
// long for some trips.
test "a plain album is rewound after a whole round, and keeps the places of what fills a trip" (
  seed: Int,
) {
  set_time_limit(120s)
  follow_plain_album(seed)
}

test "an album that skips one filing of a track still plays another in its place" {
  follow_plain_album(32658)
}

test "a track that's passed over again no longer counts in the order of its earlier pass" {
  follow_days(4294967304216, drawn_commutes(4294967304216, 3), :asks)
}

test "what wasn't saved hasn't been heard, but has had its turn where it stood" (seed: Int) {
  set_time_limit(120s)
  follow_days(seed, drawn_commutes(seed, 3), :saves_playlists)
}

test "two folders that pass things over before one entry both count back from it in tracks" {
  follow_days(-18, drawn_commutes(-18, 3), :saves_playlists)
}

// A reason could give the right chance, and the draw ignore it. The seeds are fixed, since luck
// alone would now and then put a count four standard deviations out.
test "an entry opens the queue about as often as its chance says" {
  set_time_limit(120s)
  for commute in drawn_commutes(1, 24) {
    (crate, waits) = (Crate(commute.top.outline()), Waits(commute.earlier))
    firsts =
      List.filled_by(400, seed => deal(crate, commute.limit, waits, seed).queue.pieces.first()?.at)
    referee = Referee(commute)
    for offer in referee.draw(referee.offers(commute.top)) {
      (wins, expected) = (F64(firsts.count(at => at == Size(offer.entry.id))), 400.0 * offer.share)
      expect (wins - expected).abs() <= 4.0 * (expected * (1.0 - offer.share)).sqrt() + 1.0
    }
  }
}

// This looks only at the finished queue, as a listener would. A resuming folder's round has its own
// test, in resuming.tests.
test "a finished queue shows each folder's way" (seed: Int) {
  for commute in drawn_commutes(seed, 9) {
    played = dealt_for(commute, seed).queue.pieces.map(piece => commute.top.all()[piece.at])
    referee = Referee { commute, playable: [], played }
    rounds = commute.top.all()
      .filter(node => node.item is :folder(it) and it.way == :in_order and it.resumes)
    for node in commute.top.all() {
      :folder(folder) = node.item else continue
      turns = referee.turns(node)
      if folder.way == :pick { expect Set.of(turns).size <= folder.picks }
      if rounds.any(round => round.holds(node.id)) { continue }
      if folder.way == :in_order { expect turns == turns.sorted() }
      if folder.way == :alternate {
        // Every child has its first turn before any has its second, and so on.
        laps = List.filled_by(turns.size, i => (turns[..i].count(it => it == turns[i]), turns[i]))
        expect laps == laps.sorted()
      }
    }
  }
}
