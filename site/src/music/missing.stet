// What has had its turn in a resuming folder, though it didn't play. If it kept its claim, the
// folder would begin at it day after day.
import ./history { Miss, Missed, tag_of }
import ./outline { Outline, Way }
import ./pieces { Crate }
import ./queue { Queue }
import ./resuming { Place }
import ./turns { Offers }

// A folder passed over these pieces, just before this track of the queue.
data Pass { track: Size, pieces: List<Size> }

// Follows a queue as it's dealt. `rounds` are the outermost resuming folders that have played, and
// `first_tracks` says where in the queue each row in them had its first entry.
pub type Misses {
  places: List<Place?>,
  was_in_a_draw: List<Bool>,
  rounds: List<Size> = [],
  first_tracks: Map<Size, Size> = Map(),
  passes: Map<Size, Pass> = Map(),
}

pub fn Misses.new(places: [Place?]) -> Misses {
  Misses { places: places.list(), was_in_a_draw: List.filled(places.size, false) }
}

// Takes note of a draw, before its winner joins the queue.
pub fn Misses.note(
  edit self,
  crate: Crate,
  queue: Queue,
  offers: Offers,
  draw: [Size],
  winner: Size,
) {
  for at in draw { @was_in_a_draw[at] = true }
  above = crate.outline.folders_above(winner)
  outermost = above.find_where(at => @places[at] is not none) else return
  path = above[outermost..] + [winner]
  (round, track) = (path[0], queue.tracks.size)
  has_wrapped = offers.ahead[round] == 0.0
  if not @first_tracks.has(round) {
    @rounds.push(round)
    var pieces = @passed_over(crate, round, offers.ahead)
    if has_wrapped {
      pieces += @passed_over(crate, round, offers.stocks, is_from_the_top: true)
    }

    @passes[round] = Pass { track, pieces }
  }

  for level in 1..path.size {
    if has_wrapped { break }
    for child in @beginning_in(crate, offers, path[level - 1], path[level]) {
      @passes[child] = Pass { track, pieces: @passed_over(crate, child, offers.ahead) }
    }
  }

  for at in path { _ = @first_tracks.get_or_insert(at, track) }
}

// The children that begin by themselves, as a folder takes an entry from the chosen one. Those of
// an in-order folder don't, since they only carry on from the one before.
fn Misses.beginning_in(self, crate: Crate, offers: Offers, at: Size, chosen: Size) -> List<Size> {
  way = way_at(crate.outline, at)
  if way == :in_order { return [] }
  crate.outline.children_of(at).filter(child => {
    if @first_tracks.has(child) or @passes.has(child) { return false }
    if child == chosen { return @places[child] is not none }

    // If a child only has room for what's behind its place, it would be left out for good.
    is_stalled = offers.ahead[child] == 0.0 and offers.stocks[child] > 0.0
    is_stalled and match way {
      some(:pick) => not @first_tracks.has(at)
      some(:alternate) => child < chosen or @first_tracks.has(chosen)
      else => false
    }
  })
}

// The pieces that a folder comes to and has no room for, on its way to those that it can offer.
fn Misses.passed_over(
  self,
  crate: Crate,
  folder_at: Size,
  stocks: [F64],
  is_from_the_top: Bool = false,
) -> List<Size> {
  var reached = Set.of([folder_at]), passed = List<Size>()
  for at in folder_at..crate.outline.end_of(folder_at) {
    if not reached.has(at) { continue }
    if crate.slots[at] is :piece(_) and stocks[at] == 0.0 { passed.push(at) }
    if crate.slots[at] is not :folder { continue }
    start = if is_from_the_top { 0 } else { @places[at]?.child_at else 0 }
    is_in_order = way_at(crate.outline, at) == :in_order
    for child in crate.outline.children_of(at).filter(child => child >= start) {
      // Unless the whole folder is passed over, a child that begins by itself keeps its place.
      if not is_in_order and stocks[at] > 0.0 and way_at(crate.outline, child) == :in_order {
        continue
      }

      reached.add(child)
      if is_in_order and stocks[child] > 0.0 { break }
    }
  }

  passed
}

// The turns that were missed in the finished queue.
pub fn Misses.list(self, crate: Crate) -> List<Missed> {
  var missed = List<Missed>(), had_a_turn = Set<Size>()
  for at, track in @first_tracks {
    if way_at(crate.outline, at) != :pick { continue }
    unchosen = crate.outline.children_of(at).filter(child => not @first_tracks.has(child))
    pieces = unchosen.flat_map(child => pieces_in(crate, child))
    missed.push(missed_in(crate, at, :unpicked, track, pieces))
    had_a_turn.extend(pieces)
  }

  for _, pass in @passes { had_a_turn.extend(pass.pieces) }
  for at, pass in @passes {
    var pieces = copy pass.pieces

    // What a round began for may fit, and still never get room. An Alternate folder may always put
    // something first, and so may the spacing of artists.
    if @rounds.has(at) {
      due = @began_for(crate.outline, at)
      if not @was_in_a_draw[due] and not had_a_turn.has(due) { pieces.insert(0, due) }
    }

    missed.push(missed_in(crate, at, :passed_over, pass.track, pieces))
  }

  missed.filter(it => not it.keys.is_empty())
}

// The piece that had waited longest, by the count of the innermost resuming folder that holds it.
fn Misses.began_for(self, outline: Outline, round: Size) -> Size {
  var due = round
  for at in round..outline.end_of(round) {
    if @places[at] is some(place) and at <= due < outline.end_of(at) { due = place.piece_at }
  }

  due
}

fn pieces_in(crate: Crate, at: Size) -> List<Size> {
  crate.slots[at..crate.outline.end_of(at)].filter_map(slot => if slot is :piece(it) {
    it.at
  } else {
    none
  })
}

fn missed_in(crate: Crate, folder_at: Size, how: Miss, track: Size, pieces: [Size]) -> Missed {
  keys = pieces.flat_map(at => crate.piece_at(at).keys)
  Missed { folder: tag_of(crate.outline.rows[folder_at]), how, track, keys }
}

fn way_at(outline: Outline, at: Size) -> Way? { outline.rows[at].folder()?.way }
