// What has had its turn in a resuming folder, though it didn't play. If it kept its claim, the
// folder would begin at it day after day.
import ./history { Miss, Missed, tag_of }
import ./outline { Outline, Way }
import ./pieces { Crate }
import ./queue { Queue }
import ./resuming { Place }
import ./turns { Offers }

// A folder's first entry began at this track of the queue, after it had passed over these pieces.
data Opening { track: Size, passed: List<Size> }

// Follows a queue as it's dealt. `openings` are those of each outermost resuming folder, which is
// called a round, and of the Pick folders inside it.
pub type Misses {
  places: List<Place?>,
  was_in_a_draw: List<Bool>,
  openings: Map<Size, Opening> = Map(),
}

pub fn Misses.new(places: [Place?]) -> Misses {
  Misses { places: places.list(), was_in_a_draw: List.filled(places.size, false) }
}

// Takes note of a draw, before its winner joins the queue.
pub fn Misses.note(
  edit self,
  crate: Crate,
  queue: Queue,
  offers: Offers,
  draw: [Size],
  winner: Size,
) {
  for at in draw { @was_in_a_draw[at] = true }
  above = crate.outline.folders_above(winner)
  round = above.first_where(at => @places[at] is not none) else return
  (track, has_wrapped) = (queue.tracks.size, offers.ahead[round] == 0.0)
  if not @openings.has(round) {
    var passed = @passed_over(crate, round, offers.ahead)
    if has_wrapped {
      passed += @passed_over(crate, round, offers.stocks, is_from_the_top: true)
    }

    @openings[round] = Opening { track, passed }
  }

  for at in above {
    if at < round or way_at(crate.outline, at) != :pick or @openings.has(at) { continue }

    // A folder with no room for anything ahead of its place would never be picked again.
    stalled = crate.outline.children_of(at).filter(child => {
      not has_wrapped and crate.slots[child] is :folder and offers.ahead[child] == 0.0
    })

    passed = stalled.flat_map(child => @passed_over(crate, child, offers.ahead))
    @openings[at] = Opening { track, passed }
  }
}

// The pieces that a folder comes to and has no room for, on its way to those that it can offer.
fn Misses.passed_over(
  self,
  crate: Crate,
  folder_at: Size,
  stocks: [F64],
  is_from_the_top: Bool = false,
) -> List<Size> {
  var reached = Set.of([folder_at]), passed = List<Size>()
  for at in folder_at..crate.outline.end_of(folder_at) {
    if not reached.has(at) { continue }
    if crate.slots[at] is :piece(_) and stocks[at] == 0.0 { passed.push(at) }
    if crate.slots[at] is not :folder { continue }
    start = if is_from_the_top { 0 } else { @places[at]?.child_at else 0 }
    for child in crate.outline.children_of(at).filter(child => child >= start) {
      reached.add(child)
      if way_at(crate.outline, at) == :in_order and stocks[child] > 0.0 { break }
    }
  }

  passed
}

// The turns that were missed in a finished queue.
pub fn Misses.list(self, crate: Crate, queue: Queue) -> List<Missed> {
  var missed = List<Missed>(), all_unpicked = Set<Size>()
  for at, opening in @openings {
    if way_at(crate.outline, at) != :pick { continue }
    unpicked = unpicked_in(crate, queue, at)
    missed.push(missed_in(crate, at, :passed_over, opening.track, opening.passed))
    missed.push(missed_in(crate, at, :unpicked, opening.track, unpicked))
    all_unpicked.extend(unpicked)
  }

  for round, opening in @openings {
    if way_at(crate.outline, round) == :pick { continue }

    // What a round began for may fit, and still never get room. An Alternate folder may always put
    // something first, and so may the spacing of artists.
    due = @began_for(crate.outline, round)
    is_stranded = not (@was_in_a_draw[due] or opening.passed.has(due) or all_unpicked.has(due))
    passed = if is_stranded { [due].list() + opening.passed } else { opening.passed }
    missed.push(missed_in(crate, round, :passed_over, opening.track, passed))
  }

  missed.filter(it => not it.keys.is_empty())
}

// The piece that had waited longest, by the count of the innermost resuming folder that holds it.
fn Misses.began_for(self, outline: Outline, round: Size) -> Size {
  var due = round
  for at in round..outline.end_of(round) {
    if @places[at] is some(place) and at <= due < outline.end_of(at) { due = place.piece_at }
  }

  due
}

// The pieces in those of a folder's children that gave the queue nothing.
fn unpicked_in(crate: Crate, queue: Queue, folder_at: Size) -> List<Size> {
  var unpicked = List<Size>()
  for child in crate.outline.children_of(folder_at) {
    end = crate.outline.end_of(child)
    if queue.pieces.any(piece => child <= piece.at < end) { continue }
    for at in child..end {
      if crate.slots[at] is :piece(_) { unpicked.push(at) }
    }
  }

  unpicked
}

fn missed_in(crate: Crate, folder_at: Size, how: Miss, track: Size, pieces: [Size]) -> Missed {
  keys = pieces.flat_map(at => crate.piece_at(at).keys)
  Missed { folder: tag_of(crate.outline.rows[folder_at]), how, track, keys }
}

fn way_at(outline: Outline, at: Size) -> Way? { outline.rows[at].folder()?.way }
