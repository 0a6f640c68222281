// Finds what missed its turn in a resuming folder, as a queue is dealt: what was passed over, and
// what a Pick folder didn't choose.
import ./notes { Note }
import ./outline { Outline }
import ./pieces { Crate }
import ./queue { Queue }
import ./resuming { Place }
import ./turns { Offers }

// A folder passed over these pieces, just before this track of the queue.
data Pass { track: Size, pieces: List<Size> }

// Follows a queue as it's dealt. `rounds` are the outermost resuming folders that have played, and
// `first_tracks` says where in the queue each row in them had its first entry. Neither counts a
// piece that was asked for, whose rows in its round are in `opened`.
pub type Misses {
  pub readonly places: List<Place?>,
  was_in_a_draw: List<Bool>,
  opened: List<Size> = [],
  rounds: List<Size> = [],
  first_tracks: Map<Size, Size> = Map(),
  passes: Map<Size, Pass> = Map(),
}

pub fn Misses.new(places: [Place?]) -> Misses {
  Misses { places: places.list(), was_in_a_draw: List.filled(places.size, false) }
}

// The rows from the outermost resuming folder above a piece, if there is one, down to the piece.
fn Misses.path_in_round(self, outline: Outline, piece_at: Size) -> List<Size>? {
  above = outline.folders_above(piece_at)
  outermost = try above.find_where(at => @places[at] is not none)
  above[outermost..] + [piece_at]
}

// Nothing is passed over on the way to a piece that was asked for.
pub fn Misses.open_with(edit self, crate: Crate, piece_at: Size) {
  @opened = @path_in_round(crate.outline, piece_at) else return
}

// Whether a request took a row's turn in an Alternate folder, or jumped it.
fn Misses.gave_way(self, outline: Outline, at: Size) -> Bool {
  for level in 1..@opened.size {
    (folder, child) = (@opened[level - 1], @opened[level])
    if outline.way_at(folder) == :alternate and folder < at < outline.end_of(child) { return true }
  }

  false
}

// This is called before the winner joins the queue.
pub fn Misses.see_draw(
  edit self,
  crate: Crate,
  queue: Queue,
  offers: Offers,
  draw: [Size],
  winner: Size,
) {
  for at in draw { @was_in_a_draw[at] = true }
  path = @path_in_round(crate.outline, winner) else return
  (round, track) = (path[0], queue.tracks.size)
  has_wrapped = offers.ahead[round] == 0.0
  if not @first_tracks.has(round) {
    @rounds.push(round)
    var pieces = @passed_over(crate, round, offers.ahead)
    if has_wrapped {
      pieces += @passed_over(crate, round, offers.stocks, is_from_the_top: true)
    }

    @passes[round] = Pass { track, pieces }
  }

  for level in 1..path.size {
    if has_wrapped { break }
    for child in @beginning_in(crate, offers, path[level - 1], path[level]) {
      @passes[child] = Pass { track, pieces: @passed_over(crate, child, offers.ahead) }
    }
  }

  for at in path { _ = @first_tracks.get_or_insert(at, track) }
}

// The children that begin by themselves, as a folder takes an entry from the chosen one. Those of
// an in-order folder don't, since they only carry on from the one before.
fn Misses.beginning_in(self, crate: Crate, offers: Offers, at: Size, chosen: Size) -> List<Size> {
  way = crate.outline.way_at(at)
  if way == :in_order { return [] }

  // An Alternate folder starts after the child that had the request, and so comes to that one last.
  asked = @opened.find(at).map(level => @opened[level + 1]) else at
  crate.outline.children_of(at).filter(child => {
    if @first_tracks.has(child) or @passes.has(child) { return false }
    if child == chosen { return @places[child] is not none }

    // If a child only has room for what's behind its place, it would be left out for good.
    is_stalled = offers.ahead[child] == 0.0 and offers.stocks[child] > 0.0
    is_stalled and match way {
      some(:pick) => not @first_tracks.has(at) and not @opened.has(at)
      some(:alternate) =>
        (child <= asked, child) < (chosen <= asked, chosen) or @first_tracks.has(chosen)
      else => false
    }
  })
}

// The pieces that a folder comes to and has no room for, on its way to those that it can offer.
fn Misses.passed_over(
  self,
  crate: Crate,
  folder_at: Size,
  stocks: [F64],
  is_from_the_top: Bool = false,
) -> List<Size> {
  var reached = Set.of([folder_at]), passed = List<Size>()
  for at in folder_at..crate.outline.end_of(folder_at) {
    if not reached.has(at) { continue }
    if crate.slots[at] is :piece(_) and stocks[at] == 0.0 { passed.push(at) }
    if crate.slots[at] is not :folder { continue }
    start = if is_from_the_top { 0 } else { @places[at]?.child_at else 0 }
    is_in_order = crate.outline.way_at(at) == :in_order
    has_picked = crate.outline.way_at(at) == :pick and @opened.has(at)
    for child in crate.outline.children_of(at).filter(child => child >= start) {
      // Unless the whole folder is passed over, a child that begins by itself keeps its place.
      // So does one that a Pick folder left out for a request.
      keeps_its_place = stocks[at] > 0.0 or (has_picked and not @opened.has(child))
      if not is_in_order and keeps_its_place and crate.outline.way_at(child) == :in_order {
        continue
      }

      reached.add(child)
      if is_in_order and stocks[child] > 0.0 { break }
    }
  }

  passed
}

// The turns that were missed in the finished queue.
pub fn Misses.notes(self, crate: Crate) -> List<Note> {
  var missed = List<Note>(), had_a_turn = Set<Size>()
  var played = copy @first_tracks
  for at in @opened { _ = played.get_or_insert(at, 0) }
  for at, track in played {
    if crate.outline.way_at(at) != :pick { continue }
    unchosen = crate.outline.children_of(at).filter(child => not played.has(child))
    pieces = unchosen.flat_map(child => crate.pieces_in(child))
    had_a_turn.extend(pieces)

    // If it only played a request, they have their turn along with that, which early.stet places.
    if @first_tracks.has(at) { missed.push(Note(crate, at, :unpicked(track), pieces)) }
  }

  for _, pass in @passes { had_a_turn.extend(pass.pieces) }
  for at, pass in @passes {
    var pieces = copy pass.pieces

    // What a round began for may fit, and still never get room. An Alternate folder may always put
    // something first, and so may the spacing of artists. A request doesn't do that day after day.
    if @rounds.has(at) {
      due = @began_for(crate.outline, at)
      is_excused = @opened.has(due) or @gave_way(crate.outline, due)
      if not (@was_in_a_draw[due] or had_a_turn.has(due) or is_excused) { pieces.insert(0, due) }
    }

    missed.push(Note(crate, at, :passed_over(pass.track), pieces))
  }

  missed.filter(it => not it.keys.is_empty())
}

// The piece that had waited longest, by the count of the innermost resuming folder that holds it.
fn Misses.began_for(self, outline: Outline, round: Size) -> Size {
  var due = round
  for at in round..outline.end_of(round) {
    if @places[at] is some(place) and at <= due < outline.end_of(at) { due = place.piece_at }
  }

  due
}
