// Why the dealer stops neither too soon nor too late. A stock above zero reaches the top folder
// from each piece that can come next, and a share above zero gets back down to such pieces alone.
part of turns

// Whether the folder would let a child play, if the child had something to give.
spec fn Progress.admits(self, child: Size) -> Bool {
  @folder.way != :pick or @begun.has(child) or @begun.size < @folder.picks
}

spec fn Progress.is_within(self, size: Int) -> Bool {
  every child in @children { child < size } and (@round is not some(at) or at < size)
}

// Whether a child that it would let play has something to give.
spec fn Progress.has_stock(self, stocks: [F64], from: Int) -> Bool {
  any child in @children {
    child < stocks.size
      and stocks[child] > 0.0
      and @admits(child)
      and (child >= from or @folder.way == :pick)
  }
}

// Whether it's the progress of the folder at this row.
spec fn Progress.is_for(self, outline: Outline, at: Size) -> Bool {
  at < outline.rows.size
    and outline.rows[at].item == :folder(@folder)
    and every child in @children { outline.is_parent(at, child) }
    and every child in 0..outline.rows.size {
      not outline.is_parent(at, child) or @children.has(child)
    }
}

// Whether there's a Progress for each row so far that's a folder to the dealer, and for no other.
spec fn are_for(folders: [Progress?], crate: Crate) -> Bool {
  folders.size <= crate.slots.size and every at, it in folders {
    (it is not none) == (crate.slots[at] is :folder)
      and (it is not some(progress) or progress.is_for(crate.outline, at))
  }
}

spec fn QueueProgress.fits(self, crate: Crate) -> Bool {
  @folders.size == crate.slots.size and are_for(@folders, crate)
}

// Whether a folder took its round from `rounds`, or began one, and has handed it to its children.
spec fn Progress.hands_down(self, rounds: [Size?], at: Size) -> Bool {
  at < rounds.size
    and (@round == rounds[at] or (rounds[at] is none and @round == some(at)))
    and every child in @children { child < rounds.size and rounds[child] == @round }
}

// Whether a folder's children come after it, and are in its round if it has one.
spec fn QueueProgress.is_nested(self) -> Bool {
  every at, it in @folders {
    it is not some(progress)
      or (progress.is_within(@folders.size)
        and (progress.round else 0) <= at
        and every child in progress.children {
          child > at
            and (@folders[child] is not some(inner)
              or inner.round == progress.round
              or (progress.round is none and inner.round == some(child)))
        })
  }
}

spec fn QueueProgress.has_begun(self, at: Int, child: Size) -> Bool {
  0 <= at < @folders.size and @folders[at] is some(progress) and progress.begun.has(child)
}

// Whether a row's stocks follow from its children's.
spec fn QueueProgress.is_counted(self, stocks: [F64], ahead: [F64], at: Size) -> Bool {
  at < @folders.size
    and stocks.size == ahead.size == @folders.size
    and if @folders[at] is some(progress) {
      (stocks[at] > 0.0) == progress.has_stock(stocks, 0)
        and (ahead[at] > 0.0)
          == (progress.round is not none and progress.has_stock(ahead, progress.start else 0))
    } else {
      (ahead[at] > 0.0) == (stocks[at] > 0.0)
    }
}

// Whether a row has something to give on the pass that it's on.
spec fn QueueProgress.can_give(self, stocks: [F64], ahead: [F64], at: Size) -> Bool {
  at < @folders.size
    and stocks.size == ahead.size == @folders.size
    and if @folders[at] is some(progress)
        and progress.round is some(round)
        and round < ahead.size
        and ahead[round] > 0.0 {
          ahead[at] > 0.0
        } else {
          stocks[at] > 0.0
        }
}

// Whether a row got its share from a folder that had one, and that would let it play.
spec fn QueueProgress.is_admitted(self, shares: [F64], at: Size) -> Bool {
  shares.size == @folders.size and at < shares.size and any parent in 0..at {
    shares[parent] > 0.0
      and @folders[parent] is some(progress)
      and progress.children.has(at)
      and progress.admits(at)
  }
}

// Whether each folder has begun just those of its children that the pieces came from.
spec fn QueueProgress.remembers(self, outline: Outline, pieces: [Piece]) -> Bool {
  every at, it in @folders {
    it is none or every child: Size {
      @has_begun(at, child) == (outline.is_parent(at, child) and has_played(outline, pieces, child))
    }
  }
}

proof fn QueueProgress.admits_unless_passed_over(
  self,
  crate: Crate,
  pieces: [Piece],
  at: Size,
  child: Size,
) {
  require @fits(crate) and @remembers(crate.outline, pieces)
  require crate.outline.is_parent(at, child) and crate.slots[at] is :folder
  claim @folders[at] is some(progress)
    and progress.admits(child) == not is_passed_over(crate.outline, pieces, at, child)

  outline = crate.outline
  if @folders[at] is some(progress) {
    prove every it: Size { progress.begun.has(it) == @has_begun(at, it) }
    listing_counts(
      progress.begun,
      outline.rows.size,
      it => outline.is_parent(at, it) and has_played(outline, pieces, it),
    )
  }
}

// A piece that no pick has left out counts in the stock of each folder above it, up to the top.
proof fn QueueProgress.stock_reaches_the_top(
  self,
  crate: Crate,
  pieces: [Piece],
  stocks: [F64],
  ahead: [F64],
  piece_at: Size,
  at: Size,
) {
  require @fits(crate) and @remembers(crate.outline, pieces)
  require every row in 0..@folders.size { @is_counted(stocks, ahead, row) }
  require crate.outline.holds(at, piece_at) and not is_inside_work(crate.outline, piece_at)
  require not is_unpicked(crate.outline, pieces, piece_at)
  require stocks.size == @folders.size and stocks[at] > 0.0
  claim stocks[0] > 0.0
  decreases at

  if crate.outline.parent_of(at) is some(parent) {
    prove crate.outline.holds(parent, piece_at)
    @admits_unless_passed_over(crate, pieces, parent, at)
    prove @is_counted(stocks, ahead, parent)
    @stock_reaches_the_top(crate, pieces, stocks, ahead, piece_at, parent)
  }
}

// A share only gets down to a row that no pick has left out.
proof fn QueueProgress.a_share_is_picked(
  self,
  crate: Crate,
  pieces: [Piece],
  shares: [F64],
  at: Size,
) {
  require @fits(crate) and @remembers(crate.outline, pieces)
  require at < shares.size == @folders.size and shares[at] > 0.0
  require every row in 1..shares.size { not (shares[row] > 0.0) or @is_admitted(shares, row) }
  claim not is_unpicked(crate.outline, pieces, at)
  decreases at

  outline = crate.outline
  if outline.parent_of(at) is some(parent) {
    prove @is_admitted(shares, at)

    @admits_unless_passed_over(crate, pieces, parent, at)
    @a_share_is_picked(crate, pieces, shares, parent)
  }
}

// A list that has just the numbers that pass a test, once each, is as long as their count.
proof fn listing_counts(listed: [Size], size: Size, passes: fn(Int) -> Bool) {
  require listed.all_distinct(it => it) and every it in listed { it < size }
  require every it in 0..size { listed.has(it) == passes(it) }
  claim listed.size == range_list(0, size).count(passes)

  passing = range_list(0, size).filter(passes)
  numbers = listed.map(it => Int(it))
  prove passing.all_distinct(it => it)
  prove every it in numbers { passing.has(it) } by {
    prove range_list(0, size)[it] == it and passes(it)
  }

  pigeonhole(numbers, it => it, passing)
  pigeonhole(passing, it => it, numbers)
}

proof fn QueueProgress.remembers_one_more(
  self,
  before: QueueProgress,
  outline: Outline,
  pieces: [Piece],
  piece: Piece,
) {
  require before.remembers(outline, pieces) and @folders.size == before.folders.size
  require every at, it in @folders { (it is none) == (before.folders[at] is none) }
  require every at in 0..@folders.size {
    every child: Size {
      @has_begun(at, child)
        == (before.has_begun(at, child)
          or (outline.is_parent(at, child) and outline.holds(child, piece.at)))
    }
  }

  claim @remembers(outline, pieces + [piece])
}

proof fn path_has_each_step(outline: Outline, path: [Size], at: Size) {
  require every outer in path { outline.holds(outer, at) }
  require every outer in 0..=at { not outline.holds(outer, at) or path.has(outer) }
  require path.size > 0
    and path[path.size - 1] == at
    and every level in 1..path.size { outline.is_parent(path[level - 1], path[level]) }
  claim every folder_at in 0..outline.rows.size {
    every child: Size {
      (outline.is_parent(folder_at, child) and outline.holds(child, at))
        == any level in 1..path.size { path[level - 1] == folder_at and path[level] == child }
    }
  }

  prove every child in 0..=at {
    if outline.holds(child, at) and child > 0 {
      any level in 1..path.size {
        path[level] == child and outline.is_parent(path[level - 1], child)
      }
    }
  }
}
