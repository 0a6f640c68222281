// How each way of playing decides what its folder offers next.
//
// A folder passes its share of the next draw down to its children: all of it to one child if it
// plays in order or alternates, and a part to each if it shuffles or picks. The pieces that end up
// with a share are the ones on offer.
//
// A resuming folder and all the folders inside it play one round. At first they only offer what's
// ahead of where each began. Once nothing is, they all go on from their tops.
import ./outline { Folder, Outline }
import ./picking { has_played, is_passed_over, is_unpicked }
import ./pieces { Crate, Piece, is_inside_work }
import ./queue { Queue }
import ./resuming { Place }

part proofs/turns

// What a folder did to let a piece through. Numbers count from 1.
pub type Choice =
  | in_order(number: Int, of: Int)
  | resumed(number: Int, of: Int)
  | drawn(among: Int)
  | took_turn
  | picked(number: Int, of: Int, among: Int)

pub data Step { folder_at: Size, child_at: Size, choice: Choice }

// How far a folder has got in this queue.
type Progress {
  folder: Folder,
  children: List<Size>,
  // The child that it begins at, if it's resuming.
  start: Size?,
  // The outermost resuming folder that holds it, which may be itself.
  round: Size?,
  // The children that have played, in the order in which they began.
  begun: List<Size> = [],
  latest: Size? = none,
}
  claim @begun.all_distinct(child => child)

// How far all the folders have got. There's a place for each row, which is filled if the dealer
// sees a folder there.
pub type QueueProgress { folders: List<Progress?> }

// Whether this is how far a crate's folders have got by playing some pieces.
pub spec fn QueueProgress.follows(self, crate: Crate, pieces: [Piece]) -> Bool {
  @fits(crate) and @is_nested() and @remembers(crate.outline, pieces)
}

// Each list has a number for each row. Its stock is how many more pieces it's expected to give, and
// its share is its part of the next draw. For a row in a round, `ahead` is the stock that comes
// before the round goes back to the top.
pub data Offers { stocks: List<F64>, ahead: List<F64>, shares: List<F64> }

pub fn QueueProgress.new(crate: Crate, places: [Place?]) -> QueueProgress {
  claim result.follows(crate, [])

  // `rounds` has the round that each row's folder has handed down to it.
  var folders = List<Progress?>(), rounds = List<Size?>.filled(crate.slots.size, none)
  for at, row in crate.outline.rows {
    invariant folders.size == at and are_for(folders, crate) and rounds.size == crate.slots.size
    invariant every i, it in folders {
      it is not some(progress) or (progress.begun.is_empty() and progress.hands_down(rounds, i))
    }

    invariant every i, round in rounds { (round else 0) <= i }

    if crate.slots[at] is :folder and row.item is :folder(folder) {
      (start, children) = (places[at]?.child_at, crate.outline.children_of(at))
      round: Size? = if start is not none and rounds[at] is none { at } else { rounds[at] }
      spec handed = rounds
      for child in children { rounds[child] = round }
      prove every i, it in rounds {
        it == if children.has(i) { round } else { handed[i] }
      }

      folders.push(Progress { folder, children, start, round })
    } else {
      folders.push(none)
    }
  }

  QueueProgress { folders }
}

pub fn QueueProgress.offers(self, crate: Crate, queue: Queue) -> Offers {
  proved require @follows(crate, queue.pieces)
  claim result.shares.size == crate.slots.size

  // A piece is only offered if it can come next, and if any can, one is.
  claim every at, share in result.shares {
    if share > 0.0 and crate.slots[at] is :piece(_) { can_come_next(crate, queue, at) }
  }

  claim if any at in 0..crate.slots.size { can_come_next(crate, queue, at) } {
    any at, share in result.shares { share > 0.0 and crate.slots[at] is :piece(_) }
  }

  (stocks, ahead) = @take_stock(crate, queue)
  shares = @share_out(stocks, ahead)
  prove every at in 0..shares.size {
    if can_come_next(crate, queue, at) { stocks[0] > 0.0 }
  } by {
    @stock_reaches_the_top(crate, queue.pieces, stocks, ahead, at, at)
  }

  prove every at in 0..shares.size {
    if shares[at] > 0.0 { not is_unpicked(crate.outline, queue.pieces, at) }
  } by {
    @a_share_is_picked(crate, queue.pieces, shares, at)
  }

  Offers { stocks, ahead, shares }
}

// Whether there's a piece at this row that the queue has room for, and that no pick has left out.
pub spec fn can_come_next(crate: Crate, queue: Queue, at: Size) -> Bool {
  at < crate.slots.size
    and crate.slots[at] is :piece(piece)
    and queue.accepts(piece)
    and not is_unpicked(crate.outline, queue.pieces, at)
}

// Works out `stocks` and `ahead`, from the pieces up.
fn QueueProgress.take_stock(self, crate: Crate, queue: Queue) -> (List<F64>, List<F64>) {
  proved require @is_nested() and @folders.size == crate.slots.size
  claim result.0.size == result.1.size == @folders.size
  claim every at in 0..@folders.size { @is_counted(result.0, result.1, at) }
  claim every at, slot in crate.slots {
    if @folders[at] is none {
      (result.0[at] > 0.0) == (slot is :piece(piece) and queue.accepts(piece))
    }
  }

  var stocks = crate.slots.map(slot => {
    if slot is :piece(piece) and queue.accepts(piece) { 1.0 } else { 0.0 }
  })

  var ahead = copy stocks
  spec first = stocks
  for at in reverse 0..stocks.size {
    invariant every row in at..stocks.size { @is_counted(stocks, ahead, row) }
    invariant every row in 0..stocks.size {
      if @folders[row] is none {
        (stocks[row] > 0.0) == (first[row] > 0.0) and (ahead[row] > 0.0) == (first[row] > 0.0)
      }
    }

    progress = @folders[at] else continue
    stocks[at] = progress.stock(stocks)
    ahead[at] = if progress.round is none {
      0.0
    } else {
      progress.stock(ahead, progress.start else 0)
    }
  }

  (stocks, ahead)
}

// Works out `shares`, from the top folder down.
fn QueueProgress.share_out(self, stocks: [F64], ahead: [F64]) -> List<F64> {
  proved require @is_nested() and stocks.size == ahead.size == @folders.size and stocks.size > 0
  proved require every at in 0..@folders.size { @is_counted(stocks, ahead, at) }
  claim result.size == stocks.size
  claim every at, share in result {
    if share > 0.0 { @can_give(stocks, ahead, at) }
  }

  claim every at in 1..result.size {
    if result[at] > 0.0 { @is_admitted(result, at) }
  }

  claim if stocks[0] > 0.0 {
    any at, share in result { share > 0.0 and @folders[at] is none }
  }

  var shares = List.filled(stocks.size, 0.0)
  if stocks[0] > 0.0 { shares[0] = 1.0 }
  for at in 0..stocks.size {
    invariant every row, share in shares {
      if share > 0.0 { @can_give(stocks, ahead, row) }
    }

    // Some of the top folder's share has reached a piece, or is still on its way down.
    invariant if stocks[0] > 0.0 {
      any row, share in shares { share > 0.0 and (row >= at or @folders[row] is none) }
    }

    if shares[at] > 0.0 and @folders[at] is some(progress) {
      pulls = if progress.is_on_first_pass(ahead) {
        progress.pulls(ahead, progress.start else 0)
      } else {
        progress.pulls(stocks)
      }

      // A folder only gets a share if it has a child to pass it to.
      prove any pull in pulls { pull > 0.0 }
      divide(edit shares, at, progress.children, pulls)
    }
  }

  shares
}

// Divides a folder's share among its children, as hard as they pull.
fn divide(edit shares: List<F64>, at: Size, children: [Size], pulls: [F64]) {
  spec before = old shares
  proved require at < shares.size
    and children.size == pulls.size
    and every child in children { child < shares.size }
  claim shares.size == before.size
  claim every row, share in shares {
    (share > 0.0)
      == (before[row] > 0.0 or any i, child in children { child == row and pulls[i] > 0.0 })
  }

  (whole, total) = (copy shares[at], total_of(pulls))
  for i, child in children {
    if pulls[i] > 0.0 { shares[child] = above_zero(whole * pulls[i] / total) }
  }
}

// What each folder above a piece does to let it come next, from the outermost in.
pub fn QueueProgress.steps_to(self, crate: Crate, at: Size, offers: Offers) -> List<Step> {
  path = crate.outline.folders_above(at) + [at]
  List.filled_by(path.size - 1, level => {
    (folder_at, child_at) = (path[level], path[level + 1])
    progress = @folders[folder_at] else panic("no piece is inside a work")
    Step { folder_at, child_at, choice: progress.choice_of(child_at, offers) }
  })
}

// Moves on each folder above a piece, which was either on offer or asked for.
pub fn QueueProgress.take_turn(edit self, crate: Crate, queue: Queue, at: Size, is_request: Bool) {
  proved require @follows(crate, queue.pieces)
    and at < crate.slots.size
    and crate.slots[at] is :piece(_)
  claim crate.slots[at] is :piece(piece) and @follows(crate, queue.pieces + [piece])

  path = crate.outline.folders_above(at) + [at]
  for level in 1..path.size {
    invariant every folder_at in 0..@folders.size {
      every child: Size {
        @has_begun(folder_at, child)
          == ((old self).has_begun(folder_at, child)
            or any done in 1..level { path[done - 1] == folder_at and path[done] == child })
      }
    }

    edit progress = @folders[path[level - 1]] else panic("no piece is inside a work")
    progress.let_in(path[level], is_request)
  }

  proof path_has_each_step(crate.outline, path, at)
  proof @remembers_one_more(old self, crate.outline, queue.pieces, crate.piece_at(at))
}

// Whether it's in a round that has yet to go back to the top.
fn Progress.is_on_first_pass(self, ahead: [F64]) -> Bool { @round is some(at) and ahead[at] > 0.0 }

fn Progress.stock(self, stocks: [F64], from: Int = 0) -> F64 {
  proved require @is_within(stocks.size)
  claim (result > 0.0) == @has_stock(stocks, from)

  if @folder.way == :pick { return total_of(@pick_pulls(stocks)) }
  total_of(@children.map(child => if child >= from { stocks[child] } else { 0.0 }))
}

// How strongly each child pulls on the folder's share.
fn Progress.pulls(self, stocks: [F64], from: Int = 0) -> List<F64> {
  proved require @is_within(stocks.size)
  claim result.size == @children.size
  claim every i, child in @children {
    if result[i] > 0.0 { stocks[child] > 0.0 and @admits(child) }
  }

  claim if @has_stock(stocks, from) {
    any pull in result { pull > 0.0 }
  }

  match @folder.way {
    :shuffle => @children.map(child => stocks[child])
    :pick => @pick_pulls(stocks)
    :in_order | :unbroken => @only(@first_in_stock(stocks, from))
    :alternate => {
      after_latest = @latest.map(latest => latest + 1) else 0
      next = @first_in_stock(stocks, after_latest)
      @only(if next is none { @first_in_stock(stocks) } else { next })
    }
  }
}

fn Progress.first_in_stock(self, stocks: [F64], from: Int = 0) -> Size? {
  @children.filter(child => child >= from and stocks[child] > 0.0).first()
}

fn Progress.only(self, chosen: Size?) -> List<F64> {
  @children.map(child => if child == chosen { 1.0 } else { 0.0 })
}

// A child that has been picked plays on. The rest have equal chances of the picks that are left,
// and between them they pull as hard as those picks are expected to.
fn Progress.pick_pulls(self, stocks: [F64]) -> List<F64> {
  proved require @is_within(stocks.size) and @folder.way == :pick
  claim result.size == @children.size
  claim every i, child in @children {
    (result[i] > 0.0) == (stocks[child] > 0.0 and @admits(child))
  }

  waiting = @children.filter(child => stocks[child] > 0.0 and not @begun.has(child))
  picks_left = min(@folder.picks - @begun.size, waiting.size)
  count = F64(max(waiting.size, 1))
  expected = waiting.sum(child => stocks[child]) / count * F64(picks_left)
  pull = if @begun.size < @folder.picks { above_zero(expected / count) } else { 0.0 }
  @children.map(child => if stocks[child] > 0.0 and not @begun.has(child) {
    pull
  } else {
    stocks[child]
  })
}

// It skips the zeros, so that a proof can tell when the total is above zero.
fn total_of(weights: [F64]) -> F64 {
  claim (result > 0.0) == any weight in weights { weight > 0.0 }

  var total = 0.0
  for at, weight in weights {
    invariant total >= 0.0 and (total > 0.0) == any it in weights[..at] { it > 0.0 }

    if weight > 0.0 { total += weight }
  }

  total
}

// Zero means that there's nothing to give, so a division mustn't round down to it.
fn above_zero(weight: F64) -> F64 {
  claim result > 0.0

  if weight > 1e-300 { weight } else { 1e-300 }
}

fn Progress.let_in(edit self, child: Size, is_request: Bool) {
  claim @folder == old @folder and @children == old @children and @round == old @round
  claim every it: Size { @begun.has(it) == (it == child or (old @begun).has(it)) }

  // A request uses up a pick, or its child's turn in an Alternate folder. But a folder that plays
  // in order has yet to begin.
  @begun.push_unique(child)
  if not is_request or @folder.way == :alternate { @latest = child }
}

// What the folder does if it lets this child in next.
fn Progress.choice_of(self, child: Size, offers: Offers) -> Choice {
  is_at_start = @latest is none and @start == child and @is_on_first_pass(offers.ahead)
  has_skipped_ahead = is_at_start and child != @children[0]
  match @folder.way {
    :in_order if has_skipped_ahead => :resumed(@number_of(child), @children.size)
    :in_order | :unbroken => :in_order(@number_of(child), @children.size)
    :shuffle => :drawn(@children.count(it => offers.shares[it] > 0.0))
    :alternate => :took_turn
    :pick => {
      picked_before = @begun.find(child) else @begun.size
      :picked(picked_before + 1, min(@folder.picks, @children.size), @children.size)
    }
  }
}

fn Progress.number_of(self, child: Size) -> Int {
  1 + (@children.find(child) else panic("the child is one of these"))
}
