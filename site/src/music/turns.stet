// How each way of playing decides what its folder offers next.
//
// A folder passes its share of the next draw down to its children: all of it to one child if it
// plays in order or alternates, and a part to each if it shuffles or picks. The pieces that end up
// with a share are the ones on offer.
//
// A resuming folder and all the folders inside it play one round. At first they only offer what's
// ahead of where each began. Once nothing is, they all go on from their tops.
import ./history { Waits }
import ./outline { Folder, Outline }
import ./pieces { Crate }
import ./queue { Queue }
import ./resuming { is_resuming, resume_at }

// What a folder did to let a piece through. Numbers count from 1.
pub type Choice =
  | in_order(number: Int, of: Int)
  | resumed(number: Int, of: Int)
  | drawn(among: Int)
  | took_turn
  | picked(number: Int, of: Int, among: Int)

pub data Step { folder_at: Size, child_at: Size, choice: Choice }

// How far a folder has got in this queue.
type Progress {
  folder: Folder,
  children: List<Size>,
  // The child that it begins at, if it's resuming.
  start: Size?,
  // The outermost resuming folder that holds it, which may be itself.
  round: Size?,
  // The children that have played, in the order in which they began.
  begun: List<Size> = [],
  latest: Size? = none,
}

// `folders` is keyed by position, and lists a folder before the ones inside it.
pub type Turns { folders: Map<Size, Progress> }

// Each list has a number for each row. Its stock is how many more pieces it's expected to give, and
// its share is its part of the next draw. For a row in a round, `ahead` is the stock that comes
// before the round goes back to the top.
pub data Offers { stocks: List<F64>, ahead: List<F64>, shares: List<F64> }

pub fn Turns.new(crate: Crate, limit: Size, waits: Waits) -> Turns {
  var folders = Map<Size, Progress>(), round_at = 0, round_end = 0
  for at, row in crate.outline.rows {
    if crate.slots[at] is :folder and row.item is :folder(folder) {
      resumes = is_resuming(crate.outline, at)
      if resumes and at >= round_end { (round_at, round_end) = (at, crate.outline.end_of(at)) }
      folders[at] = Progress {
        folder,
        children: crate.outline.children_of(at),
        start: if resumes { resume_at(crate, limit, waits, at) } else { none },
        round: if at < round_end { round_at } else { none },
      }
    }
  }

  Turns { folders }
}

pub fn Turns.offers(self, crate: Crate, queue: Queue) -> Offers {
  var stocks = crate.slots.map(slot => {
    if slot is :piece(piece) and queue.accepts(piece) { 1.0 } else { 0.0 }
  })

  var ahead = copy stocks
  for at in reverse 0..stocks.size {
    progress = @folders.get(at) else continue
    stocks[at] = progress.stock(stocks)
    if progress.round is not none { ahead[at] = progress.stock(ahead, progress.start else 0) }
  }

  var shares = List.filled(stocks.size, 0.0)
  if stocks[0] > 0.0 { shares[0] = 1.0 }
  for at, progress in @folders {
    if shares[at] == 0.0 { continue }
    pulls = if progress.is_on_first_pass(ahead) {
      progress.pulls(ahead, progress.start else 0)
    } else {
      progress.pulls(stocks)
    }

    total = pulls.sum()
    for i, child in progress.children { shares[child] = shares[at] * pulls[i] / total }
  }

  Offers { stocks, ahead, shares }
}

// Moves on each folder above the piece at `at`, and returns what they did, from the outermost in.
pub fn Turns.take_turn(edit self, outline: Outline, at: Size, offers: Offers) -> List<Step> {
  path = outline.folders_above(at) + [at]
  var steps = List<Step>()
  for level in 1..path.size {
    (folder_at, child_at) = (path[level - 1], path[level])
    edit progress = @folders.get(folder_at) else panic("no piece is inside a work")
    steps.push(Step { folder_at, child_at, choice: progress.choose(child_at, offers) })
  }

  steps
}

// Whether it's in a round that has yet to go back to the top.
fn Progress.is_on_first_pass(self, ahead: [F64]) -> Bool { @round is some(at) and ahead[at] > 0.0 }

fn Progress.stock(self, stocks: [F64], from: Int = 0) -> F64 {
  if @folder.way == :pick { return @pick_pulls(stocks).sum() }
  @children.sum(child => if child >= from { stocks[child] } else { 0.0 })
}

// How strongly each child pulls on the folder's share.
fn Progress.pulls(self, stocks: [F64], from: Int = 0) -> List<F64> {
  match @folder.way {
    :shuffle => @children.map(child => stocks[child])
    :pick => @pick_pulls(stocks)
    :in_order | :unbroken => @only(@first_in_stock(stocks, from))
    :alternate => {
      after_latest = @latest.map(latest => latest + 1) else 0
      next = @first_in_stock(stocks, after_latest)
      @only(if next is none { @first_in_stock(stocks) } else { next })
    }
  }
}

fn Progress.first_in_stock(self, stocks: [F64], from: Int = 0) -> Size? {
  @children.filter(child => child >= from and stocks[child] > 0.0).first()
}

fn Progress.only(self, chosen: Size?) -> List<F64> {
  @children.map(child => if child == chosen { 1.0 } else { 0.0 })
}

// A child that has been picked plays on. The rest have equal chances of the picks that are left,
// and between them they pull as hard as those picks are expected to.
fn Progress.pick_pulls(self, stocks: [F64]) -> List<F64> {
  waiting = @children.filter(child => stocks[child] > 0.0 and not @begun.has(child))
  picks_left = min(@folder.picks - @begun.size, waiting.size)
  count = F64(max(waiting.size, 1))
  expected = waiting.sum(child => stocks[child]) / count * F64(picks_left)
  @children.map(child => {
    if stocks[child] == 0.0 or @begun.has(child) { stocks[child] } else { expected / count }
  })
}

fn Progress.choose(edit self, child: Size, offers: Offers) -> Choice {
  is_at_start = @latest is none and @start == child and @is_on_first_pass(offers.ahead)
  has_skipped_ahead = is_at_start and child != @children[0]
  @begun.push_unique(child)
  @latest = child
  match @folder.way {
    :in_order if has_skipped_ahead => :resumed(number_in(@children, child), @children.size)
    :in_order | :unbroken => :in_order(number_in(@children, child), @children.size)
    :shuffle => :drawn(@children.count(it => offers.shares[it] > 0.0))
    :alternate => :took_turn
    :pick => :picked(number_in(@begun, child), min(@folder.picks, @children.size), @children.size)
  }
}

fn number_in(children: [Size], child: Size) -> Int {
  1 + (children.find(child) else panic("the child is one of these"))
}
