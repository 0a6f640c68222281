// Whether each row of the outline gets its turn, and if it doesn't, why not.
import ./albums { is_resuming }
import ./dealer
import ./forecast { Tally, forecast_queues }
import ./lengths { clock }
import ./outline { Outline, RowId }
import ./pieces { Crate, Obstacle, can_play, is_inside_work, pieces_can_play }
import ./waits { Waits }

// A row that's in fewer of the forecast's queues than this seldom gets a turn.
pub const seldom_below = 10

pub type Standing =
  | regular(turns: Int)
  | seldom(turns: Int)
  | cannot_play
  | empty
  | part_of_work
  // The row is newer than the forecast.
  | unknown

// Whether a row has tracks, but nothing that it holds would make a queue. A row inside a work has
// no mark of its own.
pub spec fn is_shut_out(outline: Outline, at: Size, limit: Size) -> Bool {
  at < outline.rows.size
    and not is_inside_work(outline, at)
    and not outline.tracks_in(at).is_empty()
    and every inner in 0..outline.rows.size {
      not outline.holds(at, inner) or not can_play(outline, inner, limit)
    }
}

// A standing for each row. `cannot_play` follows from the rules, and isn't left to the forecast's
// luck.
pub fn standings(crate: Crate, limit: Size, tally: Tally) -> List<Standing> {
  claim result.size == crate.outline.rows.size
  claim every at, standing in result {
    (standing is :cannot_play) == is_shut_out(crate.outline, at, limit)
  }

  proof pieces_can_play(crate, limit)
  playable = crate.slots.map(slot => slot is :piece(piece) and piece.seconds <= limit)
  List.filled_by(crate.slots.size, at => {
    if crate.slots[at] is :inside_work { return :part_of_work }
    end = crate.outline.end_of(at)
    if crate.outline.rows[at..end].all(row => row.item is :folder(_)) { return :empty }
    prove every inner in at..end {
      playable[at..end][inner - at] == can_play(crate.outline, inner, limit)
    }

    prove is_shut_out(crate.outline, at, limit) == not playable[at..end].has(true)
    if not playable[at..end].has(true) { return :cannot_play }
    turns = tally.turns.get(crate.outline.rows[at].id) else return :unknown
    if turns < seldom_below { :seldom(turns) } else { :regular(turns) }
  })
}

// The mark is never a false alarm: no queue takes an entry from a row that has it.
pub proof fn a_marked_row_is_never_dealt(
  crate: Crate,
  limit: Size,
  tally: Tally,
  waits: Waits,
  seed: Int,
  asked: RowId?,
) {
  claim if dealer.deal(crate, limit, waits, seed, asked: asked) returns dealt {
    every at, standing in standings(crate, limit, tally) {
      every piece in dealt.queue.pieces {
        not (standing is :cannot_play and crate.outline.holds(at, piece.at))
      }
    }
  }
}

// The rows inside a folder that need a look, leaving out those inside another that does. A single
// track is seldom heard in any large collection, so only one that can't play is listed.
pub fn neglected_in(outline: Outline, standings: [Standing], folder_at: Size) -> List<Size> {
  var found = List<Size>(), skip_to = 0
  for at in folder_at + 1..outline.end_of(folder_at) {
    if at >= skip_to and is_neglected(standings[at], outline.rows[at].item is :folder(_)) {
      found.push(at)
      skip_to = outline.end_of(at)
    }
  }

  found
}

pub fn is_neglected(standing: Standing, is_folder: Bool) -> Bool {
  standing is :cannot_play or (is_folder and standing is :seldom(_))
}

pub fn explain(crate: Crate, limit: Size, standings: [Standing], at: Size) -> Text {
  match standings[at] {
    :regular(turns) => "Gets a turn in about {turns} of the next {forecast_queues} queues."
    :seldom(turns) => {
      count = if turns == 0 { "none" } else { "only {turns}" }
      "Got a turn in {count} of {forecast_queues} trial queues. {why_seldom(crate, limit, standings, at)}"
    }
    :cannot_play => why_never(crate, limit, at)
    :empty => "It has no tracks yet."
    :part_of_work => {
      work = crate.outline.work_above(at) else panic("the row is inside a work")
      "Plays only as part of {name_at(crate, work)}, which is unbroken."
    }
    :unknown => "Dealing some trial queues…"
  }
}

fn why_never(crate: Crate, limit: Size, at: Size) -> Text {
  match crate.slots[at] {
    :piece(piece) => "It lasts {clock(piece.seconds)}, and the commute is only {clock(limit)}."
    :barred(obstacle) => describe_obstacle(crate, obstacle)
    else => "Nothing in it can play."
  }
}

fn describe_obstacle(crate: Crate, obstacle: Obstacle) -> Text {
  advice = "If they're different recordings, change one's title."
  match obstacle {
    :empty => "It has no tracks yet."
    :repeats(track) => "It lists {track.title} twice, and no queue repeats a track. {advice}"
    :would_break(work) => "Playing it from here would break up {name_at(crate, work)}, which has the same music. {advice}"
  }
}

fn why_seldom(crate: Crate, limit: Size, standings: [Standing], at: Size) -> Text {
  if crate.slots[at] is :piece(piece) and piece.seconds * 2 > limit {
    return "It takes up most of the commute, so it only fits if it's drawn early."
  }

  if is_all_filed_elsewhere(crate, at) {
    return "What it has is filed elsewhere too, and may play from there first."
  }

  blame_a_folder(crate, standings, at)
}

fn is_all_filed_elsewhere(crate: Crate, at: Size) -> Bool {
  end = crate.outline.end_of(at)
  elsewhere = Set.of(crate.keys_at(crate.pieces_in(0).filter(it => not at <= it < end)))
  crate.keys_at(crate.pieces_in(at)).all(key => elsewhere.has(key))
}

// It's the folder above the row that passes on the smallest part of its own turns.
fn blame_a_folder(crate: Crate, standings: [Standing], at: Size) -> Text {
  path = crate.outline.folders_above(at) + [at]
  levels = List
    .filled_by(path.size - 1, level => (path[level], path[level + 1]))
    .filter(level => turns_of(standings[level.0]) > 0)
  (parent, child) = levels.min_by(((above, below)) => {
    turns_of(standings[below]) * 1000 / turns_of(standings[above])
  }) else return ""

  folder = crate.outline.rows[parent].folder() else panic("only a folder holds a row")
  (name, siblings) =
    (if child == at { "it" } else { name_at(crate, child) }, crate.outline.children_of(parent).size)
  match folder.way {
    :in_order if not is_resuming(crate.outline, parent) => "{folder.name} plays in order, and the commute tends to end before {name} comes up. Turn on its Resume to get further."
    :in_order | :unbroken => "{folder.name} takes many queues to come round to {name}."
    :alternate => "{folder.name} alternates, and the commute tends to end before {name} comes up."
    :pick => "{folder.name} picks {min(folder.picks, siblings)} of its {siblings} at a time."
    :shuffle => "{folder.name} has a lot of other music to shuffle {name} with."
  }
}

fn turns_of(standing: Standing) -> Int {
  if standing is :regular(turns) | :seldom(turns) { turns } else { 0 }
}

fn name_at(crate: Crate, at: Size) -> Text { crate.outline.rows[at].item.name() }
