// Outlines as plain trees, for tests that mustn't lean on the helpers that they check. Nothing here
// calls a method of an Outline, or asks a track for its key.
import format { Flat }
import random { Rng }
import ./history { EarlierQueue, Hearing }
import ./outline { Folder, Item, Outline, Row, RowId, Way }
import ./track { Track }

pub data Node { id: RowId, item: Item, children: List<Node> = [] }

// A drawn track is known by the numbers that end its title and its artist, however those are
// spelled. Artist 0 is no artist.
pub data Song { title: Int, artist: Int }

pub fn song_of(track: Track) -> Song {
  Song { title: number_of(track.title), artist: number_of(track.artist) }
}

pub fn number_of(name: Str) -> Int { name.cut_last('#').1?.to_int() else 0 }

// The node and all below it, from top to bottom.
pub fn Node.all(self) -> List<Node> { [self].list() + @children.flat_map(child => child.all()) }

pub fn Node.holds(self, id: RowId) -> Bool { @id == id or @children.any(child => child.holds(id)) }

pub fn Node.tracks(self) -> List<Track> {
  if @item is :track(track) { [track] } else { @children.flat_map(child => child.tracks()) }
}

pub fn Node.songs(self) -> List<Song> { @tracks().map(track => song_of(track)) }

pub fn Node.seconds(self) -> Int { @tracks().sum(track => Int(track.seconds)) }

pub fn Node.way(self) -> Way? {
  if @item is :folder(folder) { folder.way } else { none }
}

// Whether it plays as one entry of a queue.
pub fn Node.is_entry(self) -> Bool { @way() is none or @way() == :unbroken }

// The tracks and works in it that aren't inside a work.
pub fn Node.entries(self) -> List<Node> {
  if @is_entry() { [self] } else { @children.flat_map(child => child.entries()) }
}

pub fn Node.rows(self, depth: Size = 0) -> List<Row> {
  [Row { id: @id, depth, item: @item }].list() + @children.flat_map(child => child.rows(depth + 1))
}

pub fn Node.outline(self) -> Outline { Outline { rows: @rows() } }

// The three rules, for an outline that has this node at its top.
pub fn Node.allows(self, tracks: [Track], limit: Int) -> Bool {
  songs = tracks.map(track => song_of(track))
  works = @all().filter(node => node.way() == :unbroken).map(work => work.songs())
  tracks.sum(track => Int(track.seconds)) <= limit
    and Set.of(songs).size == songs.size
    and works.all(work => {
      start = songs.find_where(song => work.has(song)) else return true
      songs[start..].first_items(work.size) == work
    })
}

// What the dealer is given. Each node's id is its position in the outline.
pub data Commute { top: Node, limit: Size, earlier: List<EarlierQueue> }

// A queue of which nothing is known but its tracks, and how many of those were asked for.
pub fn heard_queue(number: u32, tracks: [Track], requested: Size = 0) -> EarlierQueue {
  EarlierQueue { number, hearing: Flat(Hearing { tracks: tracks.list(), requested }) }
}

const titles: List<Text> = ["Don't Stop", "DON’T  STOP", " don't\u{a0}stop"]
const artists: List<Text> = ["Beyoncé", "BEYONCE\u{301}", " beyoncé "]

// With few titles, tracks are often filed twice and works overlap. With many, most of them can
// play.
type Drawing { rng: Rng, title_count: Int, next_id: RowId = 0 }

fn Drawing.track(edit self) -> Track {
  (title, artist) = (@rng.below(@title_count), @rng.below(5))
  Track {
    title: "{titles[@rng.below(3)]} #{title}",
    artist: if artist == 0 { "" } else { "{artists[@rng.below(3)]} #{artist}" },
    seconds: 60 * @rng.between(1, 4) + @rng.below(2),
  }
}

fn Drawing.node(edit self, depth: Int) -> Node {
  id = copy @next_id
  @next_id += 1
  if depth > 0 and (id > 40 or @rng.below(5) < depth) { return Node { id, item: :track(@track()) } }

  // An unbroken top folder would leave the dealer nothing to choose, so it's rare.
  can_be_work = depth > 0 or @rng.chance(0.1)
  ways = Way.all.filter(way => way != :unbroken or can_be_work)
  folder = Folder {
    name: "f{id}",
    way: ways[@rng.below(ways.size)],
    picks: @rng.between(1, 3),
    resumes: @rng.chance(0.5),
  }

  var children = List<Node>()
  for _ in 0..@rng.below(5) + (if depth == 0 { 2 } else { 0 }) { children.push(@node(depth + 1)) }
  Node { id, item: :folder(folder), children }
}

// Each earlier queue has some of the tracks, in any order. Now and then there are more than are
// remembered.
fn Drawing.earlier(edit self, tracks: [Track]) -> List<EarlierQueue> {
  (count, chance) = if @rng.below(8) == 0 {
    (@rng.between(48, 54), 0.02)
  } else {
    (@rng.below(6), 0.4)
  }

  var earlier = List<EarlierQueue>()
  for number in 1..=count {
    var heard = List<Track>()
    for track in tracks {
      if @rng.chance(chance) { heard.push(track) }
    }

    @rng.shuffle(edit heard)
    earlier.push(heard_queue(u32(number), heard))
  }

  earlier
}

// Generated lists seldom nest deeply, so these are drawn from a generated seed.
pub fn drawn_commutes(seed: Int, count: Size) -> List<Commute> {
  List.filled_by(count, index => {
    var drawing = Drawing { rng: random.stream(seed, index), title_count: [3, 20, 999][index % 3] }
    top = drawing.node(0)
    limit = 60 * drawing.rng.below(top.seconds() / 40 + 2)
    Commute { top, limit, earlier: drawing.earlier(top.tracks()) }
  })
}

fn Node.moved_down(self, rows: RowId) -> Node {
  Node { id: @id + rows, item: @item, children: @children.map(child => child.moved_down(rows)) }
}

// An outline that plays four minutes of news, and then a resuming folder with this node in it.
pub fn after_the_news(node: Node) -> Node {
  news = Track { title: "News #1000", artist: "{artists[0]} #1", seconds: 240 }
  round = Folder { name: "Round", way: :in_order, resumes: true }
  Node {
    id: 0,
    item: :folder(Folder { name: "Top", way: :in_order }),
    children: [
      Node { id: 1, item: :track(news) },
      Node { id: 2, item: :folder(round), children: [node.moved_down(3)] },
    ],
  }
}

// The same outline, in which most tracks have a location, and a few share theirs.
pub fn Node.located(self, seed: Int) -> Node {
  var rng = random.stream(seed, @id), item = copy @item
  if edit item is :track(track) and rng.chance(0.8) {
    track.location = if rng.chance(0.2) { "shared {rng.below(2)}.mp3" } else { "{@id}.mp3" }
  }

  Node { id: @id, item, children: @children.map(child => child.located(seed)) }
}
