// A slow model of the ways of playing, which follows a dealt queue entry by entry. It works on
// plain trees, and remembers nothing but the entries so far and the turns that were missed.
// refereed.tests compares the dealer with it.
import ./trees { Commute, Node, Song, heard_queue, song_of }
import ./turns { Choice, Step }
import ./waits { Wait }

// When something had its turn: in which queue, counting from 1, how many tracks into it, and how
// many tracks were passed over from its last to that one, as a number below zero.
pub type When = (Int, Int, Int)

// A turn that every folder counts, that those above a Pick do, that one album gave to a request, or
// that it gave on going back to its top. The last two are no turns, but a request and what filled a
// trip, which the album has yet to come to.
pub type Kind = passed | unpicked | in_album | rewound | early | filled

// An entry that didn't play in its turn in a folder. `behind` is what was passed over after it.
pub data Skip { folder: Node, entry: Node, when: When, kind: Kind, behind: List<Song> = [] }

// Only a track's latest pass in a folder is counted. That can only matter if two folders passed
// things over before one entry.
fn recounted(skips: [Skip]) -> List<Skip> {
  skips.map(skip => {
    if skip.behind.is_empty() { return skip }
    again = skips
      .filter(
        it => it.kind == :passed and it.folder.id == skip.folder.id and it.when.0 > skip.when.0
      )
      .flat_map(it => it.entry.songs())
    Skip {
      ..skip,
      when: (skip.when.0, skip.when.1, -1 - skip.behind.count(it => not again.has(it))),
    }
  })
}

// `playable` has the entries that would make a queue by themselves, and `skips` are from the
// earlier queues. Those are in the commute as they were dealt, and `unheard` has the number of the
// queue and the song for each track that wasn't saved. `opener` is the entry that was asked for,
// which is the first of `played`.
pub data Referee {
  commute: Commute,
  playable: List<Node>,
  played: List<Node> = [],
  skips: List<Skip> = [],
  unheard: List<(u32, Song)> = [],
  opener: Node? = none,
}

pub fn Referee.new(commute: Commute, skips: [Skip] = []) -> Referee {
  playable = commute.top.entries().filter(entry => {
    entry.seconds() > 0 and commute.top.allows(entry.tracks(), commute.limit)
  })

  Referee { commute, playable, skips: recounted(skips) }
}

// Puts a track first, or the work that it's part of, unless that can't play.
pub fn Referee.ask_for(edit self, track: Node) {
  works = @playable.filter(it => it.way() == :unbroken and it.songs().has(track.songs()[0]))
  @opener = (@playable.filter(it => it.holds(track.id)) + works).first()
  if @opener is some(entry) { @played.push(copy entry) }
}

fn Referee.fits(self, entry: Node) -> Bool {
  songs = @played.flat_map(it => it.songs()) + entry.songs()
  @playable.any(it => it.id == entry.id)
    and Set.of(songs).size == songs.size
    and @played.sum(it => it.seconds()) + entry.seconds() <= @commute.limit
}

pub fn Referee.wait(self, entry: Node) -> Wait {
  songs = entry.songs()
  latest_first = @commute.earlier.reversed().first_items(50).list()
  since = latest_first.find_where(queue => queue.tracks().any(track => {
    songs.has(song_of(track)) and not @unheard.has((queue.number, song_of(track)))
  }))

  Wait { queues: since else latest_first.size, was_heard: since is not none }
}

fn Referee.queues_since_dealt(self, entry: Node) -> Int {
  songs = entry.songs()
  latest_first = @commute.earlier.reversed().first_items(50).list()
  latest_first.find_where(queue => queue.tracks().any(track => songs.has(song_of(track))))
    else latest_first.size
}

// The number, from 0, of the child that each of a folder's entries so far came from.
pub fn Referee.turns(self, folder: Node) -> List<Size> {
  @played.filter_map(entry => folder.children.find_where(child => child.holds(entry.id)))
}

// Whether a folder has dealt anything itself, which a request doesn't count for.
fn Referee.has_dealt(self, folder: Node) -> Bool {
  @played.any(entry => folder.holds(entry.id) and @opener != entry)
}

// The folders from the top down to a node, and the node.
fn path_to(node: Node, id: u32) -> List<Node> {
  below = node.children.first_where(child => child.holds(id)) else return [node]
  [node].list() + path_to(below, id)
}

fn Referee.resumes(self, folder: Node) -> Bool {
  folder.way() == :in_order
    and path_to(@commute.top, folder.id)
      .any(it => it.item is :folder(outer) and outer.way == :in_order and outer.resumes)
}

// The album that a folder in order is a side of, or else the folder itself.
fn Referee.album_of(self, folder: Node) -> Node {
  path = path_to(@commute.top, folder.id)
  if path.size > 1 and @resumes(path[path.size - 2]) {
    @album_of(path[path.size - 2])
  } else {
    folder
  }
}

fn is_about(skip: Skip, entry: Node) -> Bool {
  skip.folder.holds(entry.id) and skip.entry.songs().any(it => entry.songs().has(it))
}

// When an entry last had its turn, by the count of an album that holds it. A request isn't one.
fn Referee.last_turn(self, album: Node, entry: Node, counts_rewinding: Bool = true) -> When {
  var turns: List<When> = [(0, 0, 0)]
  for number, queue in @commute.earlier {
    for i, track in queue.tracks() {
      if i >= queue.hearing.value.requested and entry.songs().has(song_of(track)) {
        turns.push((number + 1, i, 0))
      }
    }
  }

  for skip in @skips {
    counts = match skip.kind {
      :passed => true
      :unpicked => album.holds(skip.folder.id)
      :in_album => album.id == skip.folder.id
      :rewound => album.id == skip.folder.id and counts_rewinding
      :early | :filled => false
    }

    // The queue that's being dealt only moves the filing that it skips. Once it's heard, that
    // counts for the track's copies too.
    is_heard = skip.when.0 <= @commute.earlier.size
    is_its_own = if is_heard { is_about(skip, entry) } else { skip.entry.id == entry.id }
    if counts and is_its_own { turns.push(skip.when) }
  }

  turns.max() else panic("there's at least one")
}

// Whether an entry filled a trip in an album, and has had no turn in a later queue.
fn Referee.is_filler(self, album: Node, entry: Node) -> Bool {
  @skips.any(skip => {
    skip.kind == :filled
      and skip.folder.id == album.id
      and is_about(skip, entry)
      and skip.when.0 >= @last_turn(album, entry).0
  })
}

// What filled a trip has waited just longer than the next entry round the album that didn't.
fn Referee.waiting_since(self, album: Node, entry: Node) -> When {
  if not @is_filler(album, entry) { return @last_turn(album, entry) }
  others = @playable.filter(it => album.holds(it.id) and not @is_filler(album, it))
  if others.first_where(it => it.id > entry.id) is some(next) { return @last_turn(album, next) }
  top = others.first() else return @last_turn(album, entry)
  (queue, track, step) = @last_turn(album, top)
  (queue, track, step - 1)
}

// What has waited longest comes first, and of those the topmost, unless it all had its turn in one
// queue. A turn between two queues is in neither, and filling a trip is none.
fn Referee.line(self, folder: Node, album: Node) -> List<Node> {
  waiting = @playable.filter(it => folder.holds(it.id)).map(it => (it, @waiting_since(album, it)))
  is_from_one = Set.of(waiting.map(it => it.1.0)).size == 1
    and waiting.all(it => it.1.1 >= 0 and not @is_filler(album, it.0))
  waiting
    .sorted_by(((it, when)) => (if is_from_one { (0, 0, 0) } else { when }, it.id))
    .map(it => it.0)
}

// Whether a Shuffle, Alternate or Pick is at work anywhere in it.
fn is_mixed(node: Node) -> Bool {
  not node.is_entry() and (node.way() != :in_order or node.children.any(it => is_mixed(it)))
}

// An album that begins at its top goes round in order from there, however it last played.
fn Referee.rewinding(self, album: Node) -> List<Skip> {
  if is_mixed(album) { return [] }
  line = @line(album, album)
  if line.map(it => @waiting_since(album, it)).is_sorted() { return [] }
  List.filled_by(line.size, i => {
    when = (@commute.earlier.size + 1, -1, i - line.size)
    Skip { folder: album, entry: line[i], when, kind: :rewound }
  })
}

// What has played early, where an album would begin. It has its turn just before this queue.
fn Referee.begun_after(self, album: Node) -> List<Skip> {
  early = @skips.filter(skip => skip.kind is :early | :filled and skip.folder.id == album.id)
  if early.is_empty() { return [] }
  asked = early.filter(skip => skip.kind == :early)
  line = @line(album, album)
  count = line.find_where(entry => {
    last = @last_turn(album, entry, counts_rewinding: false)
    is_asked = asked.any(skip => is_about(skip, entry) and skip.when.0 > last.0)
    not (is_asked or @is_filler(album, entry))
  }) else line.size

  List.filled_by(count, i => {
    Skip {
      folder: album,
      entry: line[i],
      when: (@commute.earlier.size + 1, -1, i),
      kind: :in_album,
    }
  })
}

fn Referee.due(self, folder: Node) -> Node? {
  album = @album_of(folder)
  begun_after = @begun_after(album)
  if begun_after.is_empty() { return @line(folder, album).first() }
  Referee { ..self, skips: @skips + @rewinding(album) + begun_after }.line(folder, album).first()
}

fn Referee.start(self, folder: Node) -> Size {
  if folder.way() != :in_order { return 0 }
  first = @due(folder) else return 0
  folder.children.find_where(child => child.holds(first.id)) else panic("the folder holds it")
}

// Where a folder stands in the round of a resuming folder, if it's in one.
pub type Lap = outside | ahead | from_the_top

// How many more entries each child is expected to give, if the folder lets it.
fn Referee.stocks(self, folder: Node, lap: Lap) -> List<F64> {
  stocks = folder.children.map(child => {
    if not child.is_entry() { return @stocks(child, lap).sum() }
    if @fits(child) { 1.0 } else { 0.0 }
  })

  if folder.item is :folder(picker) and picker.way == :pick {
    picked = Set.of(@turns(folder))
    others =
      List.filled_by(stocks.size, i => Size(i)).filter(i => stocks[i] > 0.0 and not picked.has(i))
    return List.filled_by(stocks.size, i => {
      if not others.has(i) { return stocks[i] }
      mean = others.sum(other => stocks[other]) / F64(others.size)
      mean * min(F64(picker.picks - picked.size) / F64(others.size), 1.0)
    })
  }

  start = if lap == :ahead { @start(folder) } else { 0 }
  List.filled_by(stocks.size, i => if i < start { 0.0 } else { stocks[i] })
}

pub data Offer { entry: Node, share: F64, steps: List<Step> }

pub fn Referee.offers(self, node: Node, outer_lap: Lap = :outside) -> List<Offer> {
  if node.is_entry() {
    return if @fits(node) { [Offer { entry: node, share: 1.0, steps: [] }] } else { [] }
  }

  :folder(folder) = node.item else panic("a track is an entry")
  begins_round = outer_lap == :outside and folder.way == :in_order and folder.resumes
  lap: Lap = if not begins_round {
    outer_lap
  } else if @stocks(node, :ahead).sum() > 0.0 {
    :ahead
  } else {
    :from_the_top
  }

  (stocks, turns, count) = (@stocks(node, lap), @turns(node), node.children.size)
  ready = List.filled_by(count, i => Size(i)).filter(i => stocks[i] > 0.0)
  chosen = match folder.way {
    :shuffle | :pick => ready
    :in_order | :unbroken => ready.first_items(1).list()
    :alternate => (ready.filter(i => i > (turns.last() else -1)) + ready).first_items(1).list()
  }

  chosen.flat_map(i => {
    choice: Choice = match folder.way {
      :in_order if lap == :ahead and not @has_dealt(node) and 0 < i == @start(node) =>
        :resumed(i + 1, count)
      :in_order | :unbroken => :in_order(i + 1, count)
      :shuffle => :drawn(chosen.size)
      :alternate => :took_turn
      :pick => {
        before = turns[..turns.find(i) else turns.size]
        :picked(Set.of(before).size + 1, min(folder.picks, count), count)
      }
    }

    step = Step { folder_at: node.id, child_at: node.children[i].id, choice }
    @offers(node.children[i], lap).map(offer => Offer {
      entry: offer.entry,
      share: offer.share * stocks[i] / chosen.sum(it => stocks[it]),
      steps: [step].list() + offer.steps,
    })
  })
}

pub fn artist_of(entry: Node) -> Int { song_of(entry.tracks()[0]).artist }

// How many tracks have played since the entry's artist did, up to three.
pub fn Referee.rest(self, entry: Node) -> Int {
  if artist_of(entry) == 0 { return 3 }
  latest_first = @played.flat_map(it => it.songs()).reversed()
  min(latest_first.find_where(song => song.artist == artist_of(entry)) else 3, 3)
}

// The offers whose artists have rested longest, each with its chance as its share.
pub fn Referee.draw(self, offers: [Offer]) -> List<Offer> {
  longest = offers.map(offer => @rest(offer.entry)).max()
  weighed = offers.filter(offer => @rest(offer.entry) == longest).map(offer => Offer {
    ..offer,
    share: offer.share * F64((1 + @queues_since_dealt(offer.entry)).pow(2)),
  })

  weighed.map(offer => Offer { ..offer, share: offer.share / weighed.sum(it => it.share) })
}

// The entries in it that could play in a long enough commute.
fn Referee.sound_in(self, node: Node) -> List<Node> {
  node.entries().filter(it => it.seconds() > 0 and @commute.top.allows(it.tracks(), it.seconds()))
}

// What a row comes to and has no room for, before it finds something to offer.
fn Referee.passes(self, node: Node, lap: Lap) -> List<Node> {
  if node.is_entry() {
    return if @fits(node) { [] } else { @sound_in(node) }
  }

  from = if lap == :ahead { @start(node) } else { 0 }
  first = @stocks(node, lap).find_where(stock => stock > 0.0)
  to = if node.way() == :in_order and first is some(i) { i + 1 } else { node.children.size }
  has_own_sides = node.way() != :in_order and first is not none
  picked = if node.way() == :pick { @turns(node) } else { [] }
  unpicked = node.children.filter(it => not picked.is_empty() and @before(it) is none)
  node.children[from..to]
    .filter(child => not (has_own_sides or unpicked.has(child)) or child.way() != :in_order)
    .flat_map(child => @passes(child, lap))
}

// The referee as it was just before a folder's first entry, if that had one.
fn Referee.before(self, folder: Node) -> Referee? {
  first = try @played.find_where(entry => folder.holds(entry.id))
  Referee { ..self, played: @played[..first].list() }
}

// The same for the first entry that it dealt itself.
fn Referee.before_dealing(self, folder: Node) -> Referee? {
  first = try @played.find_where(entry => folder.holds(entry.id) and @opener != entry)
  Referee { ..self, played: @played[..first].list() }
}

// A folder's children up to and including the one that has the opener, and those after it.
fn Referee.cut_at_opener(self, folder: Node) -> (List<Node>, List<Node>) {
  asked = folder.children.find_where(child => @opener is some(it) and child.holds(it.id))
  count = asked.map(i => i + 1) else 0
  (folder.children[..count].list(), folder.children[count..].list())
}

fn Referee.skip(self, folder: Node, entry: Node, step: Int) -> Skip {
  track = @played.sum(it => it.tracks().size)
  Skip {
    folder,
    entry,
    when: (@commute.earlier.size + 1, track, step),
    kind: if step == 0 { :unpicked } else { :passed },
  }
}

fn Referee.skip_past(self, folder: Node, passed: [Node]) -> List<Skip> {
  List.filled_by(passed.size, i => {
    behind = passed[i + 1..].flat_map(it => it.songs())
    Skip { ..@skip(folder, passed[i], -1 - behind.size), behind }
  })
}

// The referee as it was when a child of a folder that isn't in order began: with its first entry,
// or when a Pick or an Alternate came to it, and it only had room for what was behind its place.
fn Referee.beginning_of(self, folder: Node, number: Size) -> Referee? {
  child = folder.children[number]
  if child.is_entry() { return none }
  (jumped, next) = @cut_at_opener(folder)
  for count, entry in @played {
    if @opener == entry { continue }
    chosen = folder.children.find_where(it => it.holds(entry.id)) else continue
    then = Referee { ..self, played: @played[..count].list() }
    if chosen == number {
      return if child.way() == :in_order { then } else { none }
    }

    has_come = if folder.way() == :alternate {
      first = (next + jumped).first_where(it => it == child or it.holds(entry.id))
      first == child or then.has_dealt(folder.children[chosen])
    } else {
      folder.way() == :pick and then.turns(folder).is_empty()
    }

    is_stalled =
      then.stocks(child, :ahead).sum() == 0.0 and then.stocks(child, :from_the_top).sum() > 0.0
    if has_come and is_stalled { return then }
  }

  none
}

// The entry at which a row begins, if it's the one that holds `due`.
fn Referee.begins_for(self, node: Node, due: Node) -> Node {
  if node.is_entry() { return node }
  own = if node.way() == :in_order { @due(node) else due } else { due }
  @begins_for(node.children.first_where(it => it.holds(own.id)) else panic("one holds it"), own)
}

// What the Pick folders in a row left out, where the request was all that they played.
fn Referee.left_for_request(self, node: Node) -> List<Node> {
  picks =
    node.all().filter(it => it.way() == :pick and not @turns(it).is_empty() and not @has_dealt(it))
  picks.flat_map(it => it.children).filter(it => @before(it) is none).flat_map(it => @sound_in(it))
}

// What requests did in an album, given the finished queue's other `skips`. What this one took has
// its turn straight after all that had waited longer, or else it's early.
fn Referee.requests_in(self, album: Node, skips: [Skip]) -> List<Skip> {
  opener = @opener else return []
  number = @commute.earlier.size + 1
  var taken = album.entries().filter(it => it.songs() == opener.songs())
  if taken.is_empty() { return [] }
  var line = @playable.filter(it => album.holds(it.id)), skipped = List<Node>()
  if @resumes(album) {
    skipped = @begun_after(album).map(it => it.entry)
    line = @line(album, album).filter(it => not skipped.has(it)) + skipped
    taken += @left_for_request(album)
  }

  var after = Referee { ..self, skips: @skips + skips.list() }
  after.commute.earlier.push(
    heard_queue(0, @played.flat_map(it => it.tracks()), opener.tracks().size)
  )

  owed = line.filter(it => after.last_turn(album, it).0 < number)
  owed.filter(it => taken.has(it)).filter_map(entry => {
    ahead = line[..line.find(entry) else panic("it's in line")]
    if ahead.any(it => owed.has(it) and not taken.has(it)) {
      if skipped.has(entry) { return none }
      return Skip { folder: album, entry, when: (number, 0, 0), kind: :early }
    }

    turns = ahead.filter(it => not owed.has(it)).map(it => after.last_turn(album, it))
    track = (turns.map(it => it.1 - Int(it.2 < 0)) + [0]).max() else panic("there's at least one")
    Skip { folder: album, entry, when: (number, track, ahead.size + 1), kind: :in_album }
  })
}

// What an album played in the finished queue once it had gone by something that had no room, after
// its first entry. Only an album that plays in one order gets that far and no further.
fn Referee.fillers_in(self, album: Node) -> List<Skip> {
  if is_mixed(album) or (resumes_anywhere(album) and not @resumes(album)) { return [] }
  songs = @played.flat_map(it => it.songs())
  var fillers = List<Skip>(), latest: Node? = none
  for count, entry in @played {
    if not album.holds(entry.id) or @opener == entry { continue }
    then = Referee { ..self, played: @played[..count].list() }
    if latest is some(last) {
      round = @playable.filter(it => album.holds(it.id)).sorted_by(it => it.id <= last.id)
      gone_by = round[..round.find(entry) else panic("it can play")]
      has_stopped = gone_by.any(it => not then.fits(it) and not songs.has(it.songs()[0]))
      if has_stopped or not fillers.is_empty() {
        fillers.push(Skip {
          folder: album,
          entry,
          when: (@commute.earlier.size + 1, 0, 0),
          kind: :filled,
        })
      }
    }

    latest = entry
  }

  fillers
}

fn resumes_anywhere(node: Node) -> Bool {
  not node.is_entry()
    and ((node.item is :folder(it) and it.resumes)
      or node.children.any(child => resumes_anywhere(child)))
}

// The turns that the finished queue has missed in a row. `drawn` is all that was in its draws.
fn Referee.skips_in(self, node: Node, drawn: [Node]) -> List<Skip> {
  if node.is_entry() { return [] }
  if not (node.item is :folder(it) and it.way == :in_order and it.resumes) {
    return node.children.flat_map(child => @skips_in(child, drawn))
  }

  var skips = List<Skip>()
  for pick in node.all().filter(it => it.way() == :pick) {
    picking = @before_dealing(pick) else continue
    for child in pick.children.filter(it => @before(it) is none) {
      skips += @sound_in(child).map(entry => picking.skip(pick, entry, 0))
    }
  }

  for folder in node.all().filter(it => not it.is_entry() and it.way() != :in_order) {
    if @commute.top.entries().any(work => work.holds(folder.id)) { continue }
    for i, child in folder.children {
      beginning = @beginning_of(folder, i) else continue
      if beginning.stocks(node, :ahead).sum() > 0.0 {
        skips += beginning.skip_past(child, beginning.passes(child, :ahead))
      }
    }
  }

  opening = @before_dealing(node) else return skips
  var passed = opening.passes(node, :ahead)
  if opening.stocks(node, :ahead).sum() == 0.0 { passed += opening.passes(node, :from_the_top) }
  due = @begins_for(node, node)
  jumped = node.all().filter(it => it.way() == :alternate).flat_map(it => @cut_at_opener(it).0)
  is_excused = @opener == due or jumped.any(it => it.holds(due.id))
  has_had_its_turn = skips.any(it => it.entry == due) or @left_for_request(node).has(due)
  if not (drawn.has(due) or passed.has(due) or has_had_its_turn or is_excused) {
    passed.insert(0, due)
  }

  skips + opening.skip_past(node, passed)
}

// All the skips that the finished queue leaves for later ones. `drawn` is all that was in its
// draws.
pub fn Referee.skips_made(self, drawn: [Node]) -> List<Skip> {
  albums = @commute.top.all().filter(it => it.way() == :in_order and @album_of(it) == it)
  songs = @played.flat_map(it => it.songs())
  moved = albums.filter(album => {
    @resumes(album) and @sound_in(album).any(it => songs.has(it.songs()[0]))
  })

  skips = @skips_in(@commute.top, drawn)
  skips
    + albums.flat_map(album => @requests_in(album, skips) + @fillers_in(album))
    + moved.flat_map(album => @rewinding(album) + @begun_after(album))
}
