// A queue, which can't be made to break any of the three rules.
import ./pieces { Piece, Work, is_played_from, is_whole_or_absent, keys_of }
import ./track { Track, TrackKey }

pub type Queue {
  pub readonly limit: Size,
  pub readonly works: List<Work>,
  pub readonly pieces: List<Piece> = [],
  pub readonly tracks: List<Track> = [],
  pub readonly seconds: Int = 0,
  pub readonly keys: List<TrackKey> = [],
  used: Set<TrackKey> = Set(),
}
  // An unbroken work appears whole and in order, or not at all.
  claim every work in @works { is_whole_or_absent(work.keys, @keys) }
  // No track occurs twice.
  claim @keys.all_distinct(key => key)
  // The queue never runs past its limit.
  claim @seconds == @tracks.sum(track => Int(track.seconds)) and @seconds <= @limit

  claim @tracks == @pieces.flat_map(piece => piece.tracks)
  claim @keys == keys_of(@tracks)
  claim every key: TrackKey { @used.has(key) == @keys.has(key) }

pub fn Queue.new(limit: Size, works: [Work]) -> Queue { Queue { limit, works: works.list() } }

pub fn Queue.seconds_left(self) -> Int { @limit - @seconds }

pub fn Queue.accepts(self, piece: Piece) -> Bool {
  spec is_new = every key in piece.keys { not @keys.has(key) }
  claim result == (@seconds + piece.seconds <= @limit and is_new)

  piece.seconds <= @seconds_left() and not piece.keys.any(key => @used.has(key))
}

pub fn Queue.add(edit self, piece: Piece) {
  proved require @accepts(piece)
  proved require every work in @works { is_whole_or_absent(work.keys, piece.keys) }
  claim @pieces == old @pieces + [piece] and @seconds == old @seconds + piece.seconds
  claim @limit == old @limit and @works == old @works

  prove every work in @works { is_whole_or_absent(work.keys, @keys + piece.keys) } by {
    joining_keeps_a_work_whole(work.keys, @keys, piece.keys)
  }

  @pieces.push(piece)
  @tracks.extend(piece.tracks)
  @seconds += piece.seconds
  @keys.extend(piece.keys)
  @used.extend(piece.keys)
}

pub proof fn joining_keeps_a_work_whole(work: [TrackKey], first: [TrackKey], second: [TrackKey]) {
  require is_whole_or_absent(work, first) and is_whole_or_absent(work, second)
  claim is_whole_or_absent(work, first + second)

  // A work that was whole in the second part now starts that much later.
  prove every start in 0..=second.size - work.size {
    if is_played_from(start, work, second) {
      is_played_from(first.size + start, work, first + second)
    }
  }
}
