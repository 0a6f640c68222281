import ./fixtures { outline_of, song }
import ./pieces { Crate }

test "a queue takes what fits to the second, but no track that it has" {
  crate = Crate(outline_of(:shuffle, [
    song(0, "a", minutes: 2),
    song(0, "A"),
    song(0, "b", minutes: 3),
    song(0, "c", minutes: 4),
  ]))
  pieces = crate.slots.filter_map(slot => if slot is :piece(piece) { piece } else { none })
  var queue = Queue(300, [])
  if queue.accepts(pieces[0]) { queue.add(pieces[0]) }
  expect queue.seconds_left() == 180
  expect pieces.map(piece => queue.accepts(piece)) == [false, false, true, false]
}
