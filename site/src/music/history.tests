import ./fixtures { folder, outline_of }
import ./notes { FolderTag }
import ./outline { RowId }
import ./waits { Wait, Waits }

fn track(title: Str) -> Track { Track { title, artist: "", seconds: 60 } }

// Remembers a queue of these titles, in an outline that has the folders P and Q.
fn hear(edit earlier: List<EarlierQueue>, titles: [Str], notes: [Note] = []) {
  hearing = Hearing { tracks: titles.map(title => track(title)), notes: notes.list() }
  remember(edit earlier, hearing, outline_of(:shuffle, [folder(0, "P"), folder(0, "Q")]))
}

fn wait_of(titles: [Str], earlier: [EarlierQueue]) -> Wait {
  Waits(earlier).of(titles.map(title => track(title).key()))
}

test "a wait counts the queues since a track was last in one" {
  var earlier = List<EarlierQueue>()
  expect wait_of(["a"], earlier) == Wait { queues: 0, was_heard: false }
  hear(edit earlier, ["a", "b"])
  hear(edit earlier, ["c"])
  hear(edit earlier, ["B"])
  expect wait_of(["a"], earlier) == Wait { queues: 2, was_heard: true }
  expect wait_of(["b"], earlier) == Wait { queues: 0, was_heard: true }
  expect wait_of(["d"], earlier) == Wait { queues: 3, was_heard: false }
  expect wait_of(["a", "c", "d"], earlier) == Wait { queues: 1, was_heard: true }
}

test "only the last fifty queues keep their tracks, and their numbers go on" {
  var earlier = List<EarlierQueue>()
  for number in 1..=51 { hear(edit earlier, ["{number}"]) }
  listed = earlier.filter(queue => not queue.tracks().is_empty())
  expect listed.size == 50 and listed[0].number == 2 and next_number(earlier) == 52
  expect wait_of(["1"], earlier) == Wait { queues: 50, was_heard: false }
  expect wait_of(["2"], earlier) == Wait { queues: 49, was_heard: true }
}

test "of older queues, only each track's latest turn is kept, where it stood" {
  var earlier = List<EarlierQueue>()
  (a, b, c) = (track("a").key(), track("b").key(), track("c").key())
  first = Hearing { tracks: [track("a"), track("b"), track("c")] }
  remember(edit earlier, first.without(Set.of([Size(1)])), outline_of(:shuffle, []))
  for _ in 0..300 { hear(edit earlier, ["a"]) }
  expect earlier.size == 52
  expect earlier[..2].map(queue => queue.hearing.value.unlisted.map(it => (Int(it.place), it.key)))
    == [[(1, b), (2, c)], [(0, a)]]
}

fn missing(name: Str, titles: [Str], id: RowId = 1) -> Note {
  keys = titles.map(title => track(title).key())
  Note { folder: FolderTag { id, name }, event: :unpicked(0), keys }
}

test "missing a turn isn't being heard" {
  var earlier = List<EarlierQueue>()
  hear(edit earlier, ["a"], [missing("P", ["b"])])
  expect wait_of(["b"], earlier) == Wait { queues: 1, was_heard: false }
}

test "only a track's latest miss in each folder is kept, though the folder's id has changed" {
  var earlier = List<EarlierQueue>()
  hear(edit earlier, ["a"], [missing("P", ["b", "c"]), missing("Q", ["c"], id: 2)])
  hear(edit earlier, ["b"], [missing("P", ["a", "c"], id: 7)])
  hear(edit earlier, ["b"], [missing("P", ["a", "c"])])
  expect earlier.map(queue => queue.hearing.value.notes)
    == [[missing("P", ["b"]), missing("Q", ["c"], id: 2)], [], [missing("P", ["a", "c"])]]
}
