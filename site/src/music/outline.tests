import json
import ./fixtures { small_outline }
import ./trees { drawn_commutes, song_of }

test "a folder holds the deeper rows that follow it" {
  outline = small_outline()
  expect outline.children_of(0) == [1, 6, 7] and outline.children_of(1) == [2, 3]
  expect outline.children_of(6).is_empty() and outline.children_of(2).is_empty()
  expect outline.tracks_in(1).map(track => track.title) == ["a", "b", "c"]
  expect outline.tracks_in(7).map(track => track.title) == ["d"]
  expect outline.folders_above(5) == [0, 1, 3] and outline.folders_above(0).is_empty()
  expect outline.work_above(5) == 3 and outline.work_above(3) is none
}

test "an outline answers as the tree that it was drawn from would" (seed: Int) {
  for commute in drawn_commutes(seed, 3) {
    (outline, nodes) = (commute.top.outline(), commute.top.all())
    for at, node in nodes {
      above = nodes[..at].filter(it => it.holds(node.id))
      copies = nodes.filter(it => {
        it.id != node.id
          and it.item is :track(a)
          and node.item is :track(b)
          and song_of(a) == song_of(b)
      })

      expect outline.tracks_in(at) == node.tracks()
      expect outline.children_of(at) == node.children.map(it => Size(it.id))
      expect outline.folders_above(at) == above.map(it => Size(it.id))
      expect outline.work_above(at) == above.first_where(it => it.is_entry()).map(it => Size(it.id))
      expect outline.other_filings(at) == copies.map(it => Size(it.id))
    }
  }
}

test "a saved outline reads back, unless it has been bent out of shape" {
  saved = json.encode(small_outline())
  expect json.try_decode<Outline>(saved) == small_outline()
  expect json.try_decode<Outline>(saved.replace(`"depth":3`, `"depth":4`)) is none
  expect json.try_decode<Outline>(saved.replace(`"id":7`, `"id":6`)) is none
  expect json.try_decode<Outline>(saved.replace(`"id":0`, `"id":8`)) is none
  expect json.try_decode<Outline>(saved.replace(`"depth":0`, `"depth":1`)) is none
  expect json.try_decode<Outline>(`{"rows":[]}`) is none
}
