import ./fixtures { folder, outline_of, song }
import ./outline { Filing }

// What becomes of each row below the top one.
fn slots_of(contents: [Filing]) -> List<Text> {
  crate = Crate(outline_of(:shuffle, contents))
  crate.slots[1..].map(slot => match slot {
    :folder => "folder"
    :inside_work => "-"
    :piece(piece) => piece.tracks.map(track => track.title).join("+")
    :barred(:empty) => "empty"
    :barred(:repeats(track)) => "repeats {track.title}"
    :barred(:would_break(at)) => "breaks {crate.outline.rows[at].item.name()}"
  })
}

fn work(name: Str, titles: [Str]) -> List<Filing> {
  [folder(0, name, :unbroken)].list() + titles.map(title => song(1, title))
}

test "a work is one piece, whatever the folders inside it say" {
  contents = [folder(0, "W", :unbroken), song(1, "a"), folder(1, "F"), song(2, "b"), song(0, "c")]
  expect slots_of(contents) == ["a+b", "-", "-", "-", "c"]
}

test "a loose copy of a movement can't play by itself" {
  expect slots_of(work("W", ["a", "b"]) + [song(0, "B")]) == ["a+b", "-", "-", "breaks W"]
}

test "a work can be filed twice, or be part of a longer one" {
  expect slots_of(work("V", ["a", "b"]) + work("W", ["a", "b"])).count(it => it == "a+b") == 2
  expect slots_of(work("V", ["b", "c"]) + work("W", ["a", "b", "c"]))
    == ["breaks W", "-", "-", "a+b+c", "-", "-", "-"]
}

test "works that overlap or disagree about the order would break each other" {
  expect slots_of(work("V", ["a", "b"]) + work("W", ["b", each("a", "c")]))
    == ["breaks W", "-", "-", "breaks V", "-", "-"]
}

test "a work that's empty or lists a track twice is set aside" {
  expect slots_of(work("V", []) + work("W", ["a", "b", "a"]))
    == ["empty", "repeats a", "-", "-", "-"]
}
