import ./fixtures { outline_of, song }

// The ids are a 1, b 2 and the other b 3.
fn outline_with(title: Str) -> Outline {
  outline_of(:in_order, [song(0, "a"), song(0, title), song(0, "B")])
}

fn is_met(request: Request, title: Str, outline: Outline) -> Bool {
  request.is_met_by([Track { title, artist: "", seconds: 1 }], outline)
}

fn followed(request: Request, outline: Outline) -> Request {
  request.follow(outline) else panic("the row is still there")
}

test "any filing of the track meets a request, and no other track does" {
  outline = outline_with("b")
  request = followed(Request { row: 2 }, outline)
  expect is_met(request, "B", outline) and not is_met(request, "a", outline)
  expect not request.is_met_by([], outline)
}

test "an old name meets a request, unless another row has it" {
  (was, counts) = each(("x", true), ("b", false))
  renamed = outline_with("z")
  request = followed(followed(Request { row: 2 }, outline_with(was)), renamed)
  expect is_met(request, "z", renamed) and is_met(request, was, renamed) == counts
}

test "only a track's row can be asked for" {
  expect Request { row: each(0, 4) }.follow(outline_with("b")) is none
}
