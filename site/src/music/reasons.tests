import ./fixtures { small_outline }
import ./turns { Choice }

fn about(choice: Choice) -> Text {
  describe_step(small_outline(), Step { folder_at: 1, child_at: 3, choice }, is_last: false)
}

test about {
  :in_order(2, 5)  => "Pop reached Suite in order, number 2 of 5"
  :resumed(2, 5)   => "Pop resumed at Suite, number 2 of 5"
  :drawn(1)        => "Pop had only Suite to offer"
  :drawn(2)        => "Pop drew Suite from 2 on offer"
  :took_turn       => "Pop gave Suite its turn"
  :picked(1, 1, 5) => "Pop picked Suite from 5"
  :picked(1, 3, 5) => "Pop picked Suite from 5, as pick 1 of 3"
}

fn about_draw(artist_gap: Int, held_back: List<Text>, drawn_among: Int, chance: F64) -> Text {
  wait = Wait { queues: 0, was_heard: false }
  describe_draw(Reason { steps: [], wait, artist_gap, held_back, drawn_among, chance }).join(". ")
}

test "a draw is told with its size, its chance and the artists that it spaced out" {
  expect about_draw(3, [], 1, 1.0) == "Nothing else was in the draw"
  expect about_draw(3, [], 2, 0.994) == "It won a draw of 2, with a chance of over 99%"
  expect about_draw(3, [], 200, 0.006) == "It won a draw of 200, with a chance of under 1%"
  expect about_draw(3, ["Ann", "Bo"], 3, 0.666)
    == "Held back, to space out the artists: Ann · Bo. It won a draw of 3, with a chance of 67%"
  expect about_draw(2, [], 1, 1.0)
    == "Its artist comes round early, since nobody on offer had rested longer. Nothing else was in the draw"
}
