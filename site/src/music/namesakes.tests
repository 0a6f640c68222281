import ./fixtures { outline_of, shape }
import ./outline_text { read_outline }

test "only the namesakes in the chosen row are retitled, along with their true copies" {
  text = "One:\n  a 1:00\n  b 1:00\nTwo:\n  a 2:00\n  b 1:00\nA 1:00"
  var outline = outline_of(:shuffle, read_outline(text).filings)
  tell_apart(edit outline, 1)
  expect shape(outline) == "One .a (1:00) .b Two .a .b A (1:00)"
  expect namesakes_in(outline, 0).is_empty()
}
