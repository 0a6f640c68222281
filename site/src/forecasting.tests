import test_tabs { css, open_tab, wait }
import ./helpers { branch, heard_it, listed, open_with, set_minutes }

with test_tabs

const albums = """
  First [in order]
    a 5:00
  Second [in order]
    Deep [in order]
      b 5:00
  Symphony [unbroken]
    c 6:00
    d 6:00
  """

test "the meters follow the commute" {
  tab = open_with(:in_order, albums)
  set_minutes(tab, "7")
  wait(1s)
  expect listed(tab) == ["All", "First", "Second", "Deep", "Symphony"]
  expect tab.texts(css(".meter .figure")) == ["100%", "100%", "0%", "0%"]
  expect tab.texts(css(".meter .flag")) == ["seldom", "seldom", "can't play"]
  expect tab.texts(css(".neglected button")) == ["Second", "Symphony"]
  set_minutes(tab, "22")
  wait(1s)
  expect tab.texts(css(".meter")) == List.filled(5, Text("100%"))
  expect tab.count(css(".neglected")) == 0
}

test "a neglected branch is one click from its reason, and moving it up mends it" {
  tab = open_with(:in_order, albums)
  set_minutes(tab, "7")
  wait(1s)
  tab.click(css(".neglected button", text: "Second"))
  expect tab.has_text(css(".finding"), "All plays in order, and the commute tends to end before it")
  tab.click("Move")
  tab.click("Up")
  wait(1s)
  expect tab.texts(css(".finding")) == ["Gets a turn in about 100 of the next 100 queues."]
}

test "a bar is as long as its figure says" {
  tab = open_with(:pick, "a 1:00\nb 1:00\nc 1:00\nd 1:00")
  wait(1s)
  figures = tab.texts(css(".figure")).filter_map(text => text.replace("%", "").to_int())
  expect figures[0] == 100 and figures[1..].sum() == 200
  bars = tab.bounding_boxes(css(".bar span"))
  for i, figure in figures {
    expect (100.0 * bars[i].width / bars[0].width - F64(figure)).abs() < 1.0
  }
}

test "the sample has a branch of each neglected kind" {
  tab = open_tab("/")
  wait(1s)
  expect tab.texts(css(".neglected button"))
    == ["Beethoven's Ninth", "Side two", "Gymnopédie No. 1"]
  tab.click(branch("Beethoven's Ninth"))
  expect tab.texts(css(".finding")) == ["It lasts 1:06:50, and the commute is only 45:00."]
}

test "the forecast goes on from the queues that were heard" {
  tab = open_with(:in_order, "a 45:00\nb 45:00\nc 45:00")
  tab.click("Resume")
  wait(1s)
  expect tab.texts(css(".figure")) == ["100%", "34%", "33%", "33%"]
  tab.click(heard_it)
  wait(1s)
  expect tab.texts(css(".figure")) == ["100%", "33%", "34%", "33%"]
}
