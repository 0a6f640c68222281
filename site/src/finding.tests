import test_tabs { css, open_tab, wait }
import ./helpers { branch, evening, open_with, set_minutes }

with test_tabs

test "the outline marks the filings that are in the queue, and names a track's other ones" {
  tab = open_with(:alternate, evening)
  set_minutes(tab, "7")
  for name in ["Songs", "Suite", "Again"] { tab.click(branch(name)) }
  expect tab.texts(css(".branch:has(.queued) .name")) == ["Kiss", "Prelude", "Gigue"]
  tab.click(branch("kiss"))
  expect tab.texts(css(".also-in")) == ["It's also filed in Songs. No queue has it twice."]
  tab.click(branch("River"))
  expect tab.count(css(".also-in")) == 0
}

test "on a phone, each pane fits, and an entry leads to its row" {
  tab = open_tab("/")
  tab.resize(360, 740)
  wait(1s)
  first = tab.texts(css(".route .title"))[0]
  expect not tab.is_visible("Paste tracks") and not tab.overflows_horizontally(css(".queue-pane"))
  tab.click(css(".entry:first-child summary"))
  tab.click("Show in the outline")
  expect tab.texts(css(".inspector h3")) == [first] and tab.is_visible(branch(first))
  expect tab.is_visible("Paste tracks") and not tab.overflows_horizontally(css(".outline-pane"))
  expect not tab.overflows_horizontally(css("html"))
}

test "an entry and its part of the bar have the color of its folder in the outline" {
  tab = open_with(:in_order, "One:\n  a 1:00\nb 1:00\nTwo:\n  Inner:\n    c 1:00")
  for (line, folder, title) in [(1, "One", "a"), (0, "All", "b"), (2, "Two", "c")] {
    expect tab.texts(css(".branch.line-{line} .name")).first() == folder
    expect tab.texts(css(".entry.line-{line} .title")) == [title]
    expect tab.attribute(css(".leg.line-{line} span"), "data-tip") == title
  }
}
