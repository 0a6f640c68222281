import test_tabs { css }
import ./helpers { branch, heard_it, locations, open_with, set_location }

with test_tabs

test "Edit sets and clears a location, which outlasts a new title and goes with a copy" {
  tab = open_with(:in_order, "a 1:00\nb 1:00")
  set_location(tab, "a", `  Music\A  #1.mp3 `)
  tab.click("Edit")
  expect tab.value("Location") == `Music\A  #1.mp3`
  tab.type("Title", "c")
  tab.click("Save")
  tab.click("File a copy")
  expect locations(tab) == [`Music\A  #1.mp3`, `Music\A  #1.mp3`, ""]
  tab.click("Edit")
  tab.type("Location", " ")
  tab.click("Save")
  expect locations(tab) == [`Music\A  #1.mp3`, "", ""]
}

test "a location that a playlist would take for a comment is refused" {
  tab = open_with(:in_order, "a 1:00")
  tab.click(branch("a"))
  tab.click("Edit")
  tab.type("Location", " #1.mp3")
  expect tab.is_disabled("Save")
  tab.press("enter")
  expect locations(tab) == [""]
}

test "a location changes neither Copy's text nor whether the queue is the copied one" {
  tab = open_with(:in_order, "a - Ann - 1:00")
  set_location(tab, "a", "old.mp3")
  tab.click("Copy")
  expect tab.copied() == "a - Ann - 1:00"
  set_location(tab, "a", each("new.mp3", ""))
  expect tab.count(css(".copy-notice")) == 0
  tab.click(heard_it)
  expect tab.is_visible("Earlier (1)")
}

test "Edit as text keeps the locations of the tracks that it keeps" {
  tab = open_with(:in_order, "a 1:00  at <a.mp3>\nb 1:00\nc 1:00  at <c.mp3>\nd 1:00  at <d.mp3>")
  tab.click("More")
  tab.click("Edit as text, or open a file")
  lines = tab.value("Outline text").lines().map(line => Text(line))
  tab.type("Outline text", lines.filter(line => not line.starts_with("  c")).join("\n"))
  tab.click("Replace the outline")
  expect locations(tab) == ["a.mp3", "", "d.mp3"]
}
