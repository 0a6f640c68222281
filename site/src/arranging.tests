import test_tabs { css, open_tab, wait }
import ./helpers { branch, evening, listed, open_with, queued, stored_library }

with test_tabs

test "the outline shows each folder's way and length, and opens to show its tracks" {
  tab = open_with(:alternate, evening)
  expect tab.texts(css(".branch .label"))
    == ["All Alternate", "Songs In order", "Suite Unbroken", "Again In order"]
  tab.click(branch("Suite"))
  expect listed(tab) == ["All", "Songs", "Suite", "Prelude", "Gigue", "Again"]
  expect tab.texts(css(".branch .length")) == ["21:01", "13:30", "3:15", "2:00", "1:15", "4:16"]
  expect tab.texts(css(".inspector hgroup p")) == ["2 tracks, 3:15"]
}

test "changing a folder's way deals again at once" {
  tab = open_with(:alternate, evening)
  tab.click("In order")
  expect queued(tab) == ["Kiss", "River", "Naima", "Prelude", "Gigue"]
}

test "a folder picks as many as it's told to, and at least one" {
  tab = open_with(:shuffle, "a 1:00\nb 1:00\nc 1:00\nd 1:00")
  tab.click("Pick")
  tab.click("Pick more")
  expect queued(tab).size == 3 and tab.texts(css(".way")) == ["Pick 3"]
  for _ in 0..2 { tab.click("Pick fewer") }
  expect queued(tab).size == 1 and tab.is_disabled("Pick fewer")
}

test "the menu moves a row, but never out of the top folder" {
  tab = open_with(:in_order, "Box [in order]\n  a 1:00\nb 1:00")
  tab.click(branch("b"))
  for step in ["Into the folder above", "Up", "Out of its folder", "Up"] {
    tab.click("Move")
    tab.click(step)
  }

  expect listed(tab) == ["All", "b", "Box", "a"] and queued(tab) == ["b", "a"]
  tab.click("Move")
  expect tab.is_disabled("Out of its folder") and tab.is_disabled("Up") and tab.is_enabled("Down")
}

test "a track that's dragged into a work plays with it" {
  tab = open_with(:in_order, "b 1:00\nc 1:00\nSuite [unbroken]\n  a 1:00")
  tab.drag(branch("b"), branch("Suite"))
  expect queued(tab) == ["c", "a", "b"] and tab.texts(css(".work .title")) == ["a", "b"]
}

test "a row that's dragged above the top folder goes first, even if it was first already" {
  tab = open_with(:in_order, "a 1:00\nb 1:00\nc 1:00")
  for _ in 0..2 {
    tab.point_at(branch("b"), 2.0, 2.0)
    tab.pointer_down()
    tab.point_at(branch("All"), 2.0, 8.0)
    tab.point_at(branch("All"), 2.0, -4.0)
    tab.pointer_up()
    expect listed(tab) == ["All", "b", "a", "c"]
  }
}

test "a copy is filed twice and played once" {
  tab = open_with(:in_order, "a 1:00\nb 1:00")
  tab.click(branch("a"))
  tab.click("File a copy")
  expect listed(tab) == ["All", "a", "a", "b"] and queued(tab) == ["a", "b"]
}

test "deleting can be undone and redone, and the top folder can't be deleted" {
  tab = open_with(:alternate, evening)
  expect tab.is_disabled("Undo") and not tab.is_visible("Delete")
  tab.click(branch("Suite"))
  tab.click("Delete")
  expect queued(tab) == ["Kiss", "Gigue", "River", "Naima"] and not tab.is_visible("Delete")
  tab.press("control+z")
  expect queued(tab) == ["Kiss", "Prelude", "Gigue", "River", "Naima"] and tab.is_disabled("Undo")
  tab.click("Redo")
  tab.reload()
  expect listed(tab) == ["All", "Songs", "Again"]
}

test "a double click on Delete takes just the track, and others can go one after another" {
  tab = open_tab("/")
  tab.resize(1300, 900)
  tab.click(branch("Pop"))
  before = listed(tab)
  tab.click(branch("Waterloo"))
  tab.double_click("Delete")
  expect listed(tab) == before.filter(name => name != "Waterloo")
  tab.click("Undo")
  expect listed(tab) == before and tab.is_disabled("Undo")
  for name in ["SOS", "Kiss"] {
    tab.click(branch(name))
    tab.click("Delete")
  }

  expect listed(tab) == before.filter(name => name != "SOS" and name != "Kiss")
}

test "a deleted row's folder is shown in its place, and can be deleted once it's selected" {
  tab = open_with(:in_order, boxes)
  for button in [branch("B"), branch("b"), "Delete"] { tab.click(button) }
  expect tab.texts(css(".inspector h3")) == ["B"] and tab.is_disabled("Delete")
  for button in [branch("B"), "Delete"] { tab.click(button) }
  expect queued(tab).sorted() == ["a", "d", "e"]
  tab.press("control+z")
  expect queued(tab).sorted() == ["a", "c", "d", "e"]
}

type Twice = double_click | slow_clicks | keys

const boxes = "A [shuffle]\n a 1:00\n B [in order]\n  b 1:00\n  c 1:00\n d 1:00\ne 1:00"

test "however Delete is pressed twice, only the selected row goes, with what it holds" {
  set_time_limit(240s)
  (name, left) = each(("b", "acde"), ("B", "ade"), ("a", "bcde"), ("e", "abcd"))
  (twice, is_phone) = (each(Twice.all), each(false, true))
  tab = open_with(:in_order, boxes)
  if is_phone {
    tab.resize(390, 800)
    tab.click("Outline")
  }

  for it in ["B", name] { tab.click(branch(it)) }
  match twice {
    :double_click => tab.double_click("Delete")
    :slow_clicks => {
      tab.hover("Delete")
      for _ in 0..2 {
        tab.pointer_down()
        tab.pointer_up()
        wait(600ms)
      }
    }
    :keys => {
      tab.press_in("Delete", "enter")
      tab.press("enter")
    }
  }

  expect stored_library(tab).outline.tracks_in(0).map(track => track.title).join("") == left
}

test "two tabs keep each other's changes, and neither can undo the other's" {
  first = open_with(:in_order, "a 1:00\nb 1:00\nc 1:00")
  second = open_tab("/")
  first.click(branch("a"))
  second.click(branch("b"))
  first.click("Delete")
  second.click("Delete")
  expect queued(first) == ["c"] and first.is_disabled("Undo")
  second.click("Undo")
  expect queued(first) == ["b", "c"] and second.is_disabled("Undo")
}
