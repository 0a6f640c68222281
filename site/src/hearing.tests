import test_tabs { css, open_blank_tab, wait }
import ./helpers { branch, evening, heard_it, open_with, queued, set_minutes }

with test_tabs

test "a queue that's heard is kept as it was, and one that's reshuffled isn't" {
  tab = open_with(:alternate, evening)
  tab.click("Reshuffle")
  expect tab.texts(css("[role=tab]")) == ["Queue 1", "Earlier (0)"]
  set_minutes(tab, "7")
  tab.click(heard_it)
  set_minutes(tab, "3")
  tab.click(heard_it)
  tab.reload()
  tab.click("Earlier (2)")
  expect tab.texts(css(".earlier summary")) == ["Queue 2 1 track, 3:00", "Queue 1 3 tracks, 6:15"]
  tab.click(css(".earlier strong", text: "Queue 1"))
  expect tab.texts(css(".earlier[open] li")) == ["Kiss Prince", "Prelude Bach", "Gigue Bach"]
  tab.click("Copy queue 1")
  expect tab.copied() == "Kiss - Prince - 3:00\nPrelude - Bach - 2:00\nGigue - Bach - 1:15"
}

test "a length that's typed just before Heard it is for the next queue" {
  tab = open_with(:in_order, "a 20:00\nb 20:00\nc 20:00")
  tab.type("Minutes", "60")
  expect queued(tab) == ["a", "b"]
  tab.click(heard_it)
  expect queued(tab) == ["a", "b", "c"] and tab.value("Minutes") == "60"
  tab.click("Earlier (1)")
  expect tab.texts(css(".earlier summary")) == ["Queue 1 2 tracks, 40:00"]
}

type Press = mouse | finger | key

test "however Heard it is pressed, it keeps the queue that showed, and deals to the typed length" {
  set_time_limit(120s)
  (press, minutes) = (each(Press.all), each(20, 45, 80))
  open_with(:shuffle, "a 20:00\nb 20:00\nc 20:00\nd 20:00").close()
  tab = open_blank_tab()
  if press == :finger { tab.add_touch_screen() }
  tab.visit("/")
  tab.type("Minutes", "{minutes}")
  if press == :key { tab.focus(heard_it) }
  heard = queued(tab)
  match press {
    :mouse => tab.click(heard_it)
    :finger => tab.tap(heard_it)
    :key => tab.press("enter")
  }

  expect queued(tab).size == minutes / 20
  tab.click("Earlier (1)")
  tab.click(css(".earlier summary"))
  expect tab.texts(css(".earlier li")) == heard
}

test "each entry says how many queues have left it out" {
  tab = open_with(:in_order, "a 1:00\nb 1:00\nc 1:00")
  for minutes in ["2", "1"] {
    set_minutes(tab, minutes)
    tab.click(heard_it)
  }

  set_minutes(tab, "3")
  expect tab.texts(css(".why summary")) == [
    "All reached it in order, number 1 of 3 · also in the last queue",
    "All reached it in order, number 2 of 3 · left out of the last queue",
    "All reached it in order, number 3 of 3 · left out of the last 2 queues",
  ]
}

test "hearing and forgetting can both be undone" {
  tab = open_with(:shuffle, "a 1:00\nb 1:00\nc 1:00\nd 1:00\ne 1:00")
  first = queued(tab)
  tab.click(heard_it)
  tab.click("Earlier (1)")
  tab.click("Forget them")
  expect tab.is_visible("Earlier (0)")
  tab.click("Undo")
  expect tab.is_visible("Earlier (1)")
  tab.click("Undo")
  tab.click("Queue 1")
  expect queued(tab) == first
}

test "the queue can be copied, unless it's empty" {
  tab = open_with(:in_order, "a - Ann - 2:00\nb - Bo - 50:00")
  set_minutes(tab, "1")
  expect tab.is_disabled("Copy") and tab.is_disabled(heard_it)
  set_minutes(tab, "45")
  tab.click("Copy")
  expect tab.copied() == "a - Ann - 2:00"
}

test "a folder that's told to resume goes on from the last queue" {
  tab = open_with(:in_order, "a 20:00\nb 20:00\nc 20:00\nd 20:00")
  tab.click(heard_it)
  expect queued(tab) == ["a", "b"]
  tab.click("Resume")
  expect tab.texts(css(".way")) == ["In order, resuming"] and queued(tab) == ["c", "d"]
  expect tab.texts(css(".why summary")) == [
    "All resumed at it, number 3 of 4 · left out of the last queue",
    "All reached it in order, number 4 of 4 · left out of the last queue",
  ]
}

test "a resuming folder fills the commute by going on from its top" {
  tab = open_with(:in_order, "a 4:00\nb 4:00\nc 4:00\nd 4:00\ne 4:00\nf 4:00")
  set_minutes(tab, "20")
  tab.click("Resume")
  tab.click(heard_it)
  expect queued(tab) == ["f", "a", "b", "c", "d"]
  expect tab.texts(css(".trip-total")) == ["5 tracks, 20:00 0:00 to spare"]
  expect tab.texts(css(".why summary")).first_items(2) == [
    "All resumed at it, number 6 of 6 · left out of the last queue",
    "All reached it in order, number 1 of 6 · also in the last queue",
  ]
  tab.click(heard_it)
  expect queued(tab) == ["e", "f", "a", "b", "c"]
}

test "Resume keeps its place from before the 50 listed queues, until they're forgotten" {
  set_time_limit(240s)
  tab = open_with(:in_order, List.filled_by(60, i => "t{i + 1} 45:00").join("\n"))
  tab.click("Resume")
  for _ in 0..55 { tab.click(heard_it) }
  tab.reload()
  expect queued(tab) == ["t56"]
  wait(1s)
  expect tab.texts(css(".figure"))[1..3] == ["2%", "2%"]
  tab.click("Earlier (50)")
  expect tab.texts(css(".earlier strong")) == List.filled_by(50, i => "Queue {55 - i}")
  for button in ["Forget them", "Queue 1"] { tab.click(button) }
  expect queued(tab) == ["t1"]
}

const news_and_album = """
  News 20:00
  Album [in order, resuming]
    a 5:00
    b 5:00
    W [unbroken]
      W1 12:30
      W2 12:30
    c 5:00
    d 5:00
    e 5:00
    f 5:00
  """

test "a work that missed its turn comes round again, and has still been left out all along" {
  tab = open_with(:in_order, news_and_album)
  set_minutes(tab, "30")
  for letters in ["ab", "cd", "ef", "ab"] {
    expect queued(tab).join("") == "News{letters}"
    tab.click(heard_it)
    tab.reload()
  }

  set_minutes(tab, "45")
  expect queued(tab) == ["News", "W1", "W2"]
  expect tab.texts(css(".why summary"))[1]
    == "Album resumed at it, number 3 of 7 · left out of the last 4 queues"
  tab.click(heard_it)
  set_minutes(tab, "30")
  expect queued(tab) == ["News", "c", "d"]
}

test "Gets a turn goes round an album whose work never gets room" {
  tab = open_with(:in_order, news_and_album)
  set_minutes(tab, "30")
  tab.click(branch("Album"))
  tab.press("right")
  wait(1s)
  expect tab.texts(css(".figure"))[3..] == ["34%", "34%", "0%", "33%", "33%", "33%", "33%"]
}

test "a copied queue's missed turns count, whatever is then done to its album" {
  set_time_limit(120s)
  tab = open_with(:in_order, news_and_album)
  set_minutes(tab, "30")
  tab.click(heard_it)
  tab.click("Copy")
  if each(false, true) {
    tab.click(branch("Album"))
    tab.press("right")
    tab.click("Edit")
    tab.type("Name", "Record")
    tab.click("Save")
    tab.click(branch("c"))
    tab.click("Delete")
  } else {
    // A line above the album gives it another id.
    tab.click("More")
    tab.click("Edit as text, or open a file")
    text = tab.value("Outline text").replace("    c - 5:00\n", "")
    tab.type("Outline text", text.replace("  Album", "  Empty [shuffle]\n  Album"))
    tab.click("Replace the outline")
  }

  tab.reload()
  expect queued(tab) == ["News", "d", "e"]
  tab.click(heard_it)
  tab.click("I heard the copied one")
  expect queued(tab) == ["News", "e", "f"]
}
