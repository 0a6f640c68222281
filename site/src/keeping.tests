import json
import test_tabs { css, open_tab }
import ./helpers { branch, evening, heard_it, listed, open_with, queued }
import ./library { Library }
import ./music/outline_text { as_outline, read_outline, write_outline }

with test_tabs

const edit_as_text = "Edit as text, or open a file"

test "a downloaded outline opens in another browser" {
  set_time_limit(120s)
  tab = open_with(:alternate, evening)
  tab.click("More")
  tab.click("Download the outline")
  file = tab.downloads()[0]
  expect file.text().starts_with("All [alternate]\n  Songs [in order]\n    Kiss - Prince - 3:00\n")

  other = open_tab("/", browser: "laptop")
  other.click("More")
  other.click(edit_as_text)
  other.add_file(file.name, "text/plain", file.body)
  other.type(css("input[type=file]"), file.name)
  other.click("Replace the outline")
  expect queued(other) == queued(tab) and other.texts(css(".way")) == tab.texts(css(".way"))
}

test "text with a bad line can't be saved, and isn't thrown away without asking" {
  tab = open_with(:in_order, "a 1:00")
  tab.click("More")
  tab.click(edit_as_text)
  tab.type("Outline text", "All [in order]\n  a 1:00\n  b")
  expect tab.is_disabled("Replace the outline")
  tab.press("escape")
  tab.click("Keep editing")
  expect tab.value("Outline text").ends_with("  b")
  tab.click("Cancel")
  tab.click("Discard")
  expect listed(tab) == ["All", "a"] and not tab.is_visible("Replace the outline")
}

test "a file only replaces what was typed after a question" {
  tab = open_with(:in_order, "a 1:00")
  tab.click("More")
  tab.click(edit_as_text)
  tab.type("Outline text", "typed 1:00")
  tab.add_file("saved.txt", "text/plain", "saved 1:00".bytes)
  for answer in ["Keep editing", "Discard"] {
    tab.type(css("input[type=file]"), "saved.txt")
    expect tab.value("Outline text") == "typed 1:00"
    tab.click(answer)
  }

  expect tab.value("Outline text") == "saved 1:00"
}

test "no button but Replace the outline gives up typed text without a question" {
  set_time_limit(120s)
  tab = open_with(:in_order, "a 1:00")
  tab.add_file("saved.txt", "text/plain", "saved 1:00".bytes)
  tab.click("More")
  tab.click(edit_as_text)
  tab.type("Outline text", "typed 1:00")

  // The buttons are read from the page, so that a new one is tried too.
  for label in tab.texts(css("dialog button")).filter(it => it != "Replace the outline") {
    if label == "Open a file" {
      tab.type(css("input[type=file]"), "saved.txt")
    } else {
      tab.click(label)
    }

    if tab.is_visible("Keep editing") { tab.click("Keep editing") }
    expect tab.value("Outline text") == "typed 1:00"
  }
}

test "the sample is cleared at once, but one's own music only after a question" {
  sample = open_tab("/", browser: "new")
  sample.click("Start your own")
  expect listed(sample) == ["My music"] and not sample.is_visible("Start your own")

  tab = open_with(:in_order, "a 1:00")
  for answer in ["Cancel", "Start over"] {
    expect listed(tab) == ["All", "a"]
    tab.click("More")
    tab.click("Start over with the sample")
    tab.click(answer)
  }

  expect tab.is_visible("Start your own")
  tab.click("Undo")
  expect listed(tab) == ["All", "a"]
}

test "a library that was saved before copies and missed turns were kept still opens" {
  top = `{"folder":{"name":"All","way":"in_order","picks":2,"resumes":true}}`
  (a, b) = (`{"title":"a","artist":"","seconds":2700}`, `{"title":"b","artist":"","seconds":2700}`)
  saved = [
    `{"outline":{"rows":[{"id":0,"depth":0,"item":` + top + `},`,
    `{"id":1,"depth":1,"item":{"track":`
      + a
      + `}},{"id":2,"depth":1,"item":{"track":`
      + b
      + `}}]},`,
    `"earlier":[{"number":1,"tracks":[` + a + `]}],"seed":2736563870}`,
  ]

  tab = open_tab("/")
  tab.store(:local, "library", saved.join(""))
  tab.reload()
  expect queued(tab) == ["b"] and tab.is_visible("Earlier (1)") and not tab.is_visible("Never mind")
  tab.click(heard_it)
  expect queued(tab) == ["a"] and tab.is_visible("Earlier (2)")
}

test "saved text that's damaged is reported, and set aside" {
  tab = open_tab("/")
  damaged = `{"outline":{"rows":[]}}`
  tab.store(:local, "library", damaged)
  tab.reload()
  expect tab.is_visible("What was saved in this browser can't be read, so this is the sample.")
  tab.click("Reshuffle")
  expect tab.stored(:local, "library.unread") == damaged
}

test "the page goes on working when the browser's storage is full" {
  tab = open_with(:in_order, "a 1:00")
  tab.set_storage_full(true)
  tab.click("Paste tracks")
  tab.type("Tracks", "b 1:00")
  tab.click("Add 1 track")
  tab.click("Reshuffle")
  expect queued(tab) == ["a", "b"]
}

test "a track's edit isn't saved over another track, which another tab has put in its place" {
  tab = open_with(:in_order, "a 1:00")
  tab.click(branch("a"))
  tab.click("Edit")
  tab.type("Artist", "Ann")
  other = open_tab("/")
  other.click(branch("a"))
  other.click("Delete")
  other.click("Paste tracks")
  other.type("Tracks", "b 1:00")
  other.click("Add 1 track")
  tab.press("enter")
  expect listed(other) == ["All", "b"] and tab.value("Artist") == "Ann"
  expect tab.is_visible("This has been changed or deleted in another tab, so it can't be saved.")
}

test "edited text only replaces what another tab has added after a question" {
  tab = open_with(:in_order, "a 1:00")
  tab.click("More")
  tab.click(edit_as_text)
  tab.type("Outline text", "All [in order]\n  c 1:00")
  other = open_tab("/")
  other.click("Paste tracks")
  other.type("Tracks", "b 1:00")
  other.click("Add 1 track")
  for answer in ["Keep editing", "Replace them"] {
    tab.click("Replace the outline")
    expect listed(other) == ["All", "a", "b"]
    tab.click(answer)
  }

  expect listed(other) == ["All", "c"] and not tab.is_visible("Replace the outline")
  tab.click("Undo")
  expect listed(other) == ["All", "a", "b"]
}

// Each is the row to select, the buttons that open the dialog, its field, and what's typed there.
const dialogs: List<(Text, List<Text>, Text, Text)> = [
  ("a", ["Edit"], "Title", "mine"),
  ("All", ["Edit"], "Name", "mine"),
  ("All", ["New folder"], "Name", "mine"),
  ("All", ["Paste tracks"], "Tracks", "mine 1:00"),
  ("All", ["More", edit_as_text], "Outline text", "All [in order]\n  mine 1:00"),
]

test "whatever another tab does while a dialog is open, neither tab's work is lost" {
  set_time_limit(240s)
  (row, buttons, field, typed) = each(dialogs)
  theirs = each(
    "All [in order]\n  a - Ann - 1:00\n",
    "All [in order]\n  b - 2:00\n  a - 1:00\n",
    "Ours [unbroken]\n  a - 1:00\n",
    "Ours [in order]\n",
  )

  tab = open_with(:in_order, "a 1:00")
  tab.click(branch(row))
  for button in buttons { tab.click(button) }
  tab.type(field, typed)
  outline = as_outline(read_outline(theirs).filings)
  tab.store(:local, "library", json.encode(Library { outline }))
  if tab.is_enabled(css("dialog .primary")) { tab.click(css("dialog .primary")) }

  text = tab.stored(:local, "library") else panic("the library is saved")
  saved = write_outline(json.decode<Library>(text).outline)
  for line in theirs.lines() {
    is_theirs = line != "All [in order]" and line != "  a - 1:00"
    expect not is_theirs or saved.lines().has(line)
  }

  expect saved.contains("mine") or tab.value(field) == typed
}
