import test_tabs { css, open_tab }
import ./helpers { branch, listed, open_with, paste, queued, set_minutes }

with test_tabs

test "pasted tracks are previewed, filed and dealt" {
  tab = open_with(:in_order, "")
  expect tab.is_visible("Paste some tracks into the outline, and a queue will appear here.")
  tab.click("Paste tracks")
  expect tab.is_disabled("Add")
  tab.type("Tracks", "Heroes - David Bowie - 6:11\nSuite [unbroken]\n  Prelude, Bach, 2:31")
  expect tab.texts(css("dialog td"))
    == ["Heroes", "David Bowie", "6:11", "Suite", "Unbroken", "", "Prelude", "Bach", "2:31"]
  tab.click("Add 2 tracks and 1 folder")
  expect queued(tab) == ["Heroes", "Prelude"] and tab.texts(css(".work .title")) == ["Prelude"]
  tab.click("Paste tracks")
  expect tab.value("Tracks") == ""
}

test "tracks go into the selected track's folder, or another that's chosen" {
  tab = open_with(:in_order, "One [in order]\n  a 1:00\n  Two [in order]\n    b 1:00\nz 1:00")
  tab.click(branch("a"))
  tab.click("Paste tracks")
  tab.type("Tracks", "c 1:00")
  tab.click("Add 1 track")
  tab.click("Paste tracks")
  tab.type("Tracks", "Ann - d - 1:00")
  tab.click("The artist comes first")
  tab.type("Into", "One › Two")
  tab.click("Add 1 track")
  expect queued(tab) == ["a", "b", "d", "c", "z"]
}

test "two works that are pasted one after the other stay apart" {
  tab = open_with(:in_order, "")
  for text in ["One [unbroken]\na 1:00", "Two [unbroken]\nb 1:00"] {
    tab.click("Paste tracks")
    tab.type("Tracks", text)
    tab.click("Add 1 track and 1 folder")
  }

  expect tab.texts(css(".work-name")) == ["One, unbroken", "Two, unbroken"]
}

test "lines that can't be read are named, and a closed dialog keeps its text" {
  tab = open_with(:in_order, "")
  tab.click("Paste tracks")
  tab.type("Tracks", "a 1:00\nb - Band")
  tab.press("escape")
  expect listed(tab) == ["All"]
  tab.click("Paste tracks")
  expect tab.texts(css(".unread-line")) == ["Line 2: b - Band"]
  tab.click("Add 1 track, and skip 1 line")
  expect queued(tab) == ["a"]
}

test "a paste isn't lost if another tab deletes its folder" {
  tab = open_with(:in_order, "Box:")
  tab.click(branch("Box"))
  tab.click("Paste tracks")
  tab.type("Tracks", "a 1:00")
  other = open_tab("/")
  other.click(branch("Box"))
  other.click("Delete")
  tab.click("Add 1 track")
  expect queued(tab) == ["a"]
}

test "a song that's typed, and pasted again from a spreadsheet, plays once" {
  tab = open_with(:in_order, "")
  for text in ["Dreams - Fleetwood Mac - 4:17", "Dreams,Fleetwood Mac,Rumours,4:17"] {
    tab.click("Paste tracks")
    tab.type("Tracks", text)
    expect tab.texts(css("dialog td")) == ["Dreams", "Fleetwood Mac", "4:17"]
    tab.click("Add 1 track")
  }

  expect listed(tab) == ["All", "Dreams", "Dreams"] and queued(tab) == ["Dreams"]
}

test "a song that's pasted again with a publisher's punctuation, or a hidden mark, plays once" {
  tab = open_with(:in_order, "\"Heroes\" - David Bowie - 6:11\nTake On Me - a-ha - 3:45")
  tab.click("Paste tracks")
  tab.type(
    "Tracks",
    "“Heroes” - David Bowie - 6:11\nTake On Me - a\u{2010}ha - 3:45\nTake On Me\u{200e} - a-ha - 3:45",
  )
  tab.click("Add 3 tracks")
  expect queued(tab) == [`"Heroes"`, "Take On Me"]
}

test "typed lines and playlists each remember which name comes first" {
  typed = "Prince - Kiss - 3:46"
  kiss: List<Text> = ["Kiss", "Prince", "3:46"]
  tab = open_with(:in_order, "")
  paste(tab, typed)
  for button in ["The artist comes first", "Cancel", "Paste tracks"] { tab.click(button) }
  expect tab.texts(css("dialog td")) == kiss
  tab.type("Tracks", "#EXTINF:371,David Bowie - Heroes\nh.mp3")
  expect tab.texts(css("dialog td")) == ["Heroes", "David Bowie", "6:11"]
  tab.click("The title comes first")
  expect tab.texts(css("dialog td")) == ["David Bowie", "Heroes", "6:11"]
  tab.type("Tracks", typed)
  expect tab.texts(css("dialog td")) == kiss and tab.is_checked("The artist comes first")
}

// If this queue changes, so must README.md.
test "the README's first queue comes as it's shown there" {
  tab = open_tab("/")
  tab.click("Start your own")
  paste(tab, """
    Cello Suite No. 1 [unbroken]
      Prelude - Bach - 2:31
      Allemande - Bach - 4:38
    Pop [shuffle]
      Heroes - David Bowie - 6:11
      Kiss - Prince - 3:46
      Dreams - Fleetwood Mac - 4:17
    Favorites [shuffle]
      Kiss - Prince - 3:46
      Waterloo - ABBA - 2:46
    """)
  tab.click("Add 7 tracks and 3 folders")
  set_minutes(tab, "25")
  expect queued(tab) == ["Heroes", "Dreams", "Prelude", "Allemande", "Kiss", "Waterloo"]
  expect tab.texts(css(".stop .start")) == ["0:00", "6:11", "10:28", "12:59", "17:37", "21:23"]
  expect tab.texts(css(".trip-total")) == ["6 tracks, 24:09 0:51 to spare"]
}
