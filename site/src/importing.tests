import test_tabs { BrowserTab, css }
import ./helpers {
  add_mix, branch, heard_it, listed, locations, mix, open_with, paste, queued, rename,
}

with test_tabs

fn open_files(tab: BrowserTab, files: [(Text, List<u8>)]) {
  for (name, contents) in files { tab.add_file(name, "audio/x-mpegurl", contents) }
  expect tab.attribute(css("input[type=file]"), "multiple") is not none
  tab.drop_files("Open playlists", files.map(file => file.0[..]))
}

test "a pasted playlist adds its tracks, and lists the entries that can't be read" {
  tab = open_with(:in_order, "")
  paste(tab, mix)
  expect tab.texts(css("dialog td")) == [
    "Heroes", "David Bowie", "6:11",
    "Hello, Goodbye - Remastered", "The Beatles", "3:27",
    "Intro", "", "1:35",
  ]
  expect tab.texts(css(".unread-entry")) == ["Line 7: #EXTINF:-1,Radio", "Line 12: lost.mp3"]
  tab.click("Add 3 tracks, and skip 2 entries")
  expect listed(tab) == ["All", "Heroes", "Hello, Goodbye - Remastered", "Intro"]
  expect locations(tab) == [
    "Bowie/03 Heroes.mp3",
    `Beatles\Hello,  Goodbye - 3:27 [shuffle].flac`,
    "Björk/intro #1.ogg",
  ]
}

test "files become folders, one that isn't UTF-8 is skipped, and one Undo takes it all back" {
  tab = open_with(:in_order, "")
  tab.click("Paste tracks")
  open_files(tab, [
    (
      "Pop.m3u8",
      "\u{feff}#EXTM3U\r#EXTINF:226,Kiss - Single Version - Prince\rk.mp3\r".bytes.list(),
    ),
    ("Vol. 2.m3u", "#EXTM3U\r\n#EXTINF:324,Take Five - Dave Brubeck\r\nt.mp3\r\n".bytes.list()),
    ("Old.m3u", concat(["#EXTM3U\n#EXTINF:95,Intro - Bj".bytes, [u8(0xf6)], "rk\ni.mp3\n".bytes])),
  ])

  tab.click("The title comes first")
  expect tab.texts(css("dialog td")) == [
    "Pop", "In order", "", "Kiss - Single Version", "Prince", "3:46",
    "Vol. 2", "In order", "", "Take Five", "Dave Brubeck", "5:24",
  ]
  expect tab.texts(css(".skipped-file")) == ["Skipped Old.m3u, which isn't in UTF-8."]
  tab.click("Add 2 tracks and 2 folders")
  expect tab.is_visible("Skipped Old.m3u.") and listed(tab) == ["All", "Pop", "Vol. 2"]
  expect queued(tab) == ["Kiss - Single Version", "Take Five"]
    and locations(tab) == ["k.mp3", "t.mp3"]
  tab.click("Undo")
  expect listed(tab) == ["All"] and tab.is_disabled("Undo")
}

test "a file with no readable entry is named, with each of its entries, and the text is kept" {
  tab = open_with(:in_order, "")
  paste(tab, "a 1:00")
  tab.add_file("Bare.m3u", "audio/x-mpegurl", "1\n2\n3\n4\n5".bytes)
  tab.type(css("input[type=file]"), "Bare.m3u")
  expect tab.texts(css(".skipped-file")) == ["Skipped Bare.m3u, which has no readable entry."]
  expect tab.texts(css(".unread-entry"))
    == List.filled_by(5, i => "Bare.m3u, line {i + 1}: {i + 1}")
  expect tab.is_disabled(css("dialog .primary"))
  tab.click("Paste text instead")
  tab.click("Add 1 track")
  expect queued(tab) == ["a"]
}

test "a track that was renamed doesn't come twice when its playlist is pasted again" {
  tab = open_with(:in_order, "")
  add_mix(tab)
  rename(tab, "Heroes", "Heroes (single)")
  add_mix(tab)
  expect listed(tab).size == 7 and listed(tab).count(it => it == "Heroes (single)") == 2
  expect queued(tab) == ["Heroes (single)", "Hello, Goodbye - Remastered", "Intro"]
}

test "nor does it if the tab slept through the renaming" {
  tab = open_with(:in_order, "a 1:00  at <x>")
  paste(tab, "#EXTINF:60,a\nx")
  renamed = tab.stored(:local, "library")?.replace(`"title":"a"`, `"title":"b"`)
  tab.store(:local, "library", renamed, is_heard: false)
  tab.click("Add 1 track")
  expect listed(tab) == ["All", "b", "b"]
}

test "a playlist can only fill in locations, which leaves the queue as it was copied" {
  typed = "Kiss - Prince - 3:46\nAllegro - Beethoven - 5:09\nDreams - Fleetwood Mac - 4:17"
  tab = open_with(:in_order, "{typed}\nSOS - ABBA - 3:22  at <old/sos.mp3>")
  tab.click("Copy")
  paste(tab, """
    #EXTINF:226,PRINCE - kiss
    k.mp3
    #EXTINF:442,Beethoven - Allegro
    1.mp3
    #EXTINF:310,Beethoven - Allegro
    3.mp3
    #EXTINF:202,ABBA - SOS
    new/sos.mp3
    #EXTINF:166,ABBA - Waterloo
    w.mp3
    """)
  tab.click("Only fill in locations")
  expect tab.texts(css(".filling"))
    == ["2 tracks will be filled in, and 1 will still have no location."]
  tab.click("Fill in 2 locations")
  expect locations(tab) == ["k.mp3", "3.mp3", "", "old/sos.mp3"]
  expect listed(tab) == ["All", "Kiss", "Allegro", "Dreams", "SOS"]
  expect tab.texts(css(".route .length")) == ["3:46", "5:09", "4:17", "3:22"]
  tab.click(heard_it)
  expect tab.is_visible("Earlier (1)")
  for _ in 0..2 { tab.click("Undo") }
  expect locations(tab) == ["", "", "", "old/sos.mp3"]
}

test "files fill in every folder, under the names that their entries have in the outline" {
  tab = open_with(:in_order, "New 1:00  at <x>\nOld 1:00\nBox:\n  New 1:00\n  b 1:00")
  tab.click(branch("Old"))
  paste(tab, "typed 1:00")
  tab.click("Only fill in locations")
  expect tab.is_visible("Paste or open a playlist to take locations from.")
  expect tab.is_disabled(css("dialog .primary"))
  open_files(tab, [
    ("1.m3u", "#EXTINF:60,Old\nx".bytes.list()),
    ("2.m3u", "#EXTINF:9,b\ny".bytes.list()),
  ])
  tab.click("Fill in 2 locations")
  expect locations(tab) == ["x", "", "x", "y"] and listed(tab) == ["All", "New", "Old", "Box"]
  tab.click("Paste tracks")
  expect tab.is_enabled("Add 1 track")
}
