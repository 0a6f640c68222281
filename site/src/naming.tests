import test_tabs { css }
import ./helpers { branch, listed, locations, open_with, queued }

with test_tabs

test "a new folder needs a name, and is then ready to paste into" {
  tab = open_with(:in_order, "")
  tab.click("New folder")
  tab.type("Name", "  ")
  tab.press("enter")
  expect tab.is_disabled("Save")
  tab.type("Name", " Cello  suite ")
  tab.click(css("dialog button", text: "Unbroken"))
  tab.click("Save")
  tab.click("Paste tracks")
  tab.type("Tracks", "a 1:00\nb 1:00")
  tab.click("Add 2 tracks")
  expect tab.texts(css(".work-name")) == ["Cello suite, unbroken"] and queued(tab) == ["a", "b"]
}

test "a track that's made too long leaves the queue" {
  tab = open_with(:in_order, "a - Ann - 1:00\nb 1:00")
  tab.click(branch("a"))
  tab.click("Edit")
  expect tab.value("Artist") == "Ann" and tab.value("Length") == "1:00"
  tab.type("Length", "long")
  expect tab.is_disabled("Save")
  tab.type("Length", "45:01")
  tab.type("Title", "Epic")
  tab.click("Save")
  expect listed(tab) == ["All", "Epic", "b"] and queued(tab) == ["b"]
}

test "an edit that's canceled changes nothing, and isn't there next time" {
  tab = open_with(:in_order, "a 1:00")
  tab.click("Edit")
  tab.type("Name", "Oops")
  tab.click(css("dialog button", text: "Pick"))
  tab.click("Cancel")
  expect tab.texts(css(".way")) == ["In order"] and tab.is_disabled("Undo")
  tab.click("Edit")
  expect tab.value("Name") == "All"
  tab.type("Name", "Mornings")
  tab.press("enter")
  expect listed(tab) == ["Mornings", "a"]
}

test "movements that share a name can be told apart, and then their work plays" {
  tab = open_with(
    :in_order,
    "Sonata [unbroken]\n  1. Allegro - Mozart - 5:00\n  2. Allegro - Mozart - 4:00",
  )
  expect queued(tab).is_empty()
  tab.click(branch("Sonata"))
  tab.click("Tell them apart by their lengths")
  expect queued(tab) == ["Allegro (5:00)", "Allegro (4:00)"]
  expect not tab.is_visible("Tell them apart by their lengths")
}

test "telling two movements apart doesn't let copies of the movements play by themselves" {
  text = """
    Sonata [unbroken]
      Allegro - Mozart - 5:00
      Adagio - Mozart - 6:00
      Allegro - Mozart - 4:00
    Adagio - Mozart - 6:05
    Allegro - Mozart - 5:01
    """
  tab = open_with(:in_order, text)
  tab.click(branch("Sonata"))
  tab.click("Tell them apart by their lengths")
  expect queued(tab) == ["Allegro (5:00)", "Adagio", "Allegro (4:00)"]
}

test "movements that are told apart keep their locations, and can all be saved" {
  text = """
    Sonata [unbroken]
      Allegro - Mozart - 5:09  at <1.mp3>
      Adagio - Mozart - 4:00  at <2.mp3>
      Allegro - Mozart - 7:22  at <3.mp3>
    """
  tab = open_with(:in_order, text)
  tab.click("Resume")
  expect queued(tab).is_empty()
  for button in [branch("Sonata"), "Tell them apart by their lengths"] { tab.click(button) }
  expect queued(tab) == ["Allegro (5:09)", "Adagio", "Allegro (7:22)"]
  expect locations(tab) == ["1.mp3", "2.mp3", "3.mp3"]
  tab.click("Save playlist")
  expect tab.count(css("dialog")) == 0
  expect tab.downloads()[0].text().lines()[1..] == [
    "#EXTINF:309,Mozart - Allegro (5:09)", "1.mp3",
    "#EXTINF:240,Mozart - Adagio", "2.mp3",
    "#EXTINF:442,Mozart - Allegro (7:22)", "3.mp3",
  ]
}
