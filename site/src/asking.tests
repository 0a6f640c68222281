import random
import test_tabs { BrowserTab, css, open_tab, wait }
import ./helpers {
  branch, hear, heard, heard_it, listed, open_with, paste, queued, rename, set_minutes,
  stored_library,
}
import ./library { Library }
import ./music/outline { Way }

with test_tabs

const six = "a 4:00\nb 4:00\nc 4:00\nd 4:00\ne 4:00\nf 4:00"

fn open_for(minutes: Str, text: Str = six, way: Way = :in_order) -> BrowserTab {
  tab = open_with(way, text)
  set_minutes(tab, minutes)
  tab
}

fn letters(tab: BrowserTab) -> Text { queued(tab).join("") }

// The title that's named above the queue, or "" if nothing is asked for.
fn asked(tab: BrowserTab) -> Text { tab.texts(css(".request strong")).join("") }

fn state(tab: BrowserTab) -> (Text, Text) { (letters(tab), asked(tab)) }

fn ask_for(tab: BrowserTab, title: Str) {
  tab.click(branch(title))
  tab.click("Play first")
}

fn unfold(tab: BrowserTab, name: Str) {
  tab.click(branch(name))
  tab.press("right")
}

test "a request opens the queue, another replaces it, and Never mind can be undone" {
  tab = open_for("12")
  expect state(tab) == ("abc", "") and not tab.is_visible("Play first")
  ask_for(tab, "e")
  expect state(tab) == ("eab", "e") and tab.is_visible("You've asked for this one.")
  expect tab.texts(css(".request p")) == ["You asked to play first: e"]
  expect tab.texts(css(".why summary"))[..2]
    == ["You asked for it", "All reached it in order, number 1 of 6"]
  ask_for(tab, "b")
  expect state(tab) == ("bac", "b")
  tab.click("Never mind")
  expect state(tab) == ("abc", "") and not tab.is_visible("Never mind")
  for expected in [("bac", "b"), ("eab", "e"), ("abc", "")] {
    tab.click("Undo")
    expect state(tab) == expected
  }
}

test "a request lasts, is in every tab, and follows its row until that's deleted" {
  set_time_limit(120s)
  tab = open_for("12")
  ask_for(tab, "e")
  set_minutes(tab, "24")
  tab.click("Reshuffle")
  tab.reload()
  other = open_tab("/")
  expect state(tab) == ("eabcdf", "e") and state(other) == ("eabcdf", "e")
  rename(tab, "e", "z")
  for button in ["Move", "Down"] { tab.click(button) }
  expect listed(tab).last() == "z" and state(tab) == ("zabcdf", "z")
  tab.click("Delete")
  expect state(tab) == ("abcdf", "") and state(other) == ("abcdf", "")
  tab.click("Undo")
  expect state(tab) == ("zabcdf", "z") and state(other) == ("zabcdf", "z")
}

test "hearing the track ends the request, and Undo brings it back" {
  tab = open_for("12")
  ask_for(tab, "e")
  tab.click(heard_it)
  expect heard(tab) == ["eab"] and state(tab) == ("abc", "")
  tab.click("Undo")
  expect heard(tab).is_empty() and state(tab) == ("eab", "e")
}

test "hearing a copied queue that hasn't the track leaves the request" {
  tab = open_for("12")
  tab.click("Copy")
  ask_for(tab, "e")
  expect tab.count(css(".copy-notice")) == 1
  for button in [heard_it, "I heard the copied one"] { tab.click(button) }
  expect heard(tab) == ["abc"] and state(tab) == ("eab", "e")
}

const pop = """
  Kiss - Prince - 4:00
  Purple Rain - Prince - 4:00
  SOS - ABBA - 4:00
  Dreams - Fleetwood Mac - 4:00
  Heroes - David Bowie - 4:00
  """

test "artists are spaced from a request, and Gets a turn takes no notice of it" {
  set_time_limit(120s)
  tab = open_for("8", pop, :shuffle)
  wait(1s)
  figures = tab.texts(css(".figure"))
  ask_for(tab, "Kiss")
  expect tab.texts(css(".request p")) == ["You asked to play first: Kiss by Prince"]
  set_minutes(tab, "20")
  for _ in 0..8 {
    tab.click("Reshuffle")
    expect queued(tab)[0] == "Kiss" and queued(tab)[4] == "Purple Rain"
  }

  set_minutes(tab, "8")
  wait(1s)
  expect figures.size == 6 and tab.texts(css(".figure")) == figures
}

test "in an Alternate folder, the next child follows a request" {
  sides = "One [in order]\n a 4:00\n b 4:00\n c 4:00\nTwo [in order]\n d 4:00\n e 4:00\n f 4:00"
  tab = open_for("16", sides, :alternate)
  expect letters(tab) == "adbe"
  for (side, title, expected) in [("One", "b", "bdae"), ("Two", "f", "fadb")] {
    unfold(tab, side)
    ask_for(tab, title)
    expect letters(tab) == expected
  }
}

test "Resume begins where it would have, and comes round to a request in its place" {
  tab = open_for("12")
  for button in ["Resume", heard_it] { tab.click(button) }
  expect letters(tab) == "def"
  ask_for(tab, "a")
  expect letters(tab) == "ade"
  expect tab.texts(css(".why summary"))[1].starts_with("All resumed at it, number 4 of 6")
  tab.click(heard_it)
  expect letters(tab) == "fab"
}

const twelve = "{six}\ng 4:00\nh 4:00\ni 4:00\nj 4:00\nk 4:00\nl 4:00"

test "after a request, a resuming album carries on and goes round in order" {
  set_time_limit(240s)
  (album, before, title, expected) = each(
    (six, "", "b", "bac def abc def abc def"),
    (twelve, "", "c", "cab def ghi jkl abc def ghi jkl"),
    (twelve, "", "f", "fab cde ghi jkl abc def ghi"),
    (twelve, "abc def", "c", "cgh ijk lab def ghi jkl abc"),
  )

  tab = open_for("12", album)
  tab.click("Resume")
  hear(tab, before)
  ask_for(tab, title)
  hear(tab, expected)
}

test "a request that's heard from a copy or a saved playlist keeps the album in order too" {
  set_time_limit(120s)
  tab = open_for("12", twelve.lines().map(line => "{line}  at <{line[..1]}.mp3>").join("\n"))
  tab.click("Resume")
  ask_for(tab, "f")
  for button in [each("Copy", "Save playlist"), "Never mind", heard_it, "I heard the copied one"] {
    tab.click(button)
  }

  tab.reload()
  hear(tab, "cde ghi jkl abc def ghi")
}

test "Gets a turn skips a request that has been heard, as Resume will" {
  tab = open_for("4")
  tab.click("Resume")
  ask_for(tab, "b")
  tab.click(heard_it)
  wait(1s)
  expect tab.texts(css(".figure")) == ["100%", "17%", "16%", "17%", "17%", "17%", "16%"]
}

test "a new album takes a request just the same after 50 queues of other music" {
  set_time_limit(240s)
  tab = open_tab("/")
  for _ in 0..50 { tab.click(heard_it) }
  for button in ["More", "Edit as text, or open a file"] { tab.click(button) }
  tab.type("Outline text", "All [in order, resuming]\n {twelve.replace("\n", "\n ")}")
  tab.click("Replace the outline")
  set_minutes(tab, "12")
  ask_for(tab, "j")
  hear(tab, "jab cde fgh ijk lab")
  tab.click("Earlier (50)")
  expect tab.count(css(".earlier")) == 50
}

test "Copy and Save playlist have a request first" {
  tab = open_for("12", six.lines().map(line => "{line}  at <{line[..1]}.mp3>").join("\n"))
  ask_for(tab, "e")
  for button in ["Copy", "Save playlist"] { tab.click(button) }
  expect tab.copied() == "e - 4:00\na - 4:00\nb - 4:00"
  expect tab.downloads()[0].text()
    == "#EXTM3U\n#EXTINF:240,e\ne.mp3\n#EXTINF:240,a\na.mp3\n#EXTINF:240,b\nb.mp3\n"
}

test "a phone can ask and take it back without scrolling sideways, however long the title" {
  set_time_limit(120s)
  title = each("W".repeat(200), "Long words".repeat(20))
  tab = open_for("12", six.replace("e 4:00", "{title} - {title} - 4:00"))
  tab.resize(390, 800)
  for button in ["Outline", branch(title)] { tab.click(button) }
  for (button, pane, side) in [
    ("Play first", ".inspector", "Queue"), ("Never mind", ".trip", "Outline"),
  ] {
    box = tab.bounding_box(button)
    expect box.x >= 0.0 and box.x + box.width <= 390.0
    for target in ["html", pane] { expect not tab.overflows_horizontally(css(target)) }
    tab.click(button)
    expect not tab.overflows_horizontally(css(pane))
    tab.click(side)
    if side == "Queue" {
      expect asked(tab) == title and not tab.overflows_horizontally(css("#queue-scroller"))
    }
  }

  tab.click("Queue")
  expect state(tab) == ("abc", "")
}

fn hitch(tab: BrowserTab) -> Text { tab.texts(css(".hitch")).join("") }

test "a request that's too long waits, and says why, until a commute has room for it" {
  tab = open_for("12", "{six}\nz 16:00")
  ask_for(tab, "z")
  tab.click(heard_it)
  expect state(tab) == ("abc", "z")
  expect hitch(tab) == "It has to wait, since it lasts 16:00, and the commute is only 12:00."
  set_minutes(tab, "20")
  expect state(tab) == ("za", "z") and hitch(tab) == ""
}

test "a movement brings its whole work, or waits for it, and the page says which" {
  tab = open_for("12", "{six}\nSuite [unbroken]\n m 4:00\n n 4:00")
  unfold(tab, "Suite")
  ask_for(tab, "n")
  expect state(tab) == ("mna", "n")
  expect hitch(tab) == "It's part of an unbroken work, so the whole work opens the queue."
  set_minutes(tab, "4")
  expect state(tab) == ("a", "n")
  expect hitch(tab)
    == "It has to wait, since its unbroken work lasts 8:00, and the commute is only 4:00."
  rename(tab, "m", "n")
  expect hitch(tab) == "It has to wait, since playing it would break a work or repeat a track."
}

test "Edit as text and starting over end a request, and Undo brings it back" {
  set_time_limit(120s)
  tab = open_for("12")
  ask_for(tab, "e")
  for button in ["More", "Edit as text, or open a file", "Replace the outline"] {
    tab.click(button)
  }

  expect state(tab) == ("eab", "e")
  for button in ["More", "Edit as text, or open a file"] { tab.click(button) }
  tab.type("Outline text", "{tab.value("Outline text")}  g 4:00")
  tab.click("Replace the outline")
  expect state(tab) == ("abc", "")
  tab.click("Undo")
  expect state(tab) == ("eab", "e")
  for button in ["More", "Start over with the sample", "Start over"] { tab.click(button) }
  expect asked(tab) == ""
  tab.click("Undo")
  expect state(tab) == ("eab", "e")
}

test "a request goes with its folder, and doesn't pass to the next row that gets its id" {
  tab = open_for("12", "a 4:00\nBox [in order]\n b 4:00")
  unfold(tab, "Box")
  ask_for(tab, "b")
  for button in [branch("Box"), "Delete"] { tab.click(button) }
  paste(tab, "x 4:00\ny 4:00")
  tab.click("Add 2 tracks")
  expect state(tab) == ("axy", "")
}

test "a copy that has the track ends the request, though the track has since been renamed" {
  tab = open_for("12")
  ask_for(tab, "e")
  tab.click("Copy")
  rename(tab, "e", "z")
  for button in [heard_it, "I heard the copied one"] { tab.click(button) }
  expect heard(tab) == ["eab"] and state(tab) == ("abc", "")
}

test "a saved playlist that left the track out doesn't end the request" {
  tab = open_for("8", "a 4:00  at <a>\nb 4:00")
  ask_for(tab, "b")
  for button in ["Save playlist", "Save the rest", heard_it, "I heard the copied one"] {
    tab.click(button)
  }

  expect heard(tab) == ["a"] and state(tab) == ("ba", "b")
}

test "asking and taking it back change nothing else that's stored" {
  tab = open_for("12")
  for button in ["Resume", heard_it, "Copy"] { tab.click(button) }
  (before, copied) = (stored_library(tab), tab.stored(:local, "copied"))
  ask_for(tab, "a")
  expect Library { ..stored_library(tab), request: none } == before
  expect tab.stored(:local, "copied") == copied
  tab.click("Never mind")
  expect stored_library(tab) == before and tab.stored(:local, "copied") == copied
}

type Deed = ask | never_mind | hear | delete | rename | reshuffle | undo | reload

test "whatever is done in two tabs, both open with what was last asked for, until it ends" {
  set_time_limit(240s)
  var rng = random.new(each(1, 2)), wanted = "", at = 0, undos = List<Text>()
  tracks = List.filled_by(12, i => "t{i}; 4:00").join("\n")
  tabs = [open_for("12", tracks, :shuffle), open_tab("/")]
  for step in 0..40 {
    if rng.chance(0.2) {
      at = 1 - at
      undos.clear()
    }

    (tab, was) = (tabs[at], copy wanted)
    (before, title) = (stored_library(tab), queued(tab)[rng.below(2)])
    deed = (Deed.all.list() + [:ask, :ask, :undo])[rng.below(Deed.all.size + 3)]
    match deed {
      :ask => {
        ask_for(tab, title)
        wanted = title
      }
      :never_mind => if not wanted.is_empty() {
        tab.click("Never mind")
        wanted = ""
      }
      :hear => {
        tab.click(heard_it)
        wanted = ""
      }
      :delete => {
        for button in [branch(title), "Delete"] { tab.click(button) }
        if wanted == title { wanted = "" }
      }
      :rename => {
        rename(tab, title, "r{step};")
        if wanted == title { wanted = "r{step};" }
      }
      :reshuffle => tab.click("Reshuffle")
      :undo => if undos.pop() is some(earlier) {
        tab.click("Undo")
        wanted = earlier
      }
      :reload => {
        tab.reload()
        undos.clear()
      }
    }

    if deed != :undo and stored_library(tab) != before { undos.push(was) }
    for it in tabs {
      expect asked(it) == wanted and letters(it).starts_with(wanted)
    }
  }
}
