import test_tabs { BrowserTab, css, open_tab, wait }
import ./helpers { branch, heard, listed, open_with, queued, set_minutes }
import ./music/outline { Way }

with test_tabs

const heard_it = "Heard it, deal the next"
const six = "a 4:00\nb 4:00\nc 4:00\nd 4:00\ne 4:00\nf 4:00"

fn open_for(minutes: Str, text: Str = six, way: Way = :in_order) -> BrowserTab {
  tab = open_with(way, text)
  set_minutes(tab, minutes)
  tab
}

fn letters(tab: BrowserTab) -> Text { queued(tab).join("") }

// The title that's named above the queue, or "" if nothing is asked for.
fn asked(tab: BrowserTab) -> Text { tab.texts(css(".request strong")).join("") }

fn state(tab: BrowserTab) -> (Text, Text) { (letters(tab), asked(tab)) }

fn ask_for(tab: BrowserTab, title: Str) {
  tab.click(branch(title))
  tab.click("Play first")
}

fn unfold(tab: BrowserTab, name: Str) {
  tab.click(branch(name))
  tab.press("right")
}

fn rename(tab: BrowserTab, title: Str, new_title: Str) {
  tab.click(branch(title))
  tab.click("Edit")
  tab.type("Title", new_title)
  tab.click("Save")
}

test "a request opens the queue, another replaces it, and Never mind can be undone" {
  tab = open_for("12")
  expect state(tab) == ("abc", "") and not tab.is_visible("Play first")
  ask_for(tab, "e")
  expect state(tab) == ("eab", "e") and tab.is_visible("You've asked for this one.")
  expect tab.texts(css(".request p")) == ["You asked to play first: e"]
  expect tab.texts(css(".why summary"))[..2]
    == ["You asked for it", "All reached it in order, number 1 of 6"]
  ask_for(tab, "b")
  expect state(tab) == ("bac", "b")
  tab.click("Never mind")
  expect state(tab) == ("abc", "") and not tab.is_visible("Never mind")
  for expected in [("bac", "b"), ("eab", "e"), ("abc", "")] {
    tab.click("Undo")
    expect state(tab) == expected
  }
}

test "a request lasts, is in every tab, and follows its row until that's deleted" {
  set_time_limit(120s)
  tab = open_for("12")
  ask_for(tab, "e")
  set_minutes(tab, "24")
  tab.click("Reshuffle")
  tab.reload()
  other = open_tab("/")
  expect state(tab) == ("eabcdf", "e") and state(other) == ("eabcdf", "e")
  rename(tab, "e", "z")
  for button in ["Move", "Down"] { tab.click(button) }
  expect listed(tab).last() == "z" and state(tab) == ("zabcdf", "z")
  tab.click("Delete")
  expect state(tab) == ("abcdf", "") and state(other) == ("abcdf", "")
  tab.click("Undo")
  expect state(tab) == ("zabcdf", "z") and state(other) == ("zabcdf", "z")
}

test "hearing the track ends the request, and Undo brings it back" {
  tab = open_for("12")
  ask_for(tab, "e")
  tab.click(heard_it)
  expect heard(tab) == ["eab"] and state(tab) == ("abc", "")
  tab.click("Undo")
  expect heard(tab).is_empty() and state(tab) == ("eab", "e")
}

test "hearing a copied queue that hasn't the track leaves the request" {
  tab = open_for("12")
  tab.click("Copy")
  ask_for(tab, "e")
  expect tab.count(css(".copy-notice")) == 1
  for button in [heard_it, "I heard the copied one"] { tab.click(button) }
  expect heard(tab) == ["abc"] and state(tab) == ("eab", "e")
}

const pop = """
  Kiss - Prince - 4:00
  Purple Rain - Prince - 4:00
  SOS - ABBA - 4:00
  Dreams - Fleetwood Mac - 4:00
  Heroes - David Bowie - 4:00
  """

test "artists are spaced from a request, and Gets a turn takes no notice of it" {
  set_time_limit(120s)
  tab = open_for("8", pop, :shuffle)
  wait(1s)
  figures = tab.texts(css(".figure"))
  ask_for(tab, "Kiss")
  expect tab.texts(css(".request p")) == ["You asked to play first: Kiss by Prince"]
  set_minutes(tab, "20")
  for _ in 0..8 {
    tab.click("Reshuffle")
    expect queued(tab)[0] == "Kiss" and queued(tab)[4] == "Purple Rain"
  }

  set_minutes(tab, "8")
  wait(1s)
  expect figures.size == 6 and tab.texts(css(".figure")) == figures
}

test "in an Alternate folder, the next child follows a request" {
  sides = "One [in order]\n a 4:00\n b 4:00\n c 4:00\nTwo [in order]\n d 4:00\n e 4:00\n f 4:00"
  tab = open_for("16", sides, :alternate)
  expect letters(tab) == "adbe"
  for (side, title, expected) in [("One", "b", "bdae"), ("Two", "f", "fadb")] {
    unfold(tab, side)
    ask_for(tab, title)
    expect letters(tab) == expected
  }
}

test "Resume begins where it would have, and counts a request as heard" {
  tab = open_for("12")
  for button in ["Resume", heard_it] { tab.click(button) }
  expect letters(tab) == "def"
  ask_for(tab, "a")
  expect letters(tab) == "ade"
  expect tab.texts(css(".why summary"))[1].starts_with("All resumed at it, number 4 of 6")
  tab.click(heard_it)
  expect letters(tab) == "fab"
}

test "Copy and Save playlist have a request first" {
  tab = open_for("12", six.lines().map(line => "{line}  at <{line[..1]}.mp3>").join("\n"))
  ask_for(tab, "e")
  for button in ["Copy", "Save playlist"] { tab.click(button) }
  expect tab.copied() == "e - 4:00\na - 4:00\nb - 4:00"
  expect tab.downloads()[0].text()
    == "#EXTM3U\n#EXTINF:240,e\ne.mp3\n#EXTINF:240,a\na.mp3\n#EXTINF:240,b\nb.mp3\n"
}

test "a phone can ask and take it back without scrolling sideways, however long the title" {
  set_time_limit(120s)
  title = each("W".repeat(200), "Long words".repeat(20))
  tab = open_for("12", six.replace("e 4:00", "{title} - {title} - 4:00"))
  tab.resize(390, 800)
  for button in ["Outline", branch(title)] { tab.click(button) }
  for (button, pane, side) in [
    ("Play first", ".inspector", "Queue"), ("Never mind", ".trip", "Outline"),
  ] {
    box = tab.bounding_box(button)
    expect box.x >= 0.0 and box.x + box.width <= 390.0
    for target in ["html", pane] { expect not tab.overflows_horizontally(css(target)) }
    tab.click(button)
    expect not tab.overflows_horizontally(css(pane))
    tab.click(side)
    if side == "Queue" {
      expect asked(tab) == title and not tab.overflows_horizontally(css("#queue-scroller"))
    }
  }

  tab.click("Queue")
  expect state(tab) == ("abc", "")
}
