import test_tabs { BrowserTab, css }
import ./helpers { branch, open_with, queued, set_minutes }

with test_tabs

const heard_it = "Heard it, deal the next"
const the_copy = "I heard the copied one"
const the_screen = "I heard the one on the screen"

// Opens four tracks of ten minutes, and copies the first two.
fn copy_ab() -> BrowserTab {
  tab = open_with(:in_order, "a 10:00\nb 10:00\nc 10:00\nd 10:00")
  set_minutes(tab, "20")
  tab.click("Copy")
  tab
}

// The titles in each earlier queue, from the latest back.
fn heard(tab: BrowserTab) -> List<Text> {
  tab.click(css("[role=tab]:last-child"))
  queues = List.filled_by(tab.count(css(".earlier")), i => {
    tab.click(css(".earlier:nth-of-type({i + 1}) summary"))
    tab.texts(css(".earlier[open] li")).join("")
  })

  tab.click(css("[role=tab]:first-child"))
  queues
}

fn is_asking(tab: BrowserTab) -> Bool { tab.is_visible("Which queue did you hear?") }

test "a copied queue outlasts a new length and a reload, and can be the one that's counted" {
  tab = copy_ab()
  expect tab.count(css(".copy-notice")) == 0
  set_minutes(tab, "40")
  tab.reload()
  expect queued(tab) == ["a", "b", "c", "d"]
  expect tab.texts(css(".copy-notice"))
    == ["You copied a different queue, so Heard it will ask which you heard."]
  tab.click(heard_it)
  expect is_asking(tab)
  expect tab.texts(css("dialog hgroup"))
    == ["Copied 2 tracks, 20:00", "On the screen 4 tracks, 40:00"]
  expect tab.texts(css("dialog ol")) == ["a b", "a b c d"]
  tab.click(the_copy)
  expect heard(tab) == ["ab"] and tab.count(css(".copy-notice")) == 0
  tab.click("Earlier (1)")
  expect tab.texts(css(".earlier summary")) == ["Queue 1 2 tracks, 20:00"]
  tab.click(heard_it)
  expect not is_asking(tab) and heard(tab) == ["abcd", "ab"]
}

test "the question can be canceled, its answer undone, and it isn't asked if the two are the same" {
  tab = copy_ab()
  set_minutes(tab, "40")
  tab.reload()
  tab.click(heard_it)
  expect is_asking(tab)
  tab.click("Cancel")
  expect heard(tab).is_empty() and tab.is_disabled("Undo")
  tab.click(heard_it)
  tab.click(the_screen)
  expect heard(tab) == ["abcd"] and tab.count(css(".copy-notice")) == 0
  tab.click("Undo")
  tab.click(heard_it)
  expect is_asking(tab)
  tab.click("Cancel")
  set_minutes(tab, "20")
  tab.click(heard_it)
  expect not is_asking(tab) and heard(tab) == ["ab"]
}

test "a copied queue can be counted when its tracks have gone, and the screen has no queue" {
  tab = copy_ab()
  tab.click(branch("a"))
  tab.click("Delete")
  set_minutes(tab, "5")
  expect queued(tab).is_empty() and tab.is_enabled(heard_it)
  tab.click(heard_it)
  expect tab.is_disabled(the_screen)
  tab.click(the_copy)
  expect heard(tab) == ["ab"] and tab.is_disabled(heard_it)
}
