import random
import test_tabs { BrowserTab, css, open_tab }
import ./helpers { branch, heard, heard_it, open_with, queued, set_minutes }

with test_tabs

const the_copy = "I heard the copied one"
const the_screen = "I heard the one on the screen"

// Opens four tracks of ten minutes, and copies the first two.
fn copy_ab() -> BrowserTab {
  tab = open_with(:in_order, "a 10:00\nb 10:00\nc 10:00\nd 10:00")
  set_minutes(tab, "20")
  tab.click("Copy")
  tab
}

fn is_asking(tab: BrowserTab) -> Bool { tab.is_visible("Which queue did you hear?") }

test "a copied queue outlasts a new length and a reload, and can be the one that's counted" {
  tab = copy_ab()
  expect tab.count(css(".copy-notice")) == 0
  set_minutes(tab, "40")
  tab.reload()
  expect queued(tab) == ["a", "b", "c", "d"]
  expect tab.texts(css(".copy-notice"))
    == ["You copied a different queue, so Heard it will ask which you heard."]
  tab.click(heard_it)
  expect is_asking(tab)
  expect tab.texts(css("dialog hgroup"))
    == ["Copied 2 tracks, 20:00", "On the screen 4 tracks, 40:00"]
  expect tab.texts(css("dialog ol")) == ["a b", "a b c d"]
  tab.click(the_copy)
  expect heard(tab) == ["ab"] and tab.count(css(".copy-notice")) == 0
  tab.click("Earlier (1)")
  expect tab.texts(css(".earlier summary")) == ["Queue 1 2 tracks, 20:00"]
  tab.click(heard_it)
  expect not is_asking(tab) and heard(tab) == ["abcd", "ab"]
}

test "the question can be canceled, its answer undone, and it isn't asked if the two are the same" {
  tab = copy_ab()
  set_minutes(tab, "40")
  tab.reload()
  tab.click(heard_it)
  expect is_asking(tab)
  tab.click("Cancel")
  expect heard(tab).is_empty() and tab.is_disabled("Undo")
  tab.click(heard_it)
  tab.click(the_screen)
  expect heard(tab) == ["abcd"] and tab.count(css(".copy-notice")) == 0
  tab.click("Undo")
  tab.click(heard_it)
  expect is_asking(tab)
  tab.click("Cancel")
  set_minutes(tab, "20")
  tab.click(heard_it)
  expect not is_asking(tab) and heard(tab) == ["ab"]
}

test "a copied queue can be counted when its tracks have gone, and the screen has no queue" {
  tab = copy_ab()
  tab.click(branch("a"))
  tab.click("Delete")
  set_minutes(tab, "5")
  expect queued(tab).is_empty() and tab.is_enabled(heard_it)
  tab.click(heard_it)
  expect tab.is_disabled(the_screen)
  tab.click(the_copy)
  expect heard(tab) == ["ab"] and tab.is_disabled(heard_it)
}

test "Undo takes back an edit or a hearing, but never a copy that was made since" {
  tab = copy_ab()
  tab.click(heard_it)
  tab.click(branch("a"))
  tab.click("Delete")
  tab.click("Copy")
  for button in ["Undo", "Undo", "Redo"] {
    tab.click(button)
    tab.click(heard_it)
    expect tab.texts(css("dialog ol")) == ["b c", "a b"]
    tab.press("escape")
  }
}

test "starting over forgets the copy, but forgetting the earlier queues doesn't" {
  tab = copy_ab()
  tab.click(heard_it)
  tab.click("Copy")
  set_minutes(tab, "40")
  tab.click("Earlier (1)")
  tab.click("Forget them")
  expect tab.count(css(".copy-notice")) == 1
  tab.click("More")
  tab.click("Start over, empty")
  tab.click("Start over")
  expect tab.count(css(".copy-notice")) == 0 and tab.is_disabled(heard_it)
  tab.click("Undo")
  expect tab.count(css(".copy-notice")) == 1
}

test "the question is about the queue that showed, and a typed length is for the next" {
  tab = copy_ab()
  set_minutes(tab, "30")
  tab.type("Minutes", "40")
  tab.click(heard_it)
  expect tab.is_focused("Cancel")
  tab.click(the_screen)
  expect heard(tab) == ["abc"] and queued(tab) == ["a", "b", "c", "d"]
}

test "an answer isn't counted if another tab has answered, or copied again" {
  tab = copy_ab()
  set_minutes(tab, "40")
  tab.click(heard_it)
  (other, (buttons, counted)) =
    (open_tab("/"), each(([heard_it, the_copy].list(), "ab"), (["Copy"].list(), "")))
  for button in buttons { other.click(button) }
  tab.click(the_copy)
  expect tab.is_visible("The copy has changed in another tab, so nothing was counted.")
  expect not is_asking(tab) and heard(tab).join(" ") == counted
}

test "a tab that slept through a copy still asks" {
  tab = copy_ab()
  saved = tab.stored(:local, "copied")
  tab.store(:local, "copied", none)
  set_minutes(tab, "40")
  tab.store(:local, "copied", saved, is_heard: false)
  expect tab.count(css(".copy-notice")) == 0
  tab.click(heard_it)
  expect is_asking(tab)
}

test "a copy is remembered until a reload when the browser's storage is full" {
  tab = open_with(:in_order, "a 20:00\nb 20:00")
  tab.set_storage_full(true)
  tab.click("Copy")
  set_minutes(tab, "20")
  tab.click(heard_it)
  tab.click(the_copy)
  expect heard(tab) == ["ab"]
}

type Deed =
  | press_copy
  | copy_earlier
  | set_length
  | delete
  | reshuffle
  | undo
  | redo
  | reload
  | hear

// It's what the listener knows: what she last copied, and which earlier queue used that up.
data Listener { copied: Text? = none, heard_as: Int? = none }

fn earlier_count(tab: BrowserTab) -> Int {
  label = tab.texts(css("[role=tab]"))[1]
  label.replace("Earlier (", "").replace(")", "").to_int() else panic("the label has a count")
}

fn Listener.unheard_copy(self, tab: BrowserTab) -> Text? {
  if @heard_as is some(number) and number <= earlier_count(tab) { none } else { @copied }
}

fn Listener.has_another_queue(self, tab: BrowserTab) -> Bool {
  @unheard_copy(tab) is some(copied) and copied != queued(tab).join("")
}

fn Listener.hear(edit self, tab: BrowserTab, answer: Str) {
  (shown, count) = (queued(tab).join(""), earlier_count(tab))
  (copied, differs) = (@unheard_copy(tab), @has_another_queue(tab))
  tab.click(heard_it)
  expect is_asking(tab) == differs
  if differs { tab.click(answer) }
  if differs and answer == "Cancel" {
    expect earlier_count(tab) == count
    return
  }

  tab.click("Earlier ({count + 1})")
  tab.click(css(".earlier:first-of-type summary"))
  counted = tab.texts(css(".earlier[open] li")).join("")
  expect counted == if differs and answer == the_copy { copied } else { shown }
  tab.click("Queue {count + 2}")
  if copied is not none { @heard_as = count + 1 }
}

fn click_if_enabled(tab: BrowserTab, label: Str) {
  if tab.is_enabled(label) { tab.click(label) }
}

test "whatever is done in two tabs, a queue that wasn't copied is only counted by choice" {
  set_time_limit(240s)
  var rng = random.new(each(1, 2)), listener = Listener {}
  tabs = [open_with(:shuffle, List.filled_by(12, i => "t{i} 10:00").join("\n")), open_tab("/")]
  var at = 0
  for _ in 0..50 {
    if rng.chance(0.2) { at = 1 - at }
    tab = tabs[at]
    match (Deed.all.list() + [:press_copy, :undo, :hear, :hear])[rng.below(Deed.all.size + 4)] {
      :press_copy => {
        tab.click("Copy")
        listener = Listener { copied: queued(tab).join("") }
      }
      :copy_earlier => if earlier_count(tab) > 0 {
        tab.click(css("[role=tab]:last-child"))
        tab.click(css(".earlier:first-of-type summary"))
        tab.click(css(".earlier[open] button"))
        tab.click(css("[role=tab]:first-child"))
      }
      :set_length => set_minutes(tab, "{10 * rng.between(1, 3)}")
      :delete => {
        tab.click(branch(queued(tab)[0]))
        tab.click("Delete")
      }
      :reshuffle => tab.click("Reshuffle")
      :undo => click_if_enabled(tab, "Undo")
      :redo => click_if_enabled(tab, "Redo")
      :reload => tab.reload()
      :hear => listener.hear(tab, [the_copy, the_screen, "Cancel"][rng.below(3)])
    }

    for it in tabs {
      expect (it.count(css(".copy-notice")) == 1) == listener.has_another_queue(it)
    }
  }
}
