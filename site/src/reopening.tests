// What an earlier version of the page left in a browser. The files in stored/ were taken from that
// version's storage, so they mustn't be written again by this one.
import test_tabs { BrowserTab, css, open_tab }
import ./helpers { hear, heard_it, set_minutes }

with test_tabs

const after_56_queues: Str = embed "stored/after_56_queues.json"
const before_hearing_abe: Str = embed "stored/before_hearing_abe.json"
const copy_of_abe: Str = embed "stored/copy_of_abe.json"

// Each slot is a key in the browser's storage, and its text.
fn open_stored(slots: [(Str, Str)]) -> BrowserTab {
  tab = open_tab("/")
  for (key, text) in slots { tab.store(:local, key, Text(text)) }
  tab.reload()
  tab
}

// Of t1 to t60, it has heard a request for t58, and then t1 to t55.
test "a stored library keeps an album's place, and a request from before the listed queues" {
  set_time_limit(120s)
  tab = open_stored([("library", after_56_queues), ("trip", `{"minutes":4}`)])
  expect tab.texts(css("[role=tab]")) == ["Queue 57", "Earlier (50)"]
  hear(tab, "t56 t57 t59 t60 t1")
}

// Of a to j, c and d last 6:00 and the rest 4:00, so e only filled the trip.
test "a stored copy still counts as it would have when it was copied" {
  set_time_limit(120s)
  tab = open_stored([
    ("library", before_hearing_abe),
    ("copied", copy_of_abe),
    ("trip", `{"minutes":20}`),
  ])

  for button in [heard_it, "I heard the copied one"] { tab.click(button) }
  set_minutes(tab, "12")
  hear(tab, "cd fgh ija bc de")
}
