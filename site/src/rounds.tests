// A resuming album goes round in order, from trip to trip.
import test_tabs { BrowserTab, css, open_tab, wait }
import ./helpers { branch, hear, heard, heard_it, open_with, queued, set_minutes }

with test_tabs

// A line for each letter. Those in `longer` last 6:00, and the others 4:00.
fn tracks(letters: Str, longer: Str = "", indent: Str = "") -> Text {
  letters.chars
    .map(it => "{indent}{it} {if longer.contains("{it}") { 6 } else { 4 }}:00\n")
    .join("")
}

// The tracks a to j, by themselves or on two sides.
fn ten_tracks(has_sides: Bool, longer: Str = "") -> Text {
  if not has_sides { return tracks("abcdefghij", longer) }
  "One [in order]\n{tracks("abcde", longer, " ")}Two [in order]\n{tracks("fghij", longer, " ")}"
}

fn open_album(text: Str) -> BrowserTab {
  tab = open_with(:in_order, text)
  tab.click("Resume")
  tab
}

fn hear_trips(tab: BrowserTab, minutes: Int, expected: Str, reloads: Bool = false) {
  set_minutes(tab, "{minutes}")
  hear(tab, expected, reloads: reloads)
}

test "after a trip that held the whole album, it goes round in order from its top" {
  set_time_limit(240s)
  (has_sides, reloads) = each((false, false), (false, true), (true, false))
  tab = open_album(ten_tracks(has_sides))
  hear_trips(tab, 20, "abcde")
  hear_trips(tab, 45, "fghijabcde")
  hear_trips(tab, 12, "abc def ghi jab cde fgh ija bcd", reloads: reloads)
}

test "after a whole round, trips of one track go in order, and a long one begins at the top" {
  set_time_limit(120s)
  tab = open_album(tracks("abcdef"))
  hear_trips(tab, 8, "ab")
  hear_trips(tab, 24, "cdefab")
  (minutes, expected) = each((4, "a b c d e f a"), (24, "abcdef"))
  hear_trips(tab, minutes, expected)
}

// The library has heard ab and cdefab, and nothing in it says that the album was rewound.
test "an album goes on in order from its top after a whole round that an earlier page saved" {
  set_time_limit(120s)
  track = List.filled_by(6, i => `{"title":"` + "abcdef"[i..i + 1] + `","artist":"","seconds":240}`)
  rows =
    List.filled_by(6, i => `{"id":` + "{i + 1}" + `,"depth":1,"item":{"track":` + track[i] + `}}`)
  saved = [
    `{"outline":{"rows":[{"id":0,"depth":0,"item":`,
    `{"folder":{"name":"All","way":"in_order","picks":2,"resumes":true}}},` + rows.join(","),
    `]},"earlier":[{"number":1,"tracks":[` + track[..2].join(","),
    `],"missed":[],"unsaved":[],"requested":0},{"number":2,"tracks":[`,
    (track[2..] + track[..2]).join(","),
    `],"missed":[],"unsaved":[],"requested":0}],"seed":7,"forgotten_copy":0}`,
  ]

  tab = open_tab("/")
  tab.store(:local, "library", saved.join(""))
  tab.reload()
  hear_trips(tab, 4, "a b c d e f a")
}

test "an album goes on in order from its top after a whole round that a request opened" {
  set_time_limit(120s)
  tab = open_album(tracks("abcdef"))
  hear_trips(tab, 12, "abc")
  tab.click(branch("b"))
  tab.click("Play first")
  hear_trips(tab, 24, "bdefac")
  hear_trips(tab, 8, "ab cd ef ab cd ef")
}

test "a track that fills the end of a trip keeps its place in the album, and has been heard" {
  set_time_limit(240s)
  (has_sides, reloads) = each((false, false), (false, true), (true, false))
  tab = open_album(ten_tracks(has_sides, longer: "cd"))
  hear_trips(tab, 12, "abe cd fgh ija bc de fgh ija bc de", reloads: reloads)
  expect heard(tab).last() == "abe"
}

test "a track that filled a trip is skipped just once if the album would begin at it" {
  set_time_limit(120s)
  hear_trips(open_album(tracks("abcdefg", longer: "fg")), 12, "abc dea fg bcd ef ga bcd ef ga")
}

test "a track that filled a trip plays in its place mid-queue, and says when it was heard" {
  set_time_limit(120s)
  tab = open_album(tracks("abcdef", longer: "c"))
  hear_trips(tab, 12, "abd")
  set_minutes(tab, "14")
  expect tab.texts(css(".why summary"))[1].ends_with("also in the last queue")
  hear_trips(tab, 14, "cde fab cde")
}

test "a track that fills a trip keeps its place if heard from a copy, or before Resume is on" {
  set_time_limit(120s)
  tab = open_with(:in_order, ten_tracks(false, longer: "cd"))
  set_minutes(tab, "12")
  if each(false, true) {
    for button in ["Resume", "Copy"] { tab.click(button) }
    set_minutes(tab, "20")
    for button in [heard_it, "I heard the copied one"] { tab.click(button) }
  } else {
    hear_trips(tab, 12, "abe abe")
    tab.click("Resume")
  }

  hear_trips(tab, 12, "cd fgh ija bc de fgh")
}

// After abe and cd come 24 rounds of fgh, ija, bc and de, and then fgh and ija.
test "Gets a turn goes round in order after a track has filled a trip" {
  tab = open_album(ten_tracks(false, longer: "cd"))
  set_minutes(tab, "12")
  wait(1s)
  expect tab.texts(css(".figure"))[1..].join(" ") == "26% 25% 25% 25% 25% 25% 25% 25% 25% 25%"
}

test "Forget them takes an album back to its top, and Undo brings back its place" {
  set_time_limit(120s)
  tab = open_album(ten_tracks(false, longer: "cd"))
  hear_trips(tab, 12, "abe")
  for button in ["Earlier (1)", "Forget them", "Queue 1"] { tab.click(button) }
  expect queued(tab) == ["a", "b", "e"]
  tab.click("Undo")
  hear(tab, "cd fgh ija bc")
}

test "a track that fills a trip keeps its place, though the saved playlist left it out" {
  set_time_limit(120s)
  located = ten_tracks(false, longer: "cd").lines().map(line => {
    if line.starts_with("e") { Text(line) } else { "{line}  at <{line[..1]}.mp3>" }
  })

  tab = open_album(located.join("\n"))
  set_minutes(tab, "12")
  for button in ["Save playlist", "Save the rest"] { tab.click(button) }
  tab.reload()
  for button in [heard_it, "I heard the copied one"] { tab.click(button) }
  expect heard(tab) == ["ab"]
  hear(tab, "cd fgh ija bc de")
}

test "a work that fills a trip is skipped whole where a queue would begin" {
  set_time_limit(120s)
  work = "Work [unbroken]\n v 2:00\n w 2:00\n"
  tab = open_album("{tracks("abcd", longer: "cd")}{work}{tracks("fgh")}")
  hear_trips(tab, 12, "abvw cd fgh abvw cd fgh")
}

test "a track that filled a trip plays in its place if the album begins at one with no room" {
  set_time_limit(120s)
  album = tracks("abcdef", indent: " ").replace("b 4:00", "b 10:00")
  tab = open_with(:in_order, "News 4:00\nAlbum [in order, resuming]\n{album}")
  hear_trips(tab, 12, "Newsac Newscd Newsef Newsac Newscd Newsef")
}
