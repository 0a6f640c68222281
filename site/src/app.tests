import json
import test_tabs { css, open_tab, wait }
import ./helpers { evening, heard_it, open_with, queued, set_minutes }
import ./library { Library }
import ./music/lengths { read_length }
import ./music/track { Track }
import ./music/trees { drawn_commutes }

with test_tabs

test "the queue lists each track with its start, its length and its reason" {
  tab = open_with(:alternate, evening)
  expect queued(tab) == ["Kiss", "Prelude", "Gigue", "River", "Naima"]
  expect tab.texts(css(".route .artist"))
    == ["Prince", "Bach", "Bach", "Joni Mitchell", "John Coltrane"]
  expect tab.texts(css(".start")) == ["0:00", "3:00", "5:00", "6:15", "10:45", "16:45"]
  expect tab.texts(css(".route .length")) == ["3:00", "2:00", "1:15", "4:30", "6:00"]
  expect tab.texts(css(".work-name")) == ["Suite, unbroken"]
  expect tab.texts(css(".trip-total")) == ["5 tracks, 16:45 28:15 to spare"]
  expect tab.texts(css(".why summary")) == [
    "Songs reached it in order, number 1 of 3",
    "All gave it its turn",
    "Songs reached it in order, number 2 of 3",
    "Songs reached it in order, number 3 of 3",
  ]
}

test "a reason opens to show what each folder did" {
  tab = open_with(
    :in_order,
    "a - Ann - 1:00\nMix [pick 1]\n  b - Ann - 1:00\n  c - Bo - 1:00\n  d - Bo - 1:00",
  )
  tab.click(css(".entry:last-child summary"))
  expect tab.texts(css(".entry:last-child .why li")) == [
    "All reached Mix in order, number 2 of 2",
    "Mix picked it from 3",
    "Held back, to space out the artists: Ann",
    "It won a draw of 2, with a chance of 50%",
  ]
}

test "the queue and its bar follow the commute, which is remembered" {
  tab = open_with(:alternate, evening)
  set_minutes(tab, "6")
  expect queued(tab) == ["Kiss"]
  expect tab.attribute(css(".leg"), "style") == "width: 50%;"
  tab.type("Length of commute", "15")
  tab.reload()
  expect tab.value("Minutes") == "15" and queued(tab) == ["Kiss", "Prelude", "Gigue", "River"]
  set_minutes(tab, "2")
  expect tab.is_visible("Nothing fits. The shortest thing that can play lasts 3:00.")
}

test "a length that makes no sense is refused" {
  tab = open_with(:alternate, evening)
  set_minutes(tab, "600")
  for typed in ["", "0", "601", "-5", "2.5", "soon"] {
    expect tab.count(css(".toast")) == 0
    set_minutes(tab, typed)
    expect tab.is_visible("Give the commute in whole minutes, from 1 to 600.")
    expect tab.value("Minutes") == "600" and queued(tab).size == 5
    wait(10s)
  }
}

test "a reload keeps the queue, and reshuffling deals another" {
  tab = open_tab("/")
  first = queued(tab)
  tab.click("Reshuffle")
  second = queued(tab)
  tab.reload()
  expect second != first and queued(tab) == second
}

test "an outline that's all one work says so, and has nothing to reshuffle" {
  tab = open_with(:unbroken, "a 1:00\nb 1:00")
  expect tab.texts(css(".why summary")) == ["The whole outline is one unbroken work"]
  tab.click("Reshuffle")
  expect tab.is_visible("That dealt the same queue. Folders that shuffle or pick give more choice.")
}

test "the sample's queues keep the three rules on the screen, day after day" {
  set_time_limit(120s)
  tab = open_tab("/")
  for _ in 0..12 {
    titles = queued(tab)
    lengths = tab.texts(css(".route .length")).filter_map(text => read_length(text))
    expect 40 * 60 <= lengths.sum(it => Int(it)) <= 45 * 60 and Set.of(titles).size == titles.size
    all = titles.join(", ")
    expect all.contains("Gymnopédie")
      == all.contains("Gymnopédie No. 1, Gymnopédie No. 2, Gymnopédie No. 3")
    tab.click(heard_it)
  }
}

// No claim reaches what the page hands the dealer, or what it draws of the answer.
test "a drawn outline's queue keeps the three rules on the screen, and is only empty if it must be" {
  set_time_limit(120s)
  tab = open_tab("/")
  for commute in drawn_commutes(1, 12) {
    (top, minutes) = (commute.top, max(commute.limit / 60, 1))
    tab.store(:local, "library", json.encode(Library {
      outline: top.outline(),
      history: commute.earlier,
    }))

    tab.reload()
    set_minutes(tab, "{minutes}")
    (titles, artists) = (queued(tab), tab.texts(css(".route .artist")))
    lengths = tab.texts(css(".route .length")).filter_map(text => read_length(text))
    shown = List.filled_by(titles.size, i => Track {
      title: titles[i],
      artist: artists[i],
      seconds: lengths[i],
    })

    expect top.allows(shown, minutes * 60)
    expect shown.is_empty()
      != top.entries().any(it => it.seconds() > 0 and top.allows(it.tracks(), minutes * 60))
  }
}

test "random clicking and typing never breaks the page" {
  set_time_limit(120s)
  open_tab("/").run_random_steps(80)
}
