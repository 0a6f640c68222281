import test_tabs { BrowserTab, css, open_tab, wait }
import ./helpers { branch, heard_it, open_with }

with test_tabs

// How much of an element's height is inside both the window and the queue's pane.
fn height_in_sight(tab: BrowserTab, target: Str, window: Int) -> F64 {
  (box, pane) = (tab.bounding_box(target), tab.bounding_box(css(".queue-pane")))
  top = max(max(box.y, pane.y), 0.0)
  min(min(box.y + box.height, pane.y + pane.height), F64(window)) - top
}

// Whether the wheel can bring this much of an element into sight, or else all of it. A click
// wouldn't tell, since it scrolls even what a listener can't.
fn can_scroll_to(tab: BrowserTab, target: Str, window: Int, wanted: F64? = none) -> Bool {
  for _ in 0..60 {
    box = tab.bounding_box(target)
    if height_in_sight(tab, target, window) >= (wanted else box.height) - 0.5 { return true }
    distance = if wanted is none { box.y + (box.height - F64(window)) / 2.0 } else { 60.0 }
    over = css("#queue-scroller")
    tab.scroll_by(
      if height_in_sight(tab, over, window) > 40.0 { over } else { css(".trip") },
      0.0,
      distance,
    )
    wait(200ms)
  }

  false
}

test "on a small phone, the queue can be read under the notices for a copy and a request" {
  set_time_limit(240s)
  (width, height) = each((360, 640), (375, 553), (640, 360))
  tab = open_tab("/")
  for button in [
    "Copy",
    branch("Beethoven's Fifth"),
    branch("Symphony No. 5: II. Andante con moto"),
    "Play first",
  ] {
    tab.click(button)
  }

  tab.resize(width, height)
  wait(10s)
  expect tab.count(css(".trip .alert")) == 2
  expect can_scroll_to(tab, css("#queue-scroller"), height, wanted: F64(height) / 2.0)
  for target in [css(".entry:last-child .stop:last-child"), "Never mind", heard_it] {
    expect can_scroll_to(tab, target, height)
  }

  for target in ["html", ".queue-pane", "#queue-scroller"] {
    expect not tab.overflows_horizontally(css(target))
  }
}

test "in any window and under any notices, every track and button can be scrolled to" {
  set_time_limit(240s)
  (width, height) = each((320, 480), (568, 320), (932, 430), (1000, 400), (1300, 700))
  title = "Long words ".repeat(18).trim()
  tracks = List.filled_by(11, i => "t{i} 4:00").join("\n")
  tab = open_with(:in_order, "Work [unbroken]\n {title} - {title} - 1:00\n{tracks}")
  for _ in 0..10 { tab.click(heard_it) }
  if each(false, true) {
    for button in [
      branch("t0"),
      "Play first",
      "Copy",
      branch("Work"),
      branch(title),
      "Play first",
    ] {
      tab.click(button)
    }

    expect tab.count(css(".trip .alert")) == 2
  }

  tab.resize(width, height)
  wait(10s)
  for (side, last) in [("Queue 11", css(".terminus")), ("Earlier (10)", "Forget them")] {
    tab.click(side)
    expect can_scroll_to(tab, "Minutes", height)
    expect can_scroll_to(tab, css("#queue-scroller"), height, wanted: F64(height) / 2.0)

    // The buttons are read from the page, so that a new one is tried too.
    for target in [Text(last)].list() + tab.texts(css(".trip button")) {
      expect can_scroll_to(tab, target, height)
    }

    expect not tab.overflows_horizontally(css("html, .queue-pane, #queue-scroller"))
  }
}
