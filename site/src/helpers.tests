// What the page tests share.
import json
import test_tabs { BrowserTab, css, open_tab }
import ./library { Library }
import ./music/outline { Folder, Outline, Way }
import ./music/outline_text { read_outline }

pub const heard_it = "Heard it, deal the next"

// Opens the page on an outline whose top folder is "All".
pub fn open_with(way: Way, text: Str) -> BrowserTab {
  tab = open_tab("/")
  outline = Outline(Folder { name: "All", way }, read_outline(text).filings)
  tab.store(:local, "library", json.encode(Library { outline }))
  tab.reload()
  tab
}

pub fn set_minutes(tab: BrowserTab, minutes: Str) {
  tab.type("Minutes", minutes)
  tab.press("enter")
}

pub fn queued(tab: BrowserTab) -> List<Text> { tab.texts(css(".route .title")) }

// Hears a queue for each word of `expected`, which has its titles.
pub fn hear(tab: BrowserTab, expected: Str, reloads: Bool = false) {
  shown = expected.words().map(_ => {
    if reloads { tab.reload() }
    titles = queued(tab).join("")
    tab.click(heard_it)
    titles
  })

  expect shown.join(" ") == expected
}

// It deals one queue only, since every folder's way leaves no choice.
pub const evening = """
  Songs [in order]
    Kiss - Prince - 3:00
    River - Joni Mitchell - 4:30
    Naima - John Coltrane - 6:00
  Suite [unbroken]
    Prelude - Bach - 2:00
    Gigue - Bach - 1:15
  Again [in order]
    kiss - PRINCE - 3:01
    Gigue - Bach - 1:15
  """

// The names of the outline's rows that are in sight.
pub fn listed(tab: BrowserTab) -> List<Text> { tab.texts(css(".branch .name")) }

pub fn branch(name: Str) -> Text { css(".branch .name", text: name) }

pub fn stored_library(tab: BrowserTab) -> Library {
  text = tab.stored(:local, "library") else panic("the library is saved")
  json.try_decode<Library>(text) else panic("it can be read")
}

// The location of each track in the saved outline, from the top down, or "" if it has none.
pub fn locations(tab: BrowserTab) -> List<Text> {
  stored_library(tab).outline.tracks_in(0).map(track => Text(track.location else ""))
}

pub fn rename(tab: BrowserTab, title: Str, new_title: Str) {
  tab.click(branch(title))
  tab.click("Edit")
  tab.type("Title", new_title)
  tab.click("Save")
}

pub fn set_location(tab: BrowserTab, title: Str, location: Str) {
  tab.click(branch(title))
  tab.click("Edit")
  tab.type("Location", location)
  tab.click("Save")
}

// Pastes some text into Paste tracks, and leaves the dialog open.
pub fn paste(tab: BrowserTab, text: Str) {
  tab.click("Paste tracks")
  tab.paste("Tracks", text)
}

pub const mix = """
  #EXTM3U
  #PLAYLIST:Mix
  #EXTINF:371,David Bowie - Heroes
  Bowie/03 Heroes.mp3
  #EXTINF:206.2,The Beatles - Hello, Goodbye - Remastered
  Beatles\\Hello,  Goodbye - 3:27 [shuffle].flac
  #EXTINF:-1,Radio
  streams/radio
  #EXTINF:95,Intro
  #EXTGRP:Odds
  Björk/intro #1.ogg
  lost.mp3
  """

pub fn add_mix(tab: BrowserTab) {
  paste(tab, mix)
  tab.click("Add 3 tracks, and skip 2 entries")
}

// The titles in each earlier queue, from the latest back.
pub fn heard(tab: BrowserTab) -> List<Text> {
  tab.click(css("[role=tab]:last-child"))
  queues = List.filled_by(tab.count(css(".earlier")), i => {
    tab.click(css(".earlier:nth-of-type({i + 1}) summary"))
    tab.texts(css(".earlier[open] li")).join("")
  })

  tab.click(css("[role=tab]:first-child"))
  queues
}
