import json

// This is how every version of the page has stored them.
test "each kind of note reads as it was stored, and is stored as it was" {
  (how, track, event): (Str, Int, Event) = each(
    ("passed_over", 3, Event.passed_over(3)),
    ("unpicked", 2, Event.unpicked(2)),
    ("reached", 1, Event.reached(1)),
    ("early", 0, Event.requested),
    ("filled", 0, Event.filled),
    ("skipped", 0, Event.skipped),
    ("rewound", 0, Event.rewound),
  )

  text = json.fill(`{"folder":{"id":4,"name":"All"},"how":?,"track":?,"keys":["1 a"]}`, how, track)
  note = Note { folder: FolderTag { id: 4, name: "All" }, event, keys: ["1 a"] }
  expect json.try_decode<Note>(text) == note and json.encode(note) == text
}
