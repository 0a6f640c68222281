// The outlines that a listener can start from.
import ./outline { Folder, Outline }
import ./outline_text { read_outline }

const sample_text: Str = embed "sample.txt"
const top = Folder { name: "My music" }

pub fn sample_outline() -> Outline { Outline(top, read_outline(sample_text).filings) }

pub fn empty_outline() -> Outline { Outline(top) }

expect read_outline(sample_text).unread.is_empty()
