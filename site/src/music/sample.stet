// The outlines that a listener can start from.
import ./outline { Outline, usual_top }
import ./outline_text { read_outline }

const sample_text: Str = embed "sample.txt"

pub fn sample_outline() -> Outline { Outline(usual_top, read_outline(sample_text).filings) }

pub fn empty_outline() -> Outline { Outline(usual_top) }

expect read_outline(sample_text).unread.is_empty()
