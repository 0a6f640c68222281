// The phrases that several views share.
import ../music/lengths { clock, total_seconds }
import ../music/outline { Filing }
import ../music/track { Track }

// Such as "2 tracks, 20:00".
pub fn count_and_length(tracks: [Track]) -> Text {
  "{tracks.size.with_noun("track", "tracks")}, {clock(total_seconds(tracks))}"
}

// Such as "3 tracks and 1 folder".
pub fn count_of(filings: [Filing]) -> Text {
  folders = filings.count(filing => filing.item is :folder(_))
  tracks = (filings.size - folders).with_noun("track", "tracks")
  if folders == 0 { tracks } else { "{tracks} and {folders.with_noun("folder", "folders")}" }
}
