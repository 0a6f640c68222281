// The queue, drawn as the stops on a route.
import icons { Icon }
import ../library
import ../music/dealer { Reason }
import ../music/lengths { clock, total_seconds }
import ../music/outline { Outline }
import ../music/pieces { Piece }
import ../music/reasons { describe_draw, describe_step, in_short }
import ../music/track { Track }
import ./marks { WayIcon, lines_of }
import ./sides

pub view Route() {
  live queue = library.deal.queue
  live lines = lines_of(library.outline)

  if @queue.pieces.is_empty() {
    <p class="empty">{why_empty()}</p>
    return
  }

  <ol class="route" aria-label="Queue">
    for i, piece in @queue.pieces key library.outline.rows[piece.at].id {
      <li class="entry line-{@lines[piece.at]}">
        <Stops piece={piece} start={@queue.pieces[..i].sum(it => it.seconds)}/>
        <Why outline={library.outline} at={piece.at} reason={library.deal.reasons[i]}/>
      </li>
    }
  </ol>
  <p class="terminus"><span class="start">{clock(@queue.seconds)}</span>"End of the line"</p>
}

fn why_empty() -> Text {
  lengths = library.crate.pieces_in(0).map(at => library.crate.piece_at(at).seconds)
  if lengths.min() is some(shortest) {
    "Nothing fits. The shortest thing that can play lasts {clock(shortest)}."
  } else if library.outline.tracks_in(0).is_empty() {
    "Paste some tracks into the outline, and a queue will appear here."
  } else {
    "Nothing can play without breaking a work or repeating a track. The outline shows where."
  }
}

view Stops(piece: Piece, start: Int) {
  live row = library.outline.rows[piece.at]

  <div class="stops" class.work={@row.is_work()}>
    if @row.is_work() {
      <p class="work-name"><Icon name={icons.link}/>"{@row.item.name()}, unbroken"</p>
    }
    for i, track in piece.tracks key i {
      <Stop track={track} start={start + total_seconds(piece.tracks[..i])}/>
    }
  </div>
}

view Stop(track: Track, start: Int) {
  <div class="stop">
    <span class="start">{clock(start)}</span>
    <span class="names">
      <span class="title">{track.title}</span>
      " "
      <span class="artist">{track.artist}</span>
    </span>
    <span class="length">{clock(track.seconds)}</span>
  </div>
}

view Why(outline: Outline, at: Size, reason: Reason) {
  <details class="why">
    <summary>{in_short(outline, reason)}</summary>
    <ul>
      for i, step in reason.steps key i {
        <li>
          if outline.rows[step.folder_at].folder() is some(folder) { <WayIcon way={folder.way}/> }
          {describe_step(outline, step, is_last: i == reason.steps.size - 1)}
        </li>
      }
      for line in describe_draw(reason) {
        <li><Icon name={icons.corner_down_right}/>{line}</li>
      }
    </ul>
    <button class="link" on.click={sides.show_in_outline(outline.rows[at].id)}>
      "Show in the outline"
    </button>
  </details>
}
