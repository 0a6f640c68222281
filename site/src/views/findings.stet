// What the rules and the forecast have to say about the selected row.
import ../library
import ../music/namesakes { namesakes_in }
import ../music/standing { explain, neglected_in }
import ../outlook
import ../selection

const neglected_shown = 6

pub view Findings() {
  // That the top folder gets a turn in every queue goes without saying.
  if selection.at > 0 or outlook.standings[0] is :cannot_play {
    <p class="finding">{explain(library.crate, library.limit, outlook.standings, selection.at)}</p>
  }
  if not namesakes_in(library.crate, selection.at).is_empty() {
    <div>
      <button class="small" on.click={selection.tell_namesakes_apart()}>
        "Tell them apart by their lengths"
      </button>
    </div>
  }
  <OtherFilings/>
  <Neglected/>
}

view OtherFilings() {
  live folders =
    library.outline.other_filings(selection.at).filter_map(at => library.outline.parent_of(at))
  live paths = Set.of(@folders).map(at => library.outline.path_to(at))

  if not @paths.is_empty() {
    <p class="also-in muted">
      "It's also filed in {@paths.join(" and in ")}. No queue has it twice."
    </p>
  }
}

view Neglected() {
  live neglected = neglected_in(library.outline, outlook.standings, selection.at)

  if @neglected.is_empty() { return }
  <div class="neglected">
    <span>"Seldom or never gets a turn:"</span>
    for at in @neglected.first_items(neglected_shown) {
      row = library.outline.rows[at]
      <button class="small" on.click={selection.select(row.id)}>{row.item.name()}</button>
    }
    if @neglected.size > neglected_shown {
      <span>"and {@neglected.size - neglected_shown} more"</span>
    }
  </div>
}
