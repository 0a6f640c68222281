// The controls for a folder's way of playing.
import icons { Icon }
import ../music/outline { Folder, PickCount, Way }
import ./marks { WayIcon }

pub view WayChooser(folder: Folder, on.change: Folder) {
  fn pick(count: Int) {
    if PickCount.of(count) is some(picks) { on.change(Folder { ..folder, picks }) }
  }

  <div class="segmented" role="group" aria-label="Way of playing">
    for way in Way.all {
      <button
        type="button"
        aria-pressed={way == folder.way}
        on.click={on.change(Folder { ..folder, way })}
      >
        <WayIcon way={way}/>{way.label}
      </button>
    }
  </div>
  <div class="meaning">
    <p>{meaning(folder)}</p>
    if folder.way == :in_order {
      <label data-tip="Begin where earlier queues left off, here and in the in-order folders inside">
        <input
          type="checkbox"
          role="switch"
          checked={folder.resumes}
          on.change={on.change(Folder { ..folder, resumes: checked })}
        />
        "Resume"
      </label>
    }
    if folder.way == :pick {
      <button
        type="button"
        class="icon small"
        aria-label="Pick fewer"
        disabled={folder.picks == 1}
        on.click={pick(folder.picks - 1)}
      >
        <Icon name={icons.minus}/>
      </button>
      <button
        type="button"
        class="icon small"
        aria-label="Pick more"
        on.click={pick(folder.picks.checked_add(1) else folder.picks)}
      >
        <Icon name={icons.plus}/>
      </button>
    }
  </div>
}

fn meaning(folder: Folder) -> Text {
  match folder.way {
    :in_order if folder.resumes => "Goes on in order from where it had got to."
    :in_order => "Plays from top to bottom. Other music may come in between."
    :shuffle => "Mixes all that it holds, favoring whatever has waited longest."
    :alternate => "Takes one track or work from each thing in it, turn by turn."
    :pick => "Chooses {folder.picks} of the things in it for each queue, and leaves the rest."
    :unbroken => "Plays whole and in order with nothing in between, or not at all."
  }
}
