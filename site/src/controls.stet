// The caption, the timeline and the buttons.
import icons { Icon }
import ./captions
import ./player { Command }
import ./schedule { breakthrough, ending, last_ink, meeting }
import ./seed_field { SeedField }

pub view Controls() {
  live time = player.playhead.time
  live remark = captions.remark(player.picture, player.examined, @time)
  live is_playing = player.playhead.motion == :playing

  <footer class="controls" on.pointerdown={player.stop_pointing()}>
    <p class="caption" role="status">
      <span>{@remark else captions.narration(player.picture, @time)}</span>
    </p>
    <p class="tally">
      <span>{captions.tally(player.picture, @time)}</span>
      <small>
        if @is_playing {
          "Drag the picture to scrub"
        } else {
          "Point at the paint to find its clue"
          <span class="keys">" (Shift + arrows)"</span>
        }
      </small>
    </p>
    <Timeline/>
    <div class="buttons">
      <IconButton
        command={:play_or_pause}
        label={if @is_playing { "Pause" } else { "Play" }}
        icon={if @is_playing { icons.pause } else { icons.play }}
        data-tip-keys="K"
      />
      <IconButton
        command={:hurry}
        label="Hurry"
        icon={icons.fast_forward}
        data-tip-keys="H"
        aria-pressed={player.playhead.is_hurried}
      />
      <IconButton command={:next_tunnel} label="Next tunnel" icon={icons.shovel} data-tip-keys="N"/>
      <button
        class="flip"
        data-tip="Cross the moment of truth"
        data-tip-keys="I"
        on.click={player.run(:flip)}
      >
        if player.playhead.faces_truth() { "Lift the ink" } else { "Break through" }
      </button>
      <SeedField/>
    </div>
  </footer>
}

view IconButton(command: Command, label: Str, icon: icons.Drawing, ...button) {
  <button class="icon ghost" aria-label={label} data-tip={label} on.click={player.run(command)} ...>
    <Icon name={icon}/>
  </button>
}

// A clue is named on the timeline only once he has met it.
view Timeline() {
  <div class="timeline">
    for hope, clue in player.picture.clues key hope {
      <span class="mark" style.left="{percent(meeting(hope))}%">
        if player.playhead.time >= meeting(hope) { {clue.label} }
      </span>
    }
    <span
      class="mark ink"
      style.left="{percent(breakthrough)}%"
      style.width="{percent(last_ink - breakthrough)}%"
    >
      "Ink"
    </span>
    <input
      type="range"
      aria-label="Time"
      min="0"
      max={ending}
      value={Int(player.playhead.time)}
      on.input={player.scrub_to(value)}
    />
  </div>
}

fn percent(time: Int) -> F64 { F64(time) * 100 / F64(ending) }
