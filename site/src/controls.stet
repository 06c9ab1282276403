// The caption, the timeline and the buttons.
import icons { Icon }
import ./captions
import ./player { Command }
import ./schedule { breakthrough, ending, last_ink, meeting }
import ./seed_field { SeedField }

pub view Controls() {
  live time = player.playhead.time
  live remark = captions.remark(player.picture, player.examined, @time)
  live is_playing = player.playhead.motion == :playing
  live faces_truth = player.playhead.faces_truth()

  <footer class="controls" on.pointerdown={player.stop_pointing()}>
    <p class="caption" role="status">
      <span>{@remark else captions.narration(player.picture, @time)}</span>
    </p>
    <p class="tally">
      <span>{captions.tally(player.picture, @time)}</span>
      <small>
        if @is_playing {
          "Drag the picture to scrub"
        } else {
          "Point at the paint to find its clue"
          <span class="keys">" (Shift + arrows)"</span>
        }
      </small>
    </p>
    <Timeline/>
    <div class="buttons">
      <IconButton
        command={if @is_playing { :pause } else { :play }}
        label={if @is_playing { "Pause" } else { "Play" }}
        icon={if @is_playing { icons.pause } else { icons.play }}
        data-tip-keys="K"
      />
      <IconButton
        command={:hurry}
        label="Hurry"
        icon={icons.fast_forward}
        data-tip-keys="H"
        aria-pressed={player.playhead.is_hurried}
      />
      <IconButton command={:next_tunnel} label="Next tunnel" icon={icons.shovel} data-tip-keys="N"/>
      <Button
        command={if @faces_truth { :lift_ink } else { :break_through }}
        text={if @faces_truth { "Lift the ink" } else { "Break through" }}
        class="flip"
        data-tip="Cross the moment of truth"
        data-tip-keys="I"
      />
      <SeedField/>
    </div>
  </footer>
}

view IconButton(command: Command, label: Str, icon: icons.Drawing, ...button) {
  <Button command={command} icon={icon} class="icon ghost" aria-label={label} data-tip={label} .../>
}

// A button does what its label said when it was pressed. Between the press and the click, a typed
// seed may open or the story move on, and turn Play into Pause. So this keeps the press's command.
view Button(command: Command, text: Str = "", icon: icons.Drawing? = none, ...button) {
  var pressed: Command? = none

  // Enter and Space click too, with a count of 0. They have no press of their own, and mustn't use
  // one that was dragged off the button and never clicked.
  fn click(event: PointerEvent) {
    is_by_pointer = event.click_count > 0
    player.run(if @pressed.take() is some(chosen) and is_by_pointer { chosen } else { command })
  }

  <button on.pointerdown={@pressed = command} on.click={click(event)} ...>
    if icon is some(drawing) { <Icon name={drawing}/> } else { {text} }
  </button>
}

// A clue is named on the timeline only once he has met it.
view Timeline() {
  <div class="timeline">
    for hope, clue in player.picture.clues key hope {
      <span class="mark" style.left="{percent(meeting(hope))}%">
        if player.playhead.time >= meeting(hope) { {clue.label} }
      </span>
    }
    <span
      class="mark ink"
      style.left="{percent(breakthrough)}%"
      style.width="{percent(last_ink - breakthrough)}%"
    >
      "Ink"
    </span>
    <input
      type="range"
      aria-label="Time"
      min="0"
      max={ending}
      value={Int(player.playhead.time)}
      on.input={player.scrub_to(value)}
    />
  </div>
}

fn percent(time: Int) -> F64 { F64(time) * 100 / F64(ending) }
