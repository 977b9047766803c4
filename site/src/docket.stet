// The controls above the picture. None is needed to play through the night.
import icons { Icon }
import ./calendar
import ./charges { Charge }
import ./court
import ./saves
import ./sound
import ./trials { Trial }

// While one of these buttons has the focus it keeps Space and Enter, and it hands them back once it
// has been used. Only Tab gives it the focus, since a press of the mouse may not end in a click.
pub view Docket() {
  <div
    class="docket"
    role="presentation"
    on.keydown={event.stop_propagation()}
    on.mousedown.prevent={}
    on.click={return_to_court()}
  >
    <nav aria-label="Trials">
      for charge in Charge.all { <TrialButton trial={Trial(court.trial.night, charge)}/> }
    </nav>
    <button class="ghost tonight" aria-haspopup="dialog" on.click={calendar.open()}>
      <Icon name={icons.calendar_days}/>"Night {court.trial.night}"
    </button>
    <button class="ghost" on.click={court.restart_speech(:player)}>
      <Icon name={icons.rotate_ccw}/>"Start over"
    </button>
    <button class="ghost" on.click={court.restart_speech(:speechwriter)}>
      <Icon name={icons.scroll_text}/>"Show me"
    </button>
    <button
      class="ghost icon"
      aria-label={if sound.is_on { "Mute" } else { "Unmute" }}
      on.click={sound.toggle()}
    >
      <Icon name={if sound.is_on { icons.volume_2 } else { icons.volume_x }}/>
    </button>
  </div>
}

fn return_to_court() {
  Window.focus("court")
  sound.wake()
}

view TrialButton(trial: Trial) {
  live standing = saves.record.standing(trial)

  <button
    class="trial {@standing.name}"
    aria-label="{trial.charge.numeral}, {trial.charge.title}, {@standing.label}"
    aria-current={trial == court.trial}
    on.click={court.put_up_charge(trial)}
  >
    {trial.charge.numeral}
  </button>
}
