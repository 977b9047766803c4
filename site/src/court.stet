// The page's state: which trial is being heard, and whether the button is held.
import ./jar { ticks_per_second }
import ./sitting { Sitting }
import ./trials { Trial }

const tick_ms = 1000.0 / F64(ticks_per_second)

// A longer gap between frames means that the page was hidden or stuck, and the court waits for it.
const longest_frame_ms = 260.0

// One of the things that can hold the button. The spout is open until the last of them lets go.
pub type Grip = key(Text) | pointer(Int)

pub var sitting = Sitting(:figs)
var grips = Set<Grip>()

pub live trial = @sitting.trial
pub live phase = @sitting.phase
pub live can_speak = @sitting.speaker == :player and @phase is :summons | :pleading
pub live is_held = @can_speak and @grips.size > 0
pub live is_acquitted = @sitting.hearing.has_majority()

pub fn open(chosen: Trial) {
  @sitting = Sitting(chosen)
  release_all()
}

// What the button does between speeches.
pub fn proceed() {
  match @phase {
    :charge => @sitting.summon()
    :verdict if @is_acquitted => open(@trial.next() else Trial.figs)
    :verdict => {
      open(@trial)
      @sitting.summon()
    }
    else => {}
  }
}

pub fn hold(grip: Grip) {
  if @can_speak { _ = @grips.add(grip) }
}

pub fn release(grip: Grip) { _ = @grips.swap_remove(grip) }

pub fn release_all() { @grips.clear() }

task keep_time {
  var last_frame = await Window.next_frame()

  // Starting between two ticks keeps a screen of 60 frames a second to one tick in each.
  var owed_ms = tick_ms / 2.0
  loop {
    now = await Window.next_frame()
    owed_ms += min(now - last_frame, longest_frame_ms)
    last_frame = now
    while owed_ms >= tick_ms {
      owed_ms -= tick_ms
      @sitting.tick(@grips.size > 0)
    }
  }
}
