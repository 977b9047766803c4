// A trial from the reading of the charge to the verdict, which is a hearing and its ceremony.
import ./hearing { Hearing }
import ./jar { ticks_per_second }
import ./speechwriter { winning_timing }
import ./trials { Trial }

// The jurors step down from their signs in the summons, and the last climb back in the count.
pub type Phase = charge | summons | pleading | count | verdict

pub type Speaker = player | speechwriter

pub const ceremony_ticks = 2 * ticks_per_second

pub type Sitting {
  pub readonly trial: Trial,
  pub readonly speaker: Speaker,
  pub readonly hearing: Hearing,
  pub readonly phase: Phase = :charge,
  pub readonly ticks_in_phase: Int = 0,
  // When each seat made up its mind, by the hearing's clock.
  decided_at: Map<Int, Int> = Map(),
}

pub fn Sitting.new(trial: Trial, speaker: Speaker = :player) -> Sitting {
  Sitting { trial, speaker, hearing: trial.open() }
}

pub fn Sitting.summon(edit self) {
  if @phase == :charge { @enter(:summons) }
}

pub fn Sitting.tick(edit self, is_held: Bool) {
  @ticks_in_phase += 1
  match @phase {
    :charge => {}
    :summons => if @ticks_in_phase == ceremony_ticks { @enter(:pleading) }
    :pleading => @plead(is_held)
    // The hearing's clock runs on, so that the last splashes can settle.
    :count | :verdict => {
      @hearing.tick(false)
      if @phase == :count and @ticks_in_phase == ceremony_ticks { @enter(:verdict) }
    }
  }
}

// How long ago a juror was won or passed over.
pub fn Sitting.since_decided(self, seat: Int) -> Int? {
  @decided_at.get(seat).map(time => @hearing.clock - time)
}

fn Sitting.plead(edit self, is_held: Bool) {
  is_speaking = match @speaker {
    :player => is_held
    :speechwriter => winning_timing(@trial).is_held(@hearing.clock)
  }

  @hearing.tick(is_speaking)
  for seat, mind in @hearing.minds() {
    if mind != :undecided and not @decided_at.has(seat) { @decided_at[seat] = @hearing.clock }
  }

  if @hearing.is_over() { @enter(:count) }
}

fn Sitting.enter(edit self, phase: Phase) {
  @phase = phase
  @ticks_in_phase = 0
}
