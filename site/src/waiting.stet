// How long a cup can keep the player waiting. Each shade does the same thing over and over, so the
// build watches one round of each, and the proof carries that to any later time.
import ./jar { ticks_per_second }
import ./shade { Shade, cup_radius }
import ./trials { Trial, trial_at, trial_count }

const longest_wait = 15 * ticks_per_second

// A short time that brings a raised cup under the whole of its beat, and after which the walk and
// the cup begin together again.
type Round { shade: Shade, ticks: Int }
  claim 0 < @ticks <= longest_wait and repeats_after(@shade, @ticks)
  claim every spot in @shade.nearest - cup_radius..=@shade.farthest + cup_radius {
    any clock in 0..@ticks { @shade.is_under(spot, clock) }
  }

// Every juror in the first `count` trials of the month has a round.
type Watched { count: Int }
  claim every trial: Trial { trial.place() >= @count or trial.jury().all(has_round) }

// A badly tuned shade has no round, and then `stet prove` fails.
const watched: Watched = watch_month()

// However long the player has waited, and wherever a drop could reach the cup.
pub proof fn no_cup_is_away_for_long(trial: Trial, seat: Size, spot: Int, now: Size) {
  require seat < trial.jury().size and is_on_beat(trial.jury()[seat], spot)
  claim comes_soon(trial.jury()[seat], spot, now)

  every_juror_has_a_round(watched, trial, seat)
  shade_brings_cup(trial.jury()[seat], spot, now)
}

spec fn is_on_beat(shade: Shade, spot: Int) -> Bool {
  shade.nearest - cup_radius <= spot <= shade.farthest + cup_radius
}

spec fn comes_soon(shade: Shade, spot: Int, now: Size) -> Bool {
  any later in now..now + longest_wait { shade.is_under(spot, later) }
}

proof fn every_juror_has_a_round(done: Watched, trial: Trial, seat: Size) {
  require trial.place() < done.count and seat < trial.jury().size
  claim has_round(trial.jury()[seat])
}

proof fn shade_brings_cup(shade: Shade, spot: Int, now: Size) {
  require has_round(shade) and is_on_beat(shade, spot)
  claim comes_soon(shade, spot, now)

  if watch(shade) is some(round) { round_brings_cup(round, spot, now) }
}

proof fn round_brings_cup(round: Round, spot: Int, now: Size) {
  require is_on_beat(round.shade, spot)
  claim comes_soon(round.shade, spot, now)

  prove every clock in 0..round.ticks {
    if round.shade.is_under(spot, clock) { comes_soon(round.shade, spot, now) }
  } by {
    cup_comes_back(round.shade, spot, round.ticks, clock, now)
  }
}

proof fn cup_comes_back(shade: Shade, spot: Int, ticks: Int, clock: Int, now: Size) {
  require 0 <= clock < ticks <= longest_wait and repeats_after(shade, ticks)
  require shade.is_under(spot, clock)
  claim comes_soon(shade, spot, now)

  times = (now - clock + ticks - 1) / ticks
  same_remainder(clock + shade.head_start, times, ticks, shade.lap)
  same_remainder(clock + shade.head_start, times, ticks, shade.raised + shade.lowered)
  prove shade.is_under(spot, clock + times * ticks)
}

proof fn same_remainder(start: Int, times: Int, ticks: Int, period: Int) {
  require start >= 0 and times >= 0 and ticks > 0 and period > 0 and ticks % period == 0
  claim (start + times * ticks) % period == start % period
}

fn watch_month() -> Watched {
  for place in 0..trial_count {
    invariant every trial: Trial { trial.place() >= place or trial.jury().all(has_round) }

    if not trial_at(place).jury().all(has_round) { return Watched { count: place } }
  }

  Watched { count: trial_count }
}

pub fn has_round(shade: Shade) -> Bool { watch(shade) is not none }

fn watch(shade: Shade) -> Round? {
  claim if result is some(round) { round.shade == shade }

  lengths = List.filled_by(longest_wait, tick => tick + 1)
  ticks = try lengths.first_where(length => repeats_after(shade, length))
  clocks = List.filled_by(ticks, clock => clock)
  var next_spot = shade.nearest - cup_radius
  while next_spot <= shade.farthest + cup_radius {
    invariant every spot in shade.nearest - cup_radius..next_spot {
      any clock in 0..ticks { shade.is_under(spot, clock) }
    }

    // A cup that's under this spot is under the next ones too, as far as its rim.
    visits = clocks.filter(clock => shade.is_under(next_spot, clock))
    visit = try visits.max_by(clock => shade.distance(clock))
    next_spot = shade.distance(visit) + cup_radius + 1
  }

  Round { shade, ticks }
}

fn repeats_after(shade: Shade, ticks: Int) -> Bool {
  ticks % shade.lap == 0 and ticks % (shade.raised + shade.lowered) == 0
}
