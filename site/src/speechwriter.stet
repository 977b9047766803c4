// Finds a winning timing for each trial. The search runs when the page is built, and isn't trusted:
// its answer is played through a real hearing, and `stet prove` fails unless that wins.
import ./hearing { Hearing, fate_at, mind_of }
import ./jar { flight_ticks, jarful, reach_of_drop, ticks_per_second }
import ./shade { Shade }
import ./trials { Trial, all_trials, trial_at, trial_count }

// No press or pause is shorter than this, so that a hand could follow the timing.
const breath = ticks_per_second / 4

// A cup that hasn't come under the stream in this long is given up on, so the search always ends.
const patience = 10 * ticks_per_second

// The button is held while the hearing's clock is in `from..to`.
pub data Hold { from: Int, to: Int }

pub data Timing { holds: List<Hold> = [] }

pub fn Timing.is_held(self, clock: Int) -> Bool { @holds.any(hold => hold.from <= clock < hold.to) }

// Each cup is offered a breath more than it holds, which leaves room for a little clumsiness.
pub fn timing_for(hearing: Hearing) -> Timing { plan(hearing.jury, hearing.cupful + breath) }

const timings: List<Timing> = all_trials.map(trial => timing_for(trial.open()))

pub fn winning_timing(trial: Trial) -> Timing { timings[trial.place()] }

// The first `count` trials of the month have been played through, and won.
type Rehearsals { count: Int }
  claim every trial: Trial { trial.place() >= @count or is_won_in_rehearsal(trial) }

const rehearsals: Rehearsals = rehearse_month()

// A Hearing's own claims tie its votes to the times when its drops were poured, so one that's been
// won is itself the evidence, whatever made it.
pub proof fn every_trial_has_a_winning_timing(trial: Trial) {
  spec heard = play(trial.open(), winning_timing(trial))
  claim heard.jury == trial.jury() and heard.cupful == trial.cupful()
  claim heard.is_over()
  claim 2 * heard.votes() > trial.jury().size

  was_rehearsed(rehearsals, trial)
}

proof fn was_rehearsed(done: Rehearsals, trial: Trial) {
  require trial.place() < done.count
  claim is_won_in_rehearsal(trial)
}

fn rehearse_month() -> Rehearsals {
  for place in 0..trial_count {
    if not is_won_in_rehearsal(trial_at(place)) { return Rehearsals { count: place } }
  }

  Rehearsals { count: trial_count }
}

fn is_won_in_rehearsal(trial: Trial) -> Bool {
  heard = play(trial.open(), winning_timing(trial))
  is_this_trial = heard.jury == trial.jury() and heard.cupful == trial.cupful()
  is_this_trial and heard.is_over() and heard.has_majority()
}

// Follows the timing, and then leaves long enough for a whole jar to run out.
pub fn play(take hearing: Hearing, timing: Timing) -> Hearing {
  last_release = timing.holds.last()?.to else 0
  for clock in 0..last_release + jarful + 2 * flight_ticks { hearing.tick(timing.is_held(clock)) }

  hearing
}

// Keeps each breath back until it would be caught, unless nobody is left at its distance.
fn plan(jury: [Shade], cupful: Int) -> Timing {
  var timing = Timing {}, cups = List.filled(jury.size, 0), clock = 0
  for drop in 0..jarful by breath {
    if is_worth_waiting(drop, jury, cups, cupful) {
      clock += wait_for_cup(drop, clock, jury, cups, cupful)
    }

    cups = after_breath(drop, clock, jury, cups, cupful)
    timing.add_breath(clock)
    clock += breath
  }

  timing
}

fn is_worth_waiting(drop: Int, jury: [Shade], cups: [Int], cupful: Int) -> Bool {
  for seat, shade in jury {
    is_undecided = mind_of(shade, cups[seat], cupful, drop) == :undecided
    if is_undecided and reach_of_drop(drop) <= shade.farthest { return true }
  }

  false
}

// How long until a breath would finish a cup, or at least be mostly caught.
fn wait_for_cup(drop: Int, clock: Int, jury: [Shade], cups: [Int], cupful: Int) -> Int {
  for wait in 0..patience by breath {
    after = after_breath(drop, clock + wait, jury, copy cups, cupful)
    wins_vote = after.count(drops => drops == cupful) > cups.count(drops => drops == cupful)
    if wins_vote or after.sum() - cups.sum() > breath / 2 { return wait }
  }

  0
}

// What the cups would hold after one breath that starts now, with this drop.
fn after_breath(
  drop: Int,
  clock: Int,
  jury: [Shade],
  take cups: List<Int>,
  cupful: Int,
) -> List<Int> {
  for step in 0..breath {
    // A drop that's asked for on one tick leaves on the next.
    landing = clock + step + 1 + flight_ticks
    if fate_at(drop + step, landing, jury, cups, cupful) is :cup(seat) { cups[seat] += 1 }
  }

  cups
}

fn Timing.add_breath(edit self, clock: Int) {
  if edit @holds.last() is some(hold) and hold.to == clock {
    hold.to += breath
  } else {
    @holds.push(Hold { from: clock, to: clock + breath })
  }
}
