import random
import ./shade { cup_radius }

test "the speechwriter wins every vote in every trial" {
  trial = all_trials[each(0..all_trials.size)]
  expect play(trial.open(), winning_timing(trial)).votes() == trial.jury().size
}

test "the timing from the night before loses, even with the button then held until the jar is dry" {
  before = all_trials[each(0..all_trials.size)]
  trial = Trial(before.night % 30 + 1, before.charge)

  // Someone who copies what they saw doesn't pause after the last vote, since the water ran on.
  planned = winning_timing(before).holds
  seen = play(before.open(), winning_timing(before)).poured_at.map(to => Hold { from: to - 1, to })
  for holds in [planned, seen] {
    rest = unbroken_hold(holds[holds.size - 1].to).holds
    hearing = play(trial.open(), Timing { holds: holds + rest })
    expect hearing.is_over() and not hearing.has_majority()
  }
}

// The hold goes on until the jar is dry.
pub fn unbroken_hold(from: Int) -> Timing { Timing { holds: [Hold { from, to: from + jarful }] } }

test "one unbroken hold loses, at whichever tick of the first ten seconds it begins" {
  set_time_limit(120s)
  trial = all_trials[each(0..all_trials.size)]
  for from in 0..=600 {
    hearing = play(trial.open(), unbroken_hold(from))
    expect hearing.is_over() and not hearing.has_majority()
  }
}

// A timing with each press up to `most` ticks early or late. Each keeps its length,
// since spending more or less water would move all the later aim.
fn clumsy_timing(timing: Timing, most: Int, seed: Int) -> Timing {
  var hand = random.new(seed)
  holds = timing.holds.map(hold => {
    slip = hand.below(2 * most + 1) - most
    Hold { from: hold.from + slip, to: hold.to + slip }
  })

  Timing { holds }
}

pub fn clumsy_losses(hearing: Hearing, timing: Timing, most: Int, tries: Int = 500) -> Int {
  seeds = List.filled_by(tries, seed => seed)
  seeds.count(seed => not play(hearing, clumsy_timing(timing, most, seed)).has_majority())
}

test "of five hundred hands that are up to a tenth of a second off, none loses a trial" {
  set_time_limit(120s)
  trial = all_trials[each(0..all_trials.size)]
  expect clumsy_losses(trial.open(), winning_timing(trial), 6) == 0
}

test "of five hundred hands that are up to 0.3 seconds off, at most 25 lose a trial" {
  set_time_limit(120s)
  trial = all_trials[each(0..all_trials.size)]
  expect clumsy_losses(trial.open(), winning_timing(trial), 18) <= 25
}

test "every jury is odd, has no trade twice, and ends with someone who can catch the last drop" {
  jury = all_trials[each(0..all_trials.size)].jury()
  expect jury.size % 2 == 1 and Set.of(jury.map(shade => shade.trade)).size == jury.size
  expect jury[jury.size - 1].nearest - cup_radius <= reach_of_drop(jarful - 1)
}

test "no press or pause is shorter than a quarter of a second" {
  holds = winning_timing(all_trials[each(0..all_trials.size)]).holds
  expect holds.all(hold => hold.to - hold.from >= 15)
  for i in 1..holds.size { expect holds[i].from - holds[i - 1].to >= 15 }
}
