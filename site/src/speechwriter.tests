import random
import ./shade { cup_radius }

test "the speechwriter wins every vote in every trial" {
  trial = all_trials[each(0..all_trials.size)]
  expect play(trial, winning_timing(trial)).votes() == trial.jury().size
}

// The hold goes on until the jar is dry.
test "one unbroken hold loses, at whichever tick of the first ten seconds it begins" {
  set_time_limit(120s)
  trial = all_trials[each(0..all_trials.size)]
  for from in 0..=600 {
    hearing = play(trial, Timing { holds: [Hold { from, to: from + jarful }] })
    expect hearing.is_over() and not hearing.has_majority()
  }
}

// The winning timing, with each press up to `most` ticks early or late. Each keeps its length,
// since spending more or less water would move all the later aim.
fn clumsy_timing(trial: Trial, most: Int, seed: Int) -> Timing {
  var hand = random.new(seed)
  holds = winning_timing(trial).holds.map(hold => {
    slip = hand.below(2 * most + 1) - most
    Hold { from: hold.from + slip, to: hold.to + slip }
  })

  Timing { holds }
}

fn losses_in_500(trial: Trial, most: Int) -> Int {
  seeds = List.filled_by(500, seed => seed)
  seeds.count(seed => not play(trial, clumsy_timing(trial, most, seed)).has_majority())
}

test "of five hundred hands that are up to a tenth of a second off, none loses a trial" {
  set_time_limit(120s)
  expect losses_in_500(all_trials[each(0..all_trials.size)], 6) == 0
}

test "of five hundred hands that are up to 0.3 seconds off, at most 25 lose a trial" {
  set_time_limit(120s)
  expect losses_in_500(all_trials[each(0..all_trials.size)], 18) <= 25
}

test "every jury is odd, has no trade twice, and ends with someone who can catch the last drop" {
  jury = all_trials[each(0..all_trials.size)].jury()
  expect jury.size % 2 == 1 and Set.of(jury.map(shade => shade.trade)).size == jury.size
  expect jury[jury.size - 1].nearest - cup_radius <= reach_of_drop(jarful - 1)
}

test "no press or pause is shorter than a quarter of a second" {
  holds = winning_timing(all_trials[each(0..all_trials.size)]).holds
  expect holds.all(hold => hold.to - hold.from >= 15)
  for i in 1..holds.size { expect holds[i].from - holds[i - 1].to >= 15 }
}
