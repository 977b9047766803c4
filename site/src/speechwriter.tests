import random
import ./shade { cup_radius }

test "the speechwriter wins every vote in every trial" {
  trial = Trial.all[each(0..Trial.all.size)]
  expect play(trial, winning_timing(trial)).votes() == trial.jury().size
}

test "holding the button down from the very first tick loses" {
  trial = Trial.all[each(0..Trial.all.size)]
  hearing = play(trial, Timing { holds: [Hold { from: 0, to: jarful }] })
  expect hearing.is_over() and not hearing.has_majority()
}

fn wins(trial: Trial, timing: Timing) -> Bool {
  hearing = play(trial, timing)
  hearing.is_over() and hearing.has_majority()
}

fn unbroken_hold(from: Int) -> Timing { Timing { holds: [Hold { from, to: from + jarful }] } }

// README.md gives these figures, so change it too if a jury is tuned.
test "one unbroken hold can win, if it begins at a lucky moment" {
  set_time_limit(120s)
  expect play(:figs, unbroken_hold(60)).votes() == 3

  starts = List.filled_by(10 * ticks_per_second, tick => tick)
  lucky = Trial.all.map(trial => starts.count(from => wins(trial, unbroken_hold(from))))
  expect lucky == [72, 94, 0, 17, 0, 0, 0]
}

// The winning timing, with each press up to a tenth of a second early or late. Each keeps its
// length, since spending more or less water would move all the later aim.
fn clumsy_timing(trial: Trial, seed: Int) -> Timing {
  var hand = random.new(seed)
  holds = winning_timing(trial).holds.map(hold => {
    slip = hand.below(13) - 6
    Hold { from: hold.from + slip, to: hold.to + slip }
  })

  Timing { holds }
}

test "five clumsy hands each win every trial" {
  trial = Trial.all[each(0..Trial.all.size)]
  expect play(trial, clumsy_timing(trial, each(0..5))).has_majority()
}

// README.md gives these figures too.
test "of five hundred clumsy hands, a few lose the third trial, and none loses another" {
  set_time_limit(120s)
  seeds = List.filled_by(500, seed => seed)
  losses = Trial.all.map(trial => {
    seeds.count(seed => not play(trial, clumsy_timing(trial, seed)).has_majority())
  })

  expect losses == [0, 0, 4, 0, 0, 0, 0]
}

test "every jury is odd, has no trade twice, and ends with someone who can catch the last drop" {
  jury = Trial.all[each(0..Trial.all.size)].jury()
  expect jury.size % 2 == 1 and Set.of(jury.map(shade => shade.trade)).size == jury.size
  expect jury[jury.size - 1].nearest - cup_radius <= reach_of_drop(jarful - 1)
}

test "no press or pause is shorter than a quarter of a second" {
  holds = winning_timing(Trial.all[each(0..Trial.all.size)]).holds
  expect holds.all(hold => hold.to - hold.from >= 15)
  for i in 1..holds.size { expect holds[i].from - holds[i - 1].to >= 15 }
}
