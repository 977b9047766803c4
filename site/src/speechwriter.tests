import random

test "the speechwriter wins every vote in every trial" {
  trial = Trial.all[each(0..Trial.all.size)]
  expect play(trial, winning_timing(trial)).votes() == trial.jury().size
}

test "holding the button down from the start loses" {
  trial = Trial.all[each(0..Trial.all.size)]
  hearing = play(trial, Timing { holds: [Hold { from: 0, to: jarful }] })
  expect hearing.is_over() and not hearing.has_majority()
}

// Each press keeps its length, since spending more or less water would move all the later aim.
test "a hand that's up to a tenth of a second early or late with each press still wins" {
  trial = Trial.all[each(0..Trial.all.size)]
  var hand = random.new(each(0..5))
  holds = winning_timing(trial).holds.map(hold => {
    slip = hand.below(13) - 6
    Hold { from: hold.from + slip, to: hold.to + slip }
  })

  expect play(trial, Timing { holds }).has_majority()
}

test "every jury is odd, has no trade twice, and ends with someone who can catch the last drop" {
  jury = Trial.all[each(0..Trial.all.size)].jury()
  expect jury.size % 2 == 1 and Set.of(jury.map(shade => shade.trade)).size == jury.size
  expect jury[jury.size - 1].nearest - cup_radius <= reach_of_drop(jarful - 1)
}

test "no press or pause is shorter than a quarter of a second" {
  holds = winning_timing(Trial.all[each(0..Trial.all.size)]).holds
  expect holds.all(hold => hold.to - hold.from >= 15)
  for i in 1..holds.size { expect holds[i].from - holds[i - 1].to >= 15 }
}
