import ./fairness { clumsy_losses, unbroken_hold }

test "the speechwriter wins every vote in every trial" {
  trial = all_trials[each(0..all_trials.size)]
  expect play(trial.open(), winning_timing(trial)).votes() == trial.jury().size
}

test "the timing from the night before loses, even with the button then held until the jar is dry" {
  before = all_trials[each(0..all_trials.size)]
  trial = Trial(before.night % 30 + 1, before.charge)

  // Someone who copies what they saw doesn't pause after the last vote, since the water ran on.
  planned = winning_timing(before).holds
  seen = play(before.open(), winning_timing(before)).poured_at.map(to => Hold { from: to - 1, to })
  for holds in [planned, seen] {
    rest = unbroken_hold(holds[holds.size - 1].to).holds
    hearing = play(trial.open(), Timing { holds: holds + rest })
    expect hearing.is_over() and not hearing.has_majority()
  }
}

test "of five hundred hands that are up to a tenth of a second off, none loses a trial" {
  set_time_limit(120s)
  trial = all_trials[each(0..all_trials.size)]
  expect clumsy_losses(trial.open(), winning_timing(trial), 6) == 0
}

test "of five hundred hands that are up to 0.3 seconds off, at most 25 lose a trial" {
  set_time_limit(120s)
  trial = all_trials[each(0..all_trials.size)]
  expect clumsy_losses(trial.open(), winning_timing(trial), 18) <= 25
}

test "no press or pause is shorter than a quarter of a second" {
  holds = winning_timing(all_trials[each(0..all_trials.size)]).holds
  expect holds.all(hold => hold.to - hold.from >= 15)
  for i in 1..holds.size { expect holds[i].from - holds[i - 1].to >= 15 }
}
